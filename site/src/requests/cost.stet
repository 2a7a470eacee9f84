import /share/money { Usd }
import ../format { dollars }

// What a request will cost if the crew sets all of it.
pub view Cost(firm: Str, repeats: Int, price: Usd) {
  <div class="cost">
    if repeats == 0 {
      <p class="verdict">"No charge"</p>
      <p class="muted">"The job pays for first-time work and design changes."</p>
    } else {
      <p class="verdict">"{firm} pays up to {dollars(price * repeats)}"</p>
      <p class="muted">
        "{repeats.with_noun("repeat", "repeats")} at {dollars(price)}, charged only once they're set."
      </p>
    }
  </div>
}
