// What a request costs, and the buttons for disputing or settling its charge.
import calls
import /src/board { Detail }
import /src/disputes { Bill }
import ../badges { StandingBadge }
import ../explained_button { ExplainedButton }
import ../format { dollars }
import ./cost { Cost }

pub view WhoPays(detail: Detail) {
  <section class="card stack">
    <h2>"Who pays"</h2>
    if detail.bill is some(bill) {
      <Charge detail={detail} bill={bill}/>
    } else if detail.summary.status.is_open {
      <Cost firm={detail.summary.firm} repeats={detail.strip.count(:repeat)} price={detail.price}/>
    } else {
      <div>
        <p class="verdict">"No charge"</p>
        <p class="muted">"No repeats were set for this request."</p>
      </div>
    }
  </section>
}

view Charge(detail: Detail, bill: Bill) {
  live decision = calls.deciding_on(bill)

  <div>
    <div class="row">
      <p class="verdict">
        if bill.standing is :waived {
          "The job pays"
        } else {
          "{detail.summary.firm} pays {dollars(bill.amount)}"
        }
      </p>
      <StandingBadge standing={bill.standing}/>
    </div>
    <p class="muted">
      "The crew set {bill.points.size.with_noun("repeat", "repeats")} at {dollars(detail.price)}."
    </p>
  </div>
  <div class="row">
    if detail.offers.has(:dispute) {
      <ExplainedButton
        label="Dispute"
        title="Dispute this charge"
        on.explain={await Server.disputes.dispute(@decision.seen, value)}
      >
        "Say what happened to the stakes. The project manager will uphold the charge or waive it."
      </ExplainedButton>
    }
    if detail.offers.has(:uphold) {
      <ExplainedButton
        label="Uphold"
        title="Uphold this charge"
        on.explain={await Server.disputes.uphold(@decision.seen, value)}
      >
        "{detail.summary.firm} will owe {dollars(bill.amount)}, and will see your reason."
      </ExplainedButton>
    }
    if detail.offers.has(:waive) {
      <ExplainedButton
        label="Waive"
        title="Waive this charge"
        on.explain={await Server.disputes.waive(@decision.seen, value)}
      >
        "The job will bear the {dollars(bill.amount)}. The stakes still count as repeats."
      </ExplainedButton>
    }
  </div>
}
