// Draws a run as a row of stakes along the road, each flagged with its class.
import locale
import /share/classes { Class, Strip }
import /src/reasons { Reason }

pub view StakeStrip(strip: Strip) {
  <ol class="strip" aria-label="Points">
    for i, class in strip.classes key i {
      <li><Stake point={strip.run.first + i} sorted_as={class}/></li>
    }
  </ol>
}

view Stake(point: Int, sorted_as: Class) {
  <span class="stake is-{sorted_as.name}">
    <span class="flag"></span>
    <span class="point">"{point}"<span class="sr-only">" {sorted_as.label}"</span></span>
  </span>
}

// The number of points in each class, which is also the strip's key.
pub view Tally(strip: Strip) {
  <ul class="tally">
    for class in Class.all key class {
      <li class="is-{class.name}" class.muted={strip.count(class) == 0}>
        <span class="flag"></span>
        <span><strong>"{strip.count(class)}"</strong>" {class.label.lower_ascii()}"</span>
      </li>
    }
  </ul>
}

pub view Reasons(all: List<Reason>) {
  <ul class="reasons">
    for reason in all key reason.run.first {
      <li class="is-{reason.class.name}">
        <span class="flag"></span>
        <strong>{reason.run.label()}</strong>
        <span class="why">{in_words(reason)}</span>
      </li>
    }
  </ul>
}

fn in_words(reason: Reason) -> Text {
  first = reason.first_set else return "First-time work."
  earlier: Text = "from {first.revision} on {locale.date(first.on)}"
  if reason.class is :repeat {
    "Replacement. Already set {earlier}."
  } else {
    "Design change. First set {earlier}."
  }
}
