// Draws a run as a row of stakes along the road, each flagged with its class.
import locale
import /share/classes { Class, Strip }
import /share/points { Point }
import /src/reasons { Reason }

// `skipped` are the points that the crew didn't set.
pub view StakeStrip(strip: Strip, skipped: List<Point> = []) {
  <ol class="strip" aria-label="Points">
    for i, class in strip.classes key i {
      point: Point = strip.run.first + i
      <li><Stake point={point} sorted_as={class} is_skipped={skipped.has(point)}/></li>
    }
  </ol>
}

pub view StakePicker(strip: Strip, skipped: List<Point>, on.toggle: Point) {
  <div class="strip" role="group" aria-label="Points that were set">
    for i, class in strip.classes key i {
      point: Point = strip.run.first + i
      <button
        type="button"
        class="plain"
        aria-label="Point {point}"
        aria-pressed={not skipped.has(point)}
        on.click={on.toggle(point)}
      >
        <Stake point={point} sorted_as={class} is_skipped={skipped.has(point)}/>
      </button>
    }
  </div>
}

view Stake(point: Point, sorted_as: Class, is_skipped: Bool) {
  <span class="stake is-{sorted_as.name}" class.skipped={is_skipped}>
    <span class="flag"></span>
    <span class="point">
      "{point}"
      <span class="sr-only">
        " {sorted_as.label}"
        if is_skipped { ", not set" }
      </span>
    </span>
  </span>
}

// The number of points in each class, which is also the strip's key.
pub view Tally(strip: Strip) {
  <ul class="tally">
    for class in Class.all key class {
      <li class="is-{class.name}" class.muted={strip.count(class) == 0}>
        <span class="flag"></span>
        <span><strong>"{strip.count(class)}"</strong>" {class.label.lower_ascii()}"</span>
      </li>
    }
  </ul>
}

pub view Reasons(all: List<Reason>) {
  <ul class="reasons">
    for reason in all key reason.run.first {
      <li class="is-{reason.class.name}">
        <span class="flag"></span>
        <strong>{reason.run.label()}</strong>
        <span class="why">{in_words(reason)}</span>
      </li>
    }
  </ul>
}

fn in_words(reason: Reason) -> Text {
  if reason.class is :new { return "First-time work." }
  first = reason.first_set else return "The record that this rested on has since been struck out."
  earlier: Text = "from {first.revision} on {locale.date(first.on)}"
  if reason.class is :repeat {
    "Replacement. Already set {earlier}."
  } else if reason.current_revision is some(current) {
    "Design change in {current}. First set {earlier}."
  } else {
    "Design change. First set {earlier}."
  }
}
