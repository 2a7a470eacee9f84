// Sorts requested points into classes, by comparing them with what the crew has set before.
import ../share/classes { Class, Strip }
import ../share/orders { Quote }
import ../share/points { Point, Run }
import ./drawings { Change, Span, are_same }

// One trip by the crew, which set a kind of stake at each point of `run` but the `skipped` ones.
pub data Staking { kind_id: Text, revision: Int, run: Run, skipped: List<Point> }

pub fn Staking.did_set(self, kind_id: Str, point: Int) -> Bool {
  claim result == did_set_spec(self, kind_id, point)

  @run.has(point) and @kind_id == kind_id and not @skipped.has(point)
}

// This says what `did_set` does, apart from it, so that a slip there would break the claims.
spec fn did_set_spec(staking: Staking, kind_id: Str, point: Int) -> Bool {
  staking.kind_id == kind_id
    and staking.run.first <= point <= staking.run.last
    and (every skipped in staking.skipped { skipped != point })
}

// `changes` are where the job's revisions cover this kind. The point's own current revision is the
// latest of those that covers it, up to and including `revision`.
pub fn classify(
  stakings: [Staking],
  changes: [Change],
  kind_id: Str,
  point: Int,
  revision: Int,
) -> Class {
  claim (result == :repeat) == (any staking in stakings {
    did_set_spec(staking, kind_id, point) and are_same(changes, point, staking.revision, revision)
  })

  claim (result == :new)
    == (every staking in stakings { not did_set_spec(staking, kind_id, point) })

  classify_under(stakings, kind_id, point, drawings.at(changes, point, revision))
}

fn classify_under(stakings: [Staking], kind_id: Str, point: Int, current: Span) -> Class {
  claim (result == :repeat) == (any staking in stakings {
    did_set_spec(staking, kind_id, point) and current.has(staking.revision)
  })

  claim (result == :new)
    == (every staking in stakings { not did_set_spec(staking, kind_id, point) })

  var class = Class.new
  for staking in stakings {
    is_current = current.has(staking.revision)
    if class is :redesigned and not is_current { continue }  // It couldn't change the answer.
    if not staking.did_set(kind_id, point) { continue }
    if is_current { return :repeat }
    class = :redesigned
  }

  class
}

pub fn sort(
  stakings: [Staking],
  changes: [Change],
  kind_id: Str,
  run: Run,
  revision: Int,
) -> Strip {
  claim result.run == run
  claim every point in run.first..=run.last {
    result.class_at(point) == classify(stakings, changes, kind_id, point, revision)
  }

  spans = drawings.along(changes, run, revision)
  classes =
    List.filled_by(run.size(), i => classify_under(stakings, kind_id, run.first + i, spans[i]))
  Strip { run, classes }
}

// Sorts a quoted run again, since the book may have been corrected, or drawings issued, meanwhile.
// `used_revision` is the one that the crew works from. `revision` is the latest, or for a
// correction, the one that was the latest at the first recording.
pub fn sort_again(
  quote: Quote,
  stakings: [Staking],
  changes: [Change],
  kind_id: Str,
  revision: Int,
  used_revision: Int,
) -> Strip {
  claim result.run == quote.strip.run
  claim result.count(:repeat) <= quote.strip.count(:repeat)
  claim is_sorted_again(result, quote, stakings, changes, kind_id, revision, used_revision)

  Strip { run, classes: quoted } = quote.strip
  spans = drawings.along(changes, run, revision)
  classes = List.filled_by(quoted.size, i => {
    current = spans[i]
    is_same_design = current.has(quote.revision) and current.has(used_revision)
    settle(quoted[i], classify_under(stakings, kind_id, run.first + i, current), is_same_design)
  })

  Strip { run, classes }
}

// This is opaque so that the proofs of State.rules, which don't need it, stay small.
spec fn is_sorted_again(
  strip: Strip,
  quote: Quote,
  stakings: [Staking],
  changes: [Change],
  kind_id: Str,
  revision: Int,
  used_revision: Int,
) -> Bool {
  opaque

  has_right_repeats = every point: Int {
    (strip.class_at(point) == :repeat)
      == (quote.strip.class_at(point) == :repeat
        and are_same(changes, point, quote.revision, revision)
        and are_same(changes, point, used_revision, revision)
        and classify(stakings, changes, kind_id, point, revision) == :repeat)
  }

  has_right_repeats and every point in strip.run.first..=strip.run.last {
    (strip.class_at(point) == :new) == match classify(stakings, changes, kind_id, point, revision) {
      :new => true
      :redesigned => false
      :repeat => quote.strip.class_at(point) == :new
    }
  }
}

// Only a point that was quoted as a repeat can end as one, so a firm never pays above its quote.
table settle(quoted: Class, today: Class, is_same_design: Bool) -> Class {
  :repeat | :repeat | true => :repeat
  :new    | :repeat | _    => :new
  _       | :new    | _    => :new
  _       | _       | _    => :redesigned
}

// The points that a firm pays for, which are the repeats that the crew didn't skip.
pub fn repeats_set(strip: Strip, skipped: [Point]) -> List<Point> {
  claim every point: Point {
    result.has(point) == (strip.class_at(point) == :repeat and not skipped.has(point))
  }

  claim every i in 1..result.size { result[i - 1] < result[i] }
  claim result.size <= strip.count(:repeat)

  var points = List<Point>()
  for i, class in strip.classes {
    point = strip.run.first + i
    if class == :repeat and not skipped.has(point) { points.push(point) }
  }

  points
}
