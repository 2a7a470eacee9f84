// How a request's new charge stands, when the chief has struck out its entry and records it again.
import ../share/money { Standing }
import ../share/points { Point }
import ./sorting
import ./state { PastCharge, Request, State }

// `points` are those of the new charge.
pub fn standing_for(db: State, id: Str, request: Request, points: [Point]) -> Standing {
  claim if request.is_waived() {
    result is :waived
  } else if request.last_charge is some(last) {
    result == carry_over(last, points)
  } else if every event in request.events { event.step is not (:disputed | :upheld) } {
    result is :charged
  }

  if request.is_waived() { return :waived }
  if request.last_charge is some(last) { return carry_over(last, points) }
  carry_over(charge_in_history(db, id, request) else return :charged, points)
}

fn carry_over(last: PastCharge, points: [Point]) -> Standing {
  // A firm can't be held to a ruling on a point that the manager never ruled on.
  claim if result is :upheld {
    every point in points { last.points.has(point) }
  }

  // Nothing else changes a standing.
  claim result == last.standing
    or (last.standing is :upheld
      and result is :charged
      and any point in points { not last.points.has(point) })

  gains_point = not points.all(point => last.points.has(point))
  if last.standing is :upheld and gains_point { :charged } else { last.standing }
}

// Earlier releases kept nothing of a struck charge but its lines in the history. Its points were
// the quoted repeats that its entry set.
fn charge_in_history(db: State, id: Str, request: Request) -> PastCharge? {
  at = try request.events.find_last_where(event => event.step is :disputed | :upheld)
  recordings = request.events[..at].count(event => event.step is :staked)
  entry = db.book.all().values().filter(it => it.request_id == id)[recordings - 1]
  PastCharge {
    points: sorting.repeats_set(request.quote.strip, entry.staking.skipped),
    standing: if request.events[at].step is :upheld { :upheld } else { :disputed },
  }
}
