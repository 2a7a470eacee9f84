// How a request's new charge stands, when the chief has struck out its entry and records it again.
import ../share/money { Standing }
import ../share/points { Point }
import ./old_data
import ./state { PastCharge, Request, State }

// It carries on from the last charge, even a waived one. `points` are those of the new charge.
pub fn standing_for(db: State, id: Str, request: Request, points: [Point]) -> Standing {
  claim if request.is_waived() {
    result is :waived
  } else if request.last_charge is some(last) {
    result == carry_over(last, points)
  } else if every event in request.events { event.step is not (:disputed | :upheld) } {
    result is :charged
  }

  if old_data.has_lost_waiver(request) { return :waived }
  if request.last_charge is some(last) { return carry_over(last, points) }
  if old_data.charge_in_history(db, id, request) is some(last) { return carry_over(last, points) }
  :charged
}

fn carry_over(last: PastCharge, points: [Point]) -> Standing {
  // A firm can't be held to a ruling on a point that the manager never ruled on.
  claim if result is :upheld {
    every point in points { last.points.has(point) }
  }

  // Nothing else changes a standing.
  claim result == last.standing
    or (last.standing is :upheld
      and result is :charged
      and any point in points { not last.points.has(point) })

  gains_point = not points.all(point => last.points.has(point))
  if last.standing is :upheld and gains_point { :charged } else { last.standing }
}
