// Proves that a replaced repeat is only charged if the page reports that the chief confirmed it.
import server/backend { Tx, User }
import /share/points { Point }
import ../book { FieldNotes }
import ../crew
import ../replacements { Replacement }
import ../state { State }

pub fn record_needs_confirming(
  user: User,
  edit db: State,
  edit tx: Tx,
  id: Text,
  skipped: List<Point>,
  notes: FieldNotes,
  confirmed: List<Replacement>,
  strikes_seen: Int?,
) -> ProofOnly<Bool> {
  claim result

  before = copy db
  crew.record(user, edit db, edit tx, id, skipped, notes, confirmed, strikes_seen) catch _ {
    return proof_only(true)
  }

  proof if before.saved_request(id) is some(request)
      and before.saved_charge(id) is none
      and db.saved_charge(id) is some(charge) {
    prove request.status is :accepted
    prove replacements.are_settled(before, request, skipped, confirmed)
    prove every point in charge.points { not skipped.has(point) }
    prove crew.were_repeats(before, request, charge.points)
    if before.strip_of(request) returns today {
      prove every point in charge.points { today.class_at(point) == :repeat }
    }
  }

  proof_only(charges_as_confirmed(before, db, id, confirmed))
}

spec fn charges_as_confirmed(
  before: State,
  after: State,
  id: Str,
  confirmed: [Replacement],
) -> Bool {
  if before.saved_request(id) is some(request)
      and before.saved_charge(id) is none
      and after.saved_charge(id) is some(charge) {
    every point in charge.points {
      if replacements.is_replaced(before, request, point) {
        any it in confirmed { it.point == point }
      }
    }
  }
}
