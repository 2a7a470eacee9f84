// The firm that asks for a stake isn't always the one that destroyed it. So a foreman can dispute a
// charge, and the project manager upholds or waives it.
import calls { Seen }
import server/backend { Tx, User }
import server/private_rows { Private }
import ../share/money { Standing, Usd }
import ../share/orders { Explanation }
import ../share/points { Point }
import ./access { Viewer }
import ./state { Charge, Event, State }

// A charge as someone saw it when they decided on it.
pub data Bill { request_id: Text, points: List<Point>, amount: Usd, standing: Standing }

pub fn bill_for(request_id: Str, charge: Charge) -> Bill {
  Bill { request_id, points: charge.points, amount: charge.amount(), standing: charge.standing }
}

// How many disputes are waiting for this user to decide.
export query waiting(user: User, db: State) -> Int {
  viewer = access.permit(db, user, :see_job)
  if not viewer.allowed().has(:manage) { return 0 }
  db.charges.all().keys().count(id => viewer.charge(db, id)?.standing == :disputed)
}

export mutation dispute(
  user: User,
  edit db: State,
  edit tx: Tx,
  seen: Seen<Bill>,
  why: Explanation,
) {
  charge = find(db, access.permit(db, user, :ask), seen)
  if charge.standing is not :charged { fail already(charge.standing) }
  save(edit db, seen.value.request_id, charge, :disputed, Event(:disputed, tx, why))
}

// This also brings back a charge that was waived by mistake.
export mutation uphold(
  user: User,
  edit db: State,
  edit tx: Tx,
  seen: Seen<Bill>,
  why: Explanation,
) {
  charge = find(db, access.permit(db, user, :manage), seen)
  if charge.standing is :charged { fail calls.invalid("Nobody has disputed this charge.") }
  if charge.standing is :upheld { fail already(charge.standing) }
  save(edit db, seen.value.request_id, charge, :upheld, Event(:upheld, tx, why))
}

export mutation waive(user: User, edit db: State, edit tx: Tx, seen: Seen<Bill>, why: Explanation) {
  charge = find(db, access.permit(db, user, :manage), seen)
  if charge.standing is :waived { fail already(charge.standing) }
  save(edit db, seen.value.request_id, charge, :waived, Event(:waived, tx, why))
}

// Returns the charge, if it's still as it was seen.
fn find(db: State, viewer: Viewer, seen: Seen<Bill>) -> Charge {
  id = seen.value.request_id
  charge = viewer.charge(db, id)
    else fail calls.not_found("That charge has been removed, or is another firm's.")
  seen.check_unchanged(bill_for(id, charge))
  charge
}

// Saves the charge with its new standing, and with the line for that in its history.
fn save(edit db: State, id: Str, charge: Charge, standing: Standing, event: Event) {
  firm_id = db.charges.get(id)?.owner else panic("the charge has just been found")
  db.charges.put(id, Private(firm_id, Charge {
    ..charge,
    standing,
    events: charge.events + [event],
  }))
}

fn already(standing: Standing) -> calls.CallError {
  calls.invalid("This charge has already been {standing.name}.")
}
