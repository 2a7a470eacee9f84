// Correcting the field book. As on paper, a wrong entry is struck out, and never erased.
import calls
import server/backend { Tx, User }
import server/private_rows { Private }
import ../share/orders { Explanation }
import ../share/points { Point }
import ./access { Viewer }
import ./sorting
import ./state { Entry, Event, State }

// If the entry was for a request, that loses its charge and can be recorded again.
export mutation strike(user: User, edit db: State, edit tx: Tx, number: Int, why: Explanation) {
  viewer = access.permit(db, user, :stake)
  entry = db.book.get(number) else fail calls.not_found("There's no such entry.")
  if entry.struck is not none {
    fail calls.invalid("That entry has already been struck out.")
  }

  for (later, request_id) in later_requests(db, number, entry) {
    if viewer.charge(db, request_id) is some(charge)
        and rests_on(db, later, charge.points, number) {
      fail calls.invalid(
        "The charge for entry {later} rests on this one, so strike that out first."
      )
    }
  }

  if entry.request_id is some(id) { reopen(edit db, viewer, id, number, Event(:struck, tx, why)) }
  db.book.put(number, Entry { ..entry, struck: Event(:struck, tx, why) })
}

fn reopen(edit db: State, viewer: Viewer, id: Str, number: Int, event: Event) {
  var (firm_id, request) = viewer.request(db, id)
  if request.work?.entry != number { panic("an entry and its request name each other") }
  if request.status is not :staked { panic("only a staked request has an entry") }
  request.events += (viewer.charge(db, id)?.events else []) + [event]
  request.status = :accepted
  request.work = none
  db.requests.put(id, Private(firm_id, request))
  db.charges.remove(id)
}

// The later entries that set some of the same stakes for a request, with that request's id.
pub fn later_requests(db: State, number: Int, entry: Entry) -> List<(Int, Text)> {
  db.entries(entry.staking.kind_id).filter_map(((later, other)) => {
    if later <= number or other.staking.run.shared_with(entry.staking.run) is none { return none }
    (later, copy try other.request_id)
  })
}

// Whether any of the `charged` points of entry `later` was only a repeat because of entry `number`.
pub fn rests_on(db: State, later: Int, charged: [Point], number: Int) -> Bool {
  staking = db.book.get(later)?.staking else return false
  others = db.entries(staking.kind_id).filter(((other, _)) => other < later and other != number)
  history = others.map(((_, entry)) => entry.staking)
  charged.any(
    point => sorting.classify(history, staking.kind_id, point, staking.revision) != :repeat
  )
}
