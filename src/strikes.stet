// Correcting the field book. As on paper, a wrong entry is struck out, and never erased.
import calls
import server/backend { Tx, User }
import ../share/orders { Explanation }
import ../share/points { Point }
import ./access { Viewer }
import ./rules
import ./sorting { Staking }
import ./state { Charge, Entry, Event, PastCharge, State }

// If the entry was for a request, that has no charge until it's recorded again.
export mutation strike(user: User, edit db: State, edit tx: Tx, number: Int, why: Explanation) {
  claim if succeeds and (old db).book.row(number) is some(struck) {
    rules.later_charges_have_basis_spec(
      db,
      state.place_spec((old db).book, number, struck),
      struck.staking,
    )
  }

  viewer = access.permit(db, user, :stake)
  entry = db.book.get(number) else fail calls.not_found("There's no such entry.")
  if entry.struck is not none {
    fail calls.invalid("That entry has already been struck out.")
  }

  check_no_charge_rests_on(db, viewer, number, entry)
  spec before = db.book
  if entry.request_id is some(id) { reopen(edit db, viewer, id, number, Event(:struck, tx, why)) }
  db.book.put(number, Entry { ..entry, struck: Event(:struck, tx, why) })
  proof state.places_are_kept(before, db.book, number)
}

fn check_no_charge_rests_on(db: State, viewer: Viewer, number: Int, entry: Entry) {
  claim succeeds == every later: Int {
    if is_later(db, later, number, entry) and request_over(db, later, entry) is some(id) {
      keeps_basis_without(db, viewer.charge(db, id), later, number)
    }
  }

  found = later_requests(db, number, entry)
  for done, (later, request_id) in found {
    invariant every (other, id) in found[..done] {
      keeps_basis_without(db, viewer.charge(db, id), other, number)
    }

    if viewer.charge(db, request_id) is some(charge)
        and rests_on(db, later, charge.points, number) {
      fail calls.invalid(
        "The charge for entry {later} rests on this one, so strike that out first, and record it again last."
      )
    }
  }
}

fn reopen(edit db: State, viewer: Viewer, id: Str, number: Int, event: Event) {
  var (firm_id, request) = viewer.request(db, id)
  if request.work?.entry != number { panic("an entry and its request name each other") }
  if request.status is not :staked { panic("only a staked request has an entry") }
  if viewer.charge(db, id) is some(charge) {
    request.events += charge.events
    request.last_charge = PastCharge { points: charge.points, standing: charge.standing }
  }

  request.events.push(event)
  request.status = :accepted
  request.work = none
  db.put_request(id, firm_id, request)
  db.charges.remove(id)
}

// The entries after this one's place that set some of the same stakes for a request, with its id.
fn later_requests(db: State, number: Int, entry: Entry) -> List<(Int, Text)> {
  claim every (later, id) in result {
    is_later(db, later, number, entry) and request_over(db, later, entry) == id
  }

  claim every later: Int {
    if is_later(db, later, number, entry) and request_over(db, later, entry) is some(id) {
      result.has((later, id))
    }
  }

  place = entry.place(db.book, number)
  db.entries(entry.staking.kind_id).filter_map(((later, other)) => {
    if later < place or later == number { return none }
    if other.staking.run.shared_with(entry.staking.run) is none { return none }
    (later, copy try other.request_id)
  })
}

spec fn is_later(db: State, later: Int, number: Int, entry: Entry) -> Bool {
  later != number and later >= state.place_spec(db.book, number, entry)
}

// The request that entry `number` is for, if it stands and has some of the same stakes as `other`.
spec fn request_over(db: State, number: Int, other: Entry) -> Text? {
  Entry { staking, request_id, struck, .. } = try db.book.row(number)
  Staking { kind_id, run, .. } = other.staking
  overlaps = staking.run.first <= run.last and run.first <= staking.run.last
  if struck is none and staking.kind_id == kind_id and overlaps { request_id } else { none }
}

// Whether any of the `charged` points of entry `later` was only a repeat because of entry `number`.
fn rests_on(db: State, later: Int, charged: [Point], number: Int) -> Bool {
  claim if db.book.has(later) {
    result == any point in charged { not has_other_basis(db, later, point, number) }
  }

  later_entry = db.book.get(later) else return false
  staking = later_entry.staking
  others = db.entries(staking.kind_id).filter(((other, entry)) => {
    other != number
      and entry.staking.run.shared_with(staking.run) is not none
      and entry.can_be_basis(db.book, other, later, later_entry)
  })

  (stakings, changes) = (others.map(((_, entry)) => entry.staking), db.changes(staking.kind_id))
  prove every point in charged {
    if sorting.classify(stakings, changes, staking.kind_id, point, staking.revision) == :repeat {
      any found in others { db.is_basis_of_charge(found.0, later, later_entry, point) }
    }
  }

  prove every point in charged {
    every other: Int {
      if other != number
          and staking.run.has(point)
          and db.is_basis_of_charge(other, later, later_entry, point) {
        sorting.classify(stakings, changes, staking.kind_id, point, staking.revision) == :repeat
      }
    }
  }

  strip = sorting.sort(stakings, changes, staking.kind_id, staking.run, staking.revision)
  charged.any(point => strip.class_at(point) != :repeat)
}

// Whether the charge for entry `later`, if it has one, would still be due without entry `number`.
spec fn keeps_basis_without(db: State, charge: Charge?, later: Int, number: Int) -> Bool {
  if charge is some(it) {
    every point in it.points { has_other_basis(db, later, point, number) }
  }
}

spec fn has_other_basis(db: State, later: Int, point: Int, number: Int) -> Bool {
  db.book.row(later) is some(later_entry)
    and later_entry.staking.run.has(point)
    and any other: Int {
      other != number and db.is_basis_of_charge(other, later, later_entry, point)
    }
}
