// Gets from a point's class to the entries behind it, for the proofs about corrections and
// revisions.
import /share/classes { Class }
import /share/points { Point }
import ../drawings { are_same }
import ../sorting
import ../state { Request, State }

// The point's class, by the entries within the request's cutoff, if it's sorted `under` a revision.
pub fn class_within_cutoff(db: State, request: Request, under: Int, point: Point) -> Class {
  spec kind = request.order.kind_id
  claim result == sorting.classify(
    db.stakings_within(kind, request.cutoff),
    db.changes(kind),
    kind,
    point,
    under,
  )
  claim (result == :repeat)
    == any number: Int { is_basis_of_repeat(db, request, under, point, number) }
  claim (result != :new) == any number: Int { was_set(db, request, point, number) }

  kind_id = request.order.kind_id
  (entries, changes) = (db.entries_within(kind_id, request.cutoff), db.changes(kind_id))
  stakings = db.stakings_within(kind_id, request.cutoff)
  class = sorting.classify(stakings, changes, kind_id, point, under)
  prove stakings == entries.map(((_, entry)) => entry.staking)
  prove (class == :repeat) == any (_, entry) in entries {
    entry.staking.did_set(kind_id, point)
      and are_same(changes, point, entry.staking.revision, under)
  }

  prove (class != :new) == any (_, entry) in entries { entry.staking.did_set(kind_id, point) }
  prove every number: Int {
    if was_set(db, request, point, number) {
      any found in entries { found.0 == number }
    }
  }

  class
}

// Whether entry `number` is within the request's cutoff, isn't struck out, and set this stake.
pub spec fn was_set(db: State, request: Request, point: Point, number: Int) -> Bool {
  db.book.row(number) is some(entry)
    and entry.struck is none
    and state.is_within_cutoff_spec(db.book, number, entry, request.cutoff)
    and entry.staking.did_set(request.order.kind_id, point)
}

// Whether it also did so from the drawings that the stake has `under` that revision.
pub spec fn is_basis_of_repeat(
  db: State,
  request: Request,
  under: Int,
  point: Point,
  number: Int,
) -> Bool {
  was_set(db, request, point, number)
    and db.book.row(number) is some(entry)
    and are_same(db.changes(request.order.kind_id), point, entry.staking.revision, under)
}
