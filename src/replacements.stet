// Two requests can ask for one lost stake. If the crew set it once, only one of them may pay.
import calls
import ../share/points
import ../share/points { Point }
import ./drawings
import ./sorting
import ./state { Request, State }

// A repeat that has been set again since its request was sent or last changed. `entry` is the
// latest that did so, which means that a confirmation lapses if the stake is replaced once more.
// Foremen aren't sent these, since they may be another firm's repeats.
pub data Replacement { point: Point, entry: Int }

// An open request's, in the order of their points.
pub fn since_asked(db: State, request: Request) -> List<Replacement> {
  claim db.strip_of(request) returns _ and lists_replaced(result, db, request)

  kind_id = request.order.kind_id
  since = db.entries(kind_id)
    .filter(((number, entry)) => not entry.is_within_cutoff(db.book, number, request.cutoff))
  changes = db.changes(kind_id)
  sorting.repeats_set(db.strip_of(request), []).filter_map(point => {
    quoted = drawings.at(changes, point, request.quote.revision)
    (number, _) = try since.last_where(((_, entry)) => {
      quoted.has(entry.staking.revision) and entry.staking.did_set(kind_id, point)
    })

    Replacement { point, entry: number }
  })
}

// `confirmed` are those that the chief says were really set a separate time.
pub fn check_are_settled(db: State, request: Request, skipped: [Point], confirmed: [Replacement]) {
  claim if succeeds {
    db.strip_of(request) returns _ and are_settled(db, request, skipped, confirmed)
  }

  unsettled =
    since_asked(db, request).filter(it => not skipped.has(it.point) and not confirmed.has(it))
  if unsettled.is_empty() { return }
  named = points.label_all(unsettled.map(it => it.point))
  fail calls.invalid(
    "Not recorded, since the crew has already replaced {named}. Mark each as not set, or confirm that it was set a separate time."
  )
}

// ## What the claims mean
// Those that are opaque keep the proofs of State.rules small.

// Whether an entry that stands set this stake, from the request's drawings, after it was asked for.
pub spec fn is_replaced(db: State, request: Request, point: Int) -> Bool {
  any number: Int {
    db.book.row(number) is some(entry)
      and entry.struck is none
      and not state.is_within_cutoff_spec(db.book, number, entry, request.cutoff)
      and drawings.are_same(
        db.changes(request.order.kind_id),
        point,
        entry.staking.revision,
        request.quote.revision,
      )
      and entry.staking.did_set(request.order.kind_id, point)
  }
}

spec fn lists_replaced(listed: [Replacement], db: State, request: Request) -> Bool {
  opaque

  every point: Point {
    (any it in listed { it.point == point })
      == (db.strip_of(request).class_at(point) == :repeat and is_replaced(db, request, point))
  }
}

pub spec fn are_settled(
  db: State,
  request: Request,
  skipped: [Point],
  confirmed: [Replacement],
) -> Bool {
  opaque

  every point: Point {
    if db.strip_of(request).class_at(point) == :repeat and is_replaced(db, request, point) {
      skipped.has(point) or any it in confirmed { it.point == point }
    }
  }
}
