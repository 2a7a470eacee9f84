// What the crew chief does with a request.
import calls { Seen }
import server/backend { Tx, User }
import server/private_rows { Private }
import ../share/orders { Explanation, Order, Status }
import ../share/points { Point }
import ./access
import ./book { FieldNotes }
import ./corrections
import ./drawings
import ./replacements { Replacement }
import ./requests { Asked }
import ./sorting { Staking }
import ./state { Charge, Entry, Request, State, Work }
import ../share/classes { Strip }

const changed = "The foreman has just changed this request. Look it over, and try again."

export mutation accept(user: User, edit db: State, edit tx: Tx, seen: Seen<Asked>) {
  id = seen.value.id
  var (firm_id, request) = access.permit(db, user, :stake).request(db, id)
  if request.status is not :waiting { fail too_late(request.status) }
  seen.check_unchanged(Asked { id, order: request.order }, changed)
  request.status = :accepted
  request.log(:accepted, tx)
  db.put_request(id, firm_id, request)
}

// The crew can also decline a request that it has accepted, which is how one is called off.
export mutation decline(
  user: User,
  edit db: State,
  edit tx: Tx,
  seen: Seen<Asked>,
  why: Explanation,
) {
  id = seen.value.id
  var (firm_id, request) = access.permit(db, user, :stake).request(db, id)
  if not request.status.is_open { fail too_late(request.status) }
  seen.check_unchanged(Asked { id, order: request.order }, changed)
  request.status = :declined
  request.log(:declined, tx, why)
  db.put_request(id, firm_id, request)
}

// Writes the request's stakes in the field book, closes it, and charges its firm for the repeats.
// `confirmed` are the replacements that the chief has been shown, and says are apart from this one.
// `strikes_seen` is how often their screen had the request as struck out, if it says.
export mutation record(
  user: User,
  edit db: State,
  edit tx: Tx,
  id: Text,
  skipped: List<Point>,
  notes: FieldNotes,
  confirmed: List<Replacement> = [],
  strikes_seen: Int? = none,
) {
  var (firm_id, request) = access.permit(db, user, :stake).request(db, id)
  check_can_record(request, notes, strikes_seen)
  book.check_notes(db, notes, tx.now)

  staking = staking_for(request.order, skipped, notes.revision)
  replacements.check_are_settled(db, request, skipped, confirmed)
  (strip, charge) = assess(db, id, request, staking)
  if not charge.points.is_empty() { db.charges.insert(id, Private(firm_id, charge)) }

  entry = Entry {
    staking,
    set_on: notes.set_on,
    note: notes.note,
    chief_id: user.id,
    request_id: id,
    cutoff: request.cutoff,
  }

  request.first_recorded_under = db.revision_for(request)
  request.work = Work { entry: db.add_entry(entry), strip }
  request.status = :staked
  request.log(:staked, tx, notes.note)
  db.put_request(id, firm_id, request)
}

// Sorts a request's points as they were set, and works out what its firm pays.
fn assess(db: State, id: Str, request: Request, staking: Staking) -> (Strip, Charge) {
  require staking.run == request.quote.strip.run
  claim result.1.points == sorting.repeats_set(result.0, staking.skipped)
  claim result.1.events.is_empty()
  claim if request.status is :accepted and staking.kind_id == request.order.kind_id {
    were_repeats(db, request, result.1.points)
  }

  claim every point in result.1.points {
    staking.did_set(staking.kind_id, point)
      and request.quote.strip.class_at(point) == :repeat
      and sorting.classify(
        db.stakings_within(staking.kind_id, request.cutoff),
        db.changes(staking.kind_id),
        staking.kind_id,
        point,
        db.revision_for(request),
      ) == :repeat
  }

  Staking { kind_id, revision, skipped, .. } = staking
  (stakings, changes) = (db.stakings_within(kind_id, request.cutoff), db.changes(kind_id))
  strip = sorting.sort_again(
    request.quote,
    stakings,
    changes,
    kind_id,
    db.revision_for(request),
    revision,
  )
  points = sorting.repeats_set(strip, skipped)
  prove every point in points {
    request.quote.strip.class_at(point) == :repeat
      and drawings.are_same(changes, point, request.quote.revision, db.revision_for(request))
      and sorting.classify(stakings, changes, kind_id, point, db.revision_for(request)) == :repeat
  }

  standing = corrections.standing_for(db, id, request, points)
  (strip, Charge { points, price: request.quote.price, standing })
}

fn check_can_record(request: Request, notes: FieldNotes, strikes_seen: Int?) {
  claim if succeeds {
    request.status is :accepted and request.was_asked_by(notes.set_on)
  }

  if request.status is :waiting {
    fail calls.invalid("Accept this request before you record it.")
  }

  if request.status is not :accepted { fail too_late(request.status) }
  if strikes_seen is some(seen) and seen != request.events.count(event => event.step is :struck) {
    fail calls.invalid(
      "Not recorded, since this request has just been recorded and struck out. Look it over, and try again."
    )
  }

  if not request.was_asked_by(notes.set_on) {
    fail calls.invalid("That day is before the request was sent or last changed.")
  }
}

fn staking_for(order: Order, skipped: [Point], revision: Int) -> Staking {
  claim if succeeds { result.kind_id == order.kind_id and result.run == order.run }
  claim if succeeds {
    every point in skipped { result.skipped.has(point) }
  }

  Order { kind_id, run, .. } = order
  if not skipped.all(point => run.has(point)) or Set.of(skipped).size < skipped.size {
    fail calls.invalid("Each skipped point has to be in the request, and be listed once.")
  }

  if skipped.size == run.size() {
    fail calls.invalid("No points are marked as set. If none can be, decline the request.")
  }

  Staking { kind_id, revision, run, skipped: skipped.sorted() }
}

fn too_late(status: Status) -> calls.CallError {
  calls.invalid("This request has already been {status.name}.")
}

// ## What the claims mean

// Whether the open request's strip has each of these as a repeat.
pub spec fn were_repeats(db: State, request: Request, points: [Point]) -> Bool {
  opaque

  stakings = db.stakings_within(request.order.kind_id, request.cutoff)
  every point in points { db.class_today(request, stakings, point) == :repeat }
}
