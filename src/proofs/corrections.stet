// Proves that a correction which is recorded as suggested gives the same charge again, and changes
// no other request. Each proof covers just the calls that it makes, with nothing else happening on
// the job between them. An entry that's written or struck meanwhile can raise a charge or remove
// it.
import server/backend { Tx, User }
import /share/orders { Explanation, Note }
import /share/points { Point }
import ../board
import ../book { FieldNotes }
import ../crew
import ../drawings { are_same }
import ../replacements { Replacement }
import ../sorting
import ../state { Book, Entry, Request, State }
import ../strikes
import ./bases { class_within_cutoff, is_basis_of_repeat, was_set }

// The chief records a request, strikes that out, and records it again from the struck entry.
pub fn suggestion_keeps_charge(
  user: User,
  edit db: State,
  edit tx: Tx,
  id: Text,
  skipped: List<Point>,
  notes: FieldNotes,
  confirmed: List<Replacement>,
  strikes_seen: Int?,
  why: Explanation,
  note: Note,
  confirmed_again: List<Replacement>,
  seen_again: Int?,
  request: Request,
  point: Point,
) -> ProofOnly<Bool> {
  proved require identical(db.saved_request(id), some(request)) and db.saved_charge(id) is none
  proved require is_numbered(db)
  claim result

  before = copy db
  record_with_claims(
    user,
    edit db,
    edit tx,
    id,
    skipped,
    notes,
    confirmed,
    strikes_seen,
    point,
  ) catch _ {
    return proof_only(true)
  }

  first = copy db
  strike_with_claims(user, edit db, edit tx, id, before.book.size() + 1, why) catch _ {
    return proof_only(true)
  }

  _ = is_sorted_alike(before, db, request, before.revision_for(request), point)
  prove board.is_last_entry(db, id, before.book.size() + 1)
  struck = board.struck_entry(db, id) else return proof_only(false)
  suggested = FieldNotes { revision: struck.revision, set_on: struck.set_on, note }
  record_with_claims(
    user,
    edit db,
    edit tx,
    id,
    struck.skipped,
    suggested,
    confirmed_again,
    seen_again,
    point,
  ) catch _ {
    return proof_only(true)
  }

  proof_only(
    price_paid(db, id, point) == price_paid(first, id, point)
      and db.day_set(id) == first.day_set(id)
  )
}

// State.rules numbers each entry that's written in this way.
spec fn is_numbered(db: State) -> Bool {
  every number: Int {
    if db.book.has(number) { number <= db.book.size() }
  }
}

// In cents. It's none if the request isn't charged for this point.
spec fn price_paid(db: State, id: Str, point: Point) -> Int? {
  charge = try db.saved_charge(id)
  if charge.points.has(point) { charge.price.units } else { none }
}

// ## What each step does
// Each of these only calls its mutation, and claims what the proofs here need to know of it.

fn record_with_claims(
  user: User,
  edit db: State,
  edit tx: Tx,
  id: Text,
  skipped: List<Point>,
  notes: FieldNotes,
  confirmed: List<Replacement>,
  strikes_seen: Int?,
  point: Point,
) {
  spec number = (old db).book.size() + 1
  claim if succeeds {
    identical(db.revisions, (old db).revisions)
      and db.book.differs_only_at((old db).book, number)
      and not (old db).book.has(number)
      and db.book.row(number) is some(entry)
      and (entry.request_id, entry.set_on, entry.staking.revision)
        == (some(id), notes.set_on, notes.revision)
      and entry.staking.skipped.has(point) == skipped.has(point)
      and entry.struck is none
      and is_for(entry, (old db).saved_request(id))
      and changes_only(old db, db, id)
  }

  claim if succeeds {
    (old db).saved_request(id) is some(was)
      and db.saved_request(id) is some(now)
      and asks_the_same(was, now)
      and now.first_recorded_under == (old db).revision_for(was)
      and now.work?.entry == number
  }

  claim if succeeds
      and (old db).saved_charge(id) is none
      and (old db).saved_request(id) is some(was) {
    is_due = not skipped.has(point)
      and is_repeat(old db, was, (old db).revision_for(was), notes.revision, point)
    price_paid(db, id, point) == if is_due { some(was.quote.price.units) } else { none }
  }

  before = copy db
  crew.record(user, edit db, edit tx, id, skipped, notes, confirmed, strikes_seen)
  proof if before.saved_charge(id) is none
      and before.saved_request(id) is some(was)
      and db.saved_request(id)?.work is some(work)
      and db.book.row(work.entry) is some(entry) {
    prove (work.strip.class_at(point) == :repeat)
      == is_repeat(before, was, before.revision_for(was), notes.revision, point)
    prove entry.staking.skipped.has(point) == skipped.has(point)
    prove work.entry == before.book.size() + 1
    spec due = sorting.repeats_set(work.strip, entry.staking.skipped)
    prove due.has(point) == (work.strip.class_at(point) == :repeat and not skipped.has(point))
    prove (db.saved_charge(id)?.points else []) == due
  }
}

fn strike_with_claims(
  user: User,
  edit db: State,
  edit tx: Tx,
  id: Text,
  number: Int,
  why: Explanation,
) {
  claim if succeeds and (old db).book.row(number) is some(entry) and entry.request_id == id {
    identical(db.revisions, (old db).revisions)
      and db.book.differs_only_at((old db).book, number)
      and db.book.size() == (old db).book.size()
      and changes_only(old db, db, id)
      and db.book.row(number) is some(struck)
      and struck.struck is not none
      and Entry { ..struck, struck: none } == entry
      and db.saved_charge(id) is none
      and (old db).saved_request(id) is some(was)
      and db.saved_request(id) is some(now)
      and asks_the_same(was, now)
      and now.first_recorded_under == was.first_recorded_under
  }

  strikes.strike(user, edit db, edit tx, number, why)
}

// An entry that's written and then struck out makes no difference to how a point is sorted.
fn is_sorted_alike(
  before: State,
  after: State,
  request: Request,
  under: Int,
  point: Point,
) -> ProofOnly<Bool> {
  spec number = before.book.size() + 1
  proved require identical(after.revisions, before.revisions)
    and after.book.differs_only_at(before.book, number)
  proved require is_numbered(before) and after.book.row(number)?.struck is not none
  claim every used: Int {
    is_repeat(after, request, under, used, point) == is_repeat(before, request, under, used, point)
  }

  proof state.places_are_kept(before.book, after.book, number)
  _ = class_within_cutoff(before, request, under, point)
  _ = class_within_cutoff(after, request, under, point)
  prove every other: Int {
    is_basis_of_repeat(after, request, under, point, other)
      == is_basis_of_repeat(before, request, under, point, other)
  }

  proof_only(true)
}

spec fn changes_only(before: State, after: State, id: Text) -> Bool {
  after.requests.differs_only_at(before.requests, id)
    and after.charges.differs_only_at(before.charges, id)
}

spec fn asks_the_same(was: Request, now: Request) -> Bool {
  identical((now.order, now.quote, now.cutoff), (was.order, was.quote, was.cutoff))
}

// Whether the point ends as a repeat, if it's sorted `under` one revision and set from `used`.
spec fn is_repeat(db: State, request: Request, under: Int, used: Int, point: Point) -> Bool {
  kind_id = request.order.kind_id
  (stakings, changes) = (db.stakings_within(kind_id, request.cutoff), db.changes(kind_id))
  request.quote.strip.class_at(point) == :repeat
    and are_same(changes, point, request.quote.revision, under)
    and are_same(changes, point, used, under)
    and sorting.classify(stakings, changes, kind_id, point, under) == :repeat
}

// ## Mending a note changes no other request

// The chief strikes out a request's entry, however long after it was written, and records that
// again with a new note. `other` is any other request, open or closed. This covers its row, its
// charge and its strip, and not its reasons or its warnings.
pub fn mending_spares_others(
  user: User,
  edit db: State,
  edit tx: Tx,
  id: Text,
  number: Int,
  entry: Entry,
  why: Explanation,
  note: Note,
  confirmed: List<Replacement>,
  strikes_seen: Int?,
  other_id: Text,
  other: Request,
  point: Point,
) -> ProofOnly<Bool> {
  proved require is_numbered(db) and identical(db.book.row(number), some(entry))
  proved require entry.request_id == id and is_for(entry, db.saved_request(id))
  proved require other_id != id and identical(db.saved_request(other_id), some(other))
  claim result

  before = copy db
  strike_with_claims(user, edit db, edit tx, id, number, why) catch _ { return proof_only(true) }
  struck = copy db
  notes = FieldNotes { revision: entry.staking.revision, set_on: entry.set_on, note }
  record_with_claims(
    user,
    edit db,
    edit tx,
    id,
    entry.staking.skipped,
    notes,
    confirmed,
    strikes_seen,
    point,
  ) catch _ {
    return proof_only(true)
  }

  proof correction_takes_place(before.book, struck.book, db.book, number)
  _ = is_mended_alike(before, db, number, other, before.revision_for(other), point)
  (was, now) = (before.strip_of(other), db.strip_of(other))
  proof_only(
    identical(db.saved_request(other_id), some(other))
      and identical(db.saved_charge(other_id), before.saved_charge(other_id))
      and now.class_at(point) == was.class_at(point)
  )
}

// State.invariants has this of each entry that stands.
spec fn is_for(entry: Entry, request: Request?) -> Bool {
  request is some(it)
    and (entry.staking.kind_id, entry.staking.run) == (it.order.kind_id, it.order.run)
}

// Entry `number` is struck out, and then another is written for the same request and day.
proof fn correction_takes_place(before: Book, struck: Book, after: Book, number: Int) {
  spec added = before.size() + 1

  require every other: Int {
    if before.has(other) { other < added }
  }

  require struck.differs_only_at(before, number) and after.differs_only_at(struck, added)
  require before.row(number) is some(was)
    and was.request_id is not none
    and struck.row(number) is some(gone)
    and after.row(added) is some(now)
    and (gone.request_id, gone.set_on) == (was.request_id, was.set_on)
    and (now.request_id, now.set_on) == (was.request_id, was.set_on)

  claim inherits_place(before, after, number)

  state.places_are_kept(before, struck, number)
  state.places_are_kept(struck, after, added)
  if before.row(number) is some(was) and after.row(added) is some(now) {
    spec first = state.place_spec(before, number, was)
    spec again = state.place_spec(after, added, now)
    prove state.is_same_recording(after.row(first), now)
    prove again <= first
    prove Int.min_value() <= again
    prove state.is_same_recording(before.row(again), was)
  }
}

spec fn inherits_place(before: Book, after: Book, number: Int) -> Bool {
  added = before.size() + 1
  before.row(number) is some(was)
    and after.row(added) is some(now)
    and state.place_spec(after, added, now) == state.place_spec(before, number, was)
    and every other: Int {
      if other != number and before.row(other) is some(entry) {
        state.place_spec(after, other, entry) == state.place_spec(before, other, entry)
      }
    }
}

// An entry that takes another's place, and says the same of a point, leaves its class as it was.
fn is_mended_alike(
  before: State,
  after: State,
  number: Int,
  request: Request,
  under: Int,
  point: Point,
) -> ProofOnly<Bool> {
  spec added = before.book.size() + 1
  spec kind = request.order.kind_id
  proved require identical(after.revisions, before.revisions)
    and inherits_place(before.book, after.book, number)
  proved require every other: Int {
    other == number or other == added or identical(after.book.row(other), before.book.row(other))
  }

  proved require not before.book.has(added) and after.book.row(number)?.struck is not none
  proved require before.book.row(number) is some(was)
    and after.book.row(added) is some(now)
    and was.struck is none
    and now.struck is none
    and (now.set_on, now.staking.revision) == (was.set_on, was.staking.revision)
    and now.staking.did_set(kind, point) == was.staking.did_set(kind, point)
  claim sorting.classify(
    after.stakings_within(kind, request.cutoff),
    after.changes(kind),
    kind,
    point,
    under,
  )
    == sorting.classify(
      before.stakings_within(kind, request.cutoff),
      before.changes(kind),
      kind,
      point,
      under,
    )

  old_class = class_within_cutoff(before, request, under, point)
  new_class = class_within_cutoff(after, request, under, point)
  prove was_set(after, request, point, added) == was_set(before, request, point, number)
  prove every other: Int {
    other == number
      or other == added
      or was_set(after, request, point, other) == was_set(before, request, point, other)
  }

  prove (new_class == :new) == (old_class == :new)
  proof_only(true)
}
