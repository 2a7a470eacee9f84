// What the server saves, and the rules that it follows. Rows are held in memory, and each change is
// synced to a log on disk before the reply is sent.
import calls
import time
import server/members
import server/private_rows { Private }
import server/saved_state
import server/store
import ../share/classes { Class, Strip }
import ../share/coverage { Coverage }
import ../share/money { Price, Standing, Usd }
import ../share/orders { Note, Order, Quote, Status, Step }
import ../share/points { Point, Run }
import ./dates
import ./drawings { Change }
import ./roles { Role }
import ./rules
import ./sorting { Staking }

// A form shows the message that follows each `where`.
pub type UserName = Text
  where not it.is_blank() and it.char_count() <= 100, "Enter a name of up to 100 characters."

pub type Name = Text
  where not it.is_blank() and it.char_count() <= 60, "Enter a name of up to 60 characters."

pub type RevisionName = Text
  where not it.is_blank() and it.char_count() <= 16, "Enter a name of up to 16 characters."

pub data Road { name: Name, run: Run }
pub data Kind { name: Name, price: Price }

pub data Revision {
  name: RevisionName,
  summary: Note,
  issued_at: Moment,
  coverage: Coverage = :whole_job,
}

// How far the field book had got when a request was sent or last changed, and the earliest day that
// it could have been. Foremen aren't sent this, since it would let them count other firms' trips.
pub data Cutoff { last_entry: Int, day: time.Date }

// One entry in the crew's field book. If it's for a request, it has that request's cutoff.
pub data Entry {
  staking: Staking,
  set_on: time.Date,
  note: Note,
  chief_id: Text,
  request_id: Text? = none,
  struck: Event? = none,
  cutoff: Cutoff? = none,
}

// `recording` is by the request's id and the day, and has the struck entries too.
pub data BookIndexes { kind: store.Index<Text>, recording: store.Index<(Text, time.Date)> }

pub BookIndexes is store.Indexes<Int, Entry> {
  fn add_keys(edit self, _number: Int, entry: Entry) {
    if entry.struck is none { @kind.add(entry.staking.kind_id) }
    if entry.request_id is some(id) { @recording.add((copy id, entry.set_on)) }
  }
}

pub type Book = store.Table<Int, Entry, store.InMemory, BookIndexes>

// The number that an entry counts as written under. For a correction, that's the first that its
// request had for the same day.
pub fn Entry.place(self, book: Book, number: Int) -> Int {
  claim result == place_of(book, number, self)

  id = @request_id else return number
  first = book.all_with_key(it => it.recording, (copy id, @set_on)).keys().min()
  min(number, first else number)
}

// Whether these stakes had been set by the cutoff. An entry that counts as written later goes by
// its day. A request from before cutoffs were saved has none.
pub fn Entry.is_before(self, book: Book, number: Int, cutoff: Cutoff?) -> Bool {
  claim result != came_after(book, number, self, cutoff)

  limit = cutoff else return true
  number <= limit.last_entry or @set_on < limit.day or @place(book, number) <= limit.last_entry
}

// Whether the charge for `again`, which is entry `later`, can rest on this entry. Without a cutoff,
// a correction goes by its own place too, or it and a later charge could each rest on the other.
pub fn Entry.precedes(self, book: Book, number: Int, later: Int, again: Entry) -> Bool {
  claim result == came_first(book, number, self, later, again)

  limit = if again.cutoff is none { again.place(book, later) } else { later }
  number != later
    and @is_before(book, number, again.cutoff)
    and (number < limit or @place(book, number) < limit)
}

// These are apart from the three above, so that a slip there would break the claims.
pub spec fn place_of(book: Book, number: Int, entry: Entry) -> Int {
  opaque

  claim result == number or (result < number and is_same_recording(book.row(result), entry))
  claim every first: Int {
    if is_same_recording(book.row(first), entry) { result <= first }
  }

  same =
    book.entries().filter(((first, other)) => first < number and is_same_recording(other, entry))
  same.first()?.0 else number
}

pub spec fn is_same_recording(other: Entry?, entry: Entry) -> Bool {
  entry.request_id is some(id)
    and other is some(it)
    and it.request_id == id
    and it.set_on == entry.set_on
}

// A strike moves no entry, and nor does writing one after it.
pub proof fn places_are_kept(before: Book, after: Book, changed: Int) {
  require after.differs_only_at(before, changed)
  require after.row(changed) is some(now)
    and if before.row(changed) is some(was) {
      (now.request_id, now.set_on) == (was.request_id, was.set_on)
    }

  claim every number: Int {
    if before.row(number) is some(entry) and (before.has(changed) or number < changed) {
      place_of(after, number, entry) == place_of(before, number, entry)
    }
  }

  prove every number: Int {
    if before.row(number) is some(entry) and (before.has(changed) or number < changed) {
      place_of(after, number, entry) == place_of(before, number, entry)
    }
  } by {
    if before.row(number) is some(entry) {
      spec was = place_of(before, number, entry)
      spec now = place_of(after, number, entry)
      prove was == number or is_same_recording(after.row(was), entry)
      prove now == number or is_same_recording(before.row(now), entry)
    }
  }
}

pub spec fn came_after(book: Book, number: Int, entry: Entry, cutoff: Cutoff?) -> Bool {
  cutoff is some(limit)
    and place_of(book, number, entry) > limit.last_entry
    and not (entry.set_on < limit.day)
}

spec fn came_first(book: Book, number: Int, entry: Entry, later: Int, again: Entry) -> Bool {
  number != later
    and not came_after(book, number, entry, again.cutoff)
    and place_of(book, number, entry)
      < if again.cutoff is none { place_of(book, later, again) } else { later }
}

pub data Event { step: Step, user_id: Text, at: Moment, note: Text }

pub fn Event.new(step: Step, tx: saved_state.Tx, note: Str) -> Event {
  Event { step, user_id: tx.user_id, at: tx.now, note }
}

// A staked request's entry in the field book, and how its points were finally sorted.
pub data Work { entry: Int, strip: Strip }

// What's kept of a charge when its entry is struck out.
pub data PastCharge { points: List<Point>, standing: Standing }

// Each firm's requests are numbered from 1. `first_recorded_under` is the revision that was latest
// then, whichever one the crew used.
pub data Request {
  number: Int,
  order: Order,
  quote: Quote,
  status: Status = :waiting,
  work: Work? = none,
  events: List<Event> = [],
  cutoff: Cutoff? = none,
  first_recorded_under: Int? = none,
  last_charge: PastCharge? = none,
} where quote.strip.run == order.run

pub fn Request.log(edit self, step: Step, tx: saved_state.Tx, note: Str = "") {
  @events.push(Event(step, tx, note))
}

// Whether it could have been `day`, or an earlier one, when the request was sent or last changed.
pub fn Request.was_asked_by(self, day: time.Date) -> Bool {
  claim result != @is_asked_after(day)

  askings = @events.filter(event => event.step is :asked | :changed)
  askings.all(asking => dates.earliest_today(asking.at) <= day)
}

spec fn Request.is_asked_after(self, day: time.Date) -> Bool {
  opaque

  any event in @events {
    event.step is :asked | :changed and day < time.date(event.at - 12h)
  }
}

// Whether the manager's last ruling, on the charges that have been struck out, was to waive one.
pub fn Request.is_waived(self) -> Bool {
  claim result == any i, event in @events {
    event.step is :waived and every later in @events[i..] { later.step is not :upheld }
  }

  @events.last_where(event => event.step is :upheld | :waived)?.step == :waived
}

// What a firm owes for one request. `points` are the repeats that the crew set. A dispute is logged
// here, since a foreman can no longer change the request.
pub data Charge {
  points: List<Point>,
  price: Price,
  standing: Standing = :charged,
  events: List<Event> = [],
}

pub fn Charge.amount(self) -> Usd { @price * @points.size }

pub fn Charge.owed(self) -> Usd {
  if @standing is :waived { 0 } else { @amount() }
}

pub data RequestIndexes { firm: store.Index<Text> }

pub RequestIndexes is store.Indexes<Text, Private<Request>> {
  fn add_keys(edit self, _id: Text, stored: Private<Request>) { @firm.add(stored.owner) }
}

pub type State {
  pub road: Road? = none,
  // By user id. Show these to others, and not email addresses.
  pub names: store.Table<Text, UserName> = store.Table(),
  pub firms: store.Table<Text, Name> = store.Table(),         // by id
  pub employers: store.Table<Text, Text> = store.Table(),     // each foreman's firm, by user id
  pub kinds: store.Table<Text, Kind> = store.Table(),         // by id
  pub revisions: store.Table<Int, Revision> = store.Table(),  // by number, from 1
  pub book: Book = store.Table(),                             // likewise

  // By the request's id. A row's owner is its firm, and only access.stet can show what's in it.
  pub requests: store.Table<Text, Private<Request>, store.InMemory, RequestIndexes> = store.Table(),
  pub charges: store.Table<Text, Private<Charge>> = store.Table(),
}

pub State is store.Tables

// This is 0 until the first revision is issued.
pub fn State.latest_revision(self) -> Int { @revisions.size() }

// Where each revision covers this kind of stake.
pub fn State.changes(self, kind_id: Str) -> List<Change> { changes_in(@revisions, kind_id) }

fn changes_in(revisions: store.Table<Int, Revision>, kind_id: Str) -> List<Change> {
  claim are_changes(result, revisions, kind_id)

  lists = revisions.all().map(row => row.value().changes(row.key(), kind_id))
  changes = lists.flat_map(list => copy list)
  prove every number: Int {
    if revisions.row(number) is some(revision) {
      any list in lists { list == revision.changes(number, kind_id) }
    }
  }

  prove every list in lists {
    every change in list { changes.has(change) }
  }

  prove every change in changes {
    revisions.row(change.revision) is some(revision)
      and revision.changes(change.revision, kind_id).has(change)
  }

  changes
}

fn Revision.changes(self, number: Int, kind_id: Str) -> List<Change> {
  claim every change in result { change.revision == number }
  claim every point: Point {
    (any change in result { change.run.has(point) }) == @coverage.covers(kind_id, point)
  }

  @coverage.runs_for(kind_id).map(run => Change { revision: number, run })
}

// This is opaque so that the proofs of State.rules stay small.
pub spec fn are_changes(
  changes: [Change],
  revisions: store.Table<Int, Revision>,
  kind_id: Str,
) -> Bool {
  opaque

  every number: Int {
    every point: Point {
      (any change in changes { change.revision == number and change.run.has(point) })
        == (revisions.row(number) is some(revision) and revision.coverage.covers(kind_id, point))
    }
  }
}

// The revision that a request is sorted under. That's the latest one until it's first recorded,
// and stays the same through any corrections.
pub fn State.revision_for(self, request: Request) -> Int {
  claim if request.first_recorded_under is some(revision) {
    result == revision
  } else if every event in request.events { event.step is not :staked } {
    result == @revisions.size()
  }

  if request.first_recorded_under is some(revision) { return revision }
  first = request.events.first_where(event => event.step is :staked) else return @latest_revision()

  // An earlier release recorded it, and only saved when.
  @revisions.all().values().count(revision => revision.issued_at <= first.at)
}

pub fn State.name_of(self, user_id: Str) -> UserName { @names.get(user_id) else "Someone" }

pub fn State.firm_name(self, id: Str) -> Text { @firms.get(id) else panic("firms aren't removed") }

pub fn State.kind_name(self, id: Str) -> Text {
  @kinds.get(id)?.name else panic("kinds aren't removed")
}

pub fn State.revision_name(self, number: Int) -> Text {
  @revisions.get(number)?.name else panic("revisions aren't removed")
}

pub fn State.kind(self, id: Str) -> Kind {
  @kinds.get(id) else fail calls.not_found("There's no such kind of stake.")
}

// Claims can look inside any firm's rows, since they never run.
pub spec fn State.saved_request(self, id: Str) -> Request? {
  stored = try @requests.row(id)
  stored.read(private_rows.read_as(stored.owner))
}

pub spec fn State.saved_charge(self, id: Str) -> Charge? {
  stored = try @charges.row(id)
  stored.read(private_rows.read_as(stored.owner))
}

// The totals' claims rest on this, and `invariants` keeps it true.
pub spec fn State.is_valid(self) -> Bool {
  every id: Text {
    if @charges.row(id) is some(charge) { @requests.row(id)?.owner == charge.owner }
  }
}

pub proof fn new_state_is_valid() { claim State {}.is_valid() }

// The entries for one kind of stake that haven't been struck out, in order and with their numbers.
pub fn State.entries(self, kind_id: Str) -> List<(Int, Entry)> {
  claim every found in result {
    @book.row(found.0) == found.1 and found.1.struck is none and found.1.staking.kind_id == kind_id
  }

  claim every number: Int {
    if @book.row(number) is some(entry)
        and entry.struck is none
        and entry.staking.kind_id == kind_id {
      any found in result { found.0 == number }
    }
  }

  @book.all_with_key(it => it.kind, kind_id).to_list()
}

// What the crew has set of one kind of stake.
pub fn State.history(self, kind_id: Str) -> List<Staking> {
  claim result.size == @entries(kind_id).size
  claim every i in 0..result.size { result[i] == @entries(kind_id)[i].1.staking }

  @entries(kind_id).map(((_, entry)) => entry.staking)
}

// The cutoff for a request that's sent or changed now.
pub fn State.cutoff(self, now: Moment) -> Cutoff {
  Cutoff { last_entry: @book.size(), day: dates.earliest_today(now) }
}

// Those of `entries` whose stakes had been set by the cutoff.
pub fn State.entries_before(self, kind_id: Str, cutoff: Cutoff?) -> List<(Int, Entry)> {
  @entries(kind_id).filter(((number, entry)) => entry.is_before(@book, number, cutoff))
}

pub fn State.history_before(self, kind_id: Str, cutoff: Cutoff?) -> List<Staking> {
  claim @is_history_before(result, kind_id, cutoff)

  @entries_before(kind_id, cutoff).map(((_, entry)) => entry.staking)
}

spec fn State.is_history_before(self, history: [Staking], kind_id: Str, cutoff: Cutoff?) -> Bool {
  opaque

  earlier =
    @entries(kind_id).filter(((number, entry)) => not came_after(@book, number, entry, cutoff))
  history == earlier.map(((_, entry)) => entry.staking)
}

// Whether entry `number` stands, and set the same stake as `again`, which is entry `later`, from
// the same drawings, before that was asked for.
pub spec fn State.is_basis(self, number: Int, later: Int, again: Entry, point: Int) -> Bool {
  @book.row(number) is some(entry)
    and entry.struck is none
    and came_first(@book, number, entry, later, again)
    and drawings.are_same(
      @changes(again.staking.kind_id),
      point,
      entry.staking.revision,
      again.staking.revision,
    )
    and entry.staking.did_set(again.staking.kind_id, point)
}

// Sorts a run as things stand. Returns none if there's no such kind.
pub fn State.quote(self, kind_id: Str, run: Run) -> Quote? {
  // The rules and the mutations both call this, so only these claims would notice a slip in it.
  claim result?.price == @kinds.row(kind_id)?.price
  claim if result is some(quoted) {
    quoted.revision == @revisions.size() and quoted.strip.run == run
  }

  claim if result is some(quoted) {
    every point in run.first..=run.last {
      quoted.strip.class_at(point)
        == sorting.classify(@history(kind_id), @changes(kind_id), kind_id, point, @revisions.size())
    }
  }

  (kind, revision) = (try @kinds.get(kind_id), @latest_revision())
  Quote {
    strip: sorting.sort(@history(kind_id), @changes(kind_id), kind_id, run, revision),
    revision,
    price: kind.price,
  }
}

// A request's points as they're sorted today. They stop changing when it's closed.
pub fn State.strip_of(self, request: Request) -> Strip {
  claim if request.status is :waiting | :accepted {
    result.run == request.order.run and every point in result.run.first..=result.run.last {
      result.class_at(point)
        == @class_today(request, @history_before(request.order.kind_id, request.cutoff), point)
    }
  } else {
    result == (request.work?.strip else request.quote.strip)
  }

  Order { kind_id, run, .. } = request.order
  records = @records(kind_id)
  strip = @strip_from(records, request)
  proof if records.history_near(@book, run, request.cutoff) returns near
      and @history_before(kind_id, request.cutoff) returns all {
    prove every staking in near { all.has(staking) }
    prove every staking in all { staking.run.shared_with(run) is none or near.has(staking) }
    prove every point in run.first..=run.last {
      sorting.classify(near, records.changes, kind_id, point, @revision_for(request))
        == sorting.classify(all, records.changes, kind_id, point, @revision_for(request))
    }

    if request.status is :waiting | :accepted {
      prove strip == sorting.sort_again(
        request.quote,
        near,
        records.changes,
        kind_id,
        @revision_for(request),
        @revision_for(request),
      )
      prove every point in run.first..=run.last {
        (strip.class_at(point) == :repeat) == (@class_today(request, all, point) == :repeat)
      }

      prove every point in run.first..=run.last {
        (strip.class_at(point) == :new) == (@class_today(request, all, point) == :new)
      }

      prove every point in run.first..=run.last {
        strip.class_at(point) == @class_today(request, all, point)
      }
    }
  }

  strip
}

// All that one kind of stake is sorted by. A query that sorts many requests reads this just once.
pub type Records { entries: List<(Int, Entry)>, changes: List<Change> }

fn State.records(self, kind_id: Str) -> Records {
  Records { entries: @entries(kind_id), changes: @changes(kind_id) }
}

pub fn State.records_by_kind(self) -> Map<Text, Records> {
  Map.of(@kinds.all().keys(), id => (copy id, @records(id)))
}

// What `strip_of` gives, if `records` are those of the request's kind.
pub fn State.strip_from(self, records: Records, request: Request) -> Strip {
  if not request.status.is_open { return request.work?.strip else request.quote.strip }
  (order, revision) = (request.order, @revision_for(request))
  history = records.history_near(@book, order.run, request.cutoff)
  sorting.sort_again(request.quote, history, records.changes, order.kind_id, revision, revision)
}

// The trips that had been made by the cutoff, and that reach into this run.
fn Records.history_near(self, book: Book, run: Run, cutoff: Cutoff?) -> List<Staking> {
  claim every staking in result {
    any (number, entry) in @entries {
      entry.staking == staking and not came_after(book, number, entry, cutoff)
    }
  }

  claim every (number, entry) in @entries {
    came_after(book, number, entry, cutoff)
      or entry.staking.run.shared_with(run) is none
      or result.has(entry.staking)
  }

  @entries.filter_map(((number, entry)) => {
    is_near = entry.staking.run.shared_with(run) is not none
    if is_near and entry.is_before(book, number, cutoff) { copy entry.staking } else { none }
  })
}

// A point stays a repeat only while the drawings and its reason stand. One that was new stays new
// if an earlier trip from the current drawings is written down late. `history` is up to the cutoff.
pub spec fn State.class_today(self, request: Request, history: [Staking], point: Int) -> Class {
  (kind_id, quoted) = (request.order.kind_id, request.quote.strip.class_at(point))
  today = sorting.classify(history, @changes(kind_id), kind_id, point, @revision_for(request))
  if today != :repeat { return today }
  if quoted == :new { return :new }
  is_same_design =
    drawings.are_same(@changes(kind_id), point, request.quote.revision, @revision_for(request))
  if quoted == :repeat and is_same_design { :repeat } else { :redesigned }
}

// Only a staked request has an entry.
pub fn State.entry_for(self, request: Request) -> Entry? { @book.get(try request.work?.entry) }

// The proofs of State.rules go by these claims, which is far quicker than following the write.
pub fn State.put_request(edit self, id: Str, firm_id: Str, take request: Request) {
  claim identical(self, State { ..old self, requests: @requests })
  claim @requests.differs_only_at(old @requests, id)
  claim @requests.row(id)?.owner == firm_id and identical(@saved_request(id), some(request))

  @requests.put(id, Private(firm_id, request))
}

// Returns the entry's number.
pub fn State.add_entry(edit self, take entry: Entry) -> Int {
  number = @book.size() + 1
  @book.insert(number, entry)
  number
}

pub const database = saved_state.Database<State>.new()

// Users sign in with an email address that they've shown is theirs. Their session is in a cookie.
pub const store_options: saved_state.Options = saved_state.Options {
  members: members.Options {
    token_transport: :cookie,
    names: :confirmed_emails,
    // This lets a manager who leaves be removed by another.
    top_role: Role.manager.rank(),
  },
}

pub State is saved_state.Stored {
  keeps_members = true
  keeps_jobs = true
  staff_role = Role.manager.rank()  // The lowest rank for an export that takes `Staff`.

  // This runs after every change. If a rule is broken, nothing is saved.
  fn rules(before: State, after: State, edit tx: saved_state.Tx) {
    // A new table won't compile until it's listed here, which is the time to give it a rule.
    State {
      road: _,
      names: _,
      firms: _,
      employers: _,
      kinds: _,
      revisions: _,
      book: _,
      requests: _,
      charges: _,
    } = after

    names =
      tx.keeps_rule("only a manager changes a name", rules.manager_changes_names(before, after, tx))
    proved require names

    setup =
      tx.keeps_rule("only a manager sets up the job", rules.manager_sets_up(before, after, tx))
    proved require setup

    revisions =
      tx.keeps_rule("a revision is never changed", rules.revisions_are_fixed(before, after))
    proved require revisions

    coverages = tx.keeps_rule(
      "a revision covers the whole job, or 1 to 20 parts of it",
      rules.coverages_are_allowed(before, after),
    )
    proved require coverages

    stays =
      tx.keeps_rule("a firm or a kind is never removed", rules.firms_and_kinds_stay(before, after))
    proved require stays

    numbers = tx.keeps_rule(
      "revisions and entries are numbered in order",
      rules.numbers_run_on(before, after),
    )
    proved require numbers

    book = tx.keeps_rule(
      "only a crew chief writes in the field book",
      rules.chief_keeps_book(before, after, tx),
    )
    proved require book

    named = tx.keeps_rule(
      "an entry doesn't name a revision that's still to come",
      rules.entries_name_revisions(before, after),
    )
    proved require named

    entries =
      tx.keeps_rule("an entry can only be struck out", rules.entries_are_fixed(before, after))
    proved require entries

    foremen = tx.keeps_rule(
      "a foreman changes only their firm's waiting requests",
      rules.foremen_change_waiting(before, after, tx),
    )
    proved require foremen

    locks = tx.keeps_rule("an accepted request is locked", rules.accepted_is_locked(before, after))
    proved require locks

    moves = tx.keeps_rule(
      "a foreman asks, the crew answers, and what's called off stays off",
      rules.requests_move_in_order(before, after, tx),
    )
    proved require moves

    quotes =
      tx.keeps_rule("a request is sorted by the field book", rules.quotes_are_right(before, after))
    proved require quotes

    cutoffs = tx.keeps_rule(
      "a request's cutoff is when it was last sent",
      rules.cutoffs_are_right(before, after, tx),
    )
    proved require cutoffs

    strips = tx.keeps_rule(
      "a staked request is sorted again by the field book",
      rules.final_strips_are_right(before, after),
    )
    proved require strips

    days = tx.keeps_rule(
      "stakes aren't dated before they were asked for",
      rules.stakes_follow_asking(before, after),
    )
    proved require days

    repeats = tx.keeps_rule(
      "a firm pays only for repeats that it asked for and got",
      rules.charges_are_earned(before, after),
    )
    proved require repeats

    costs = tx.keeps_rule(
      "a firm never pays more than it was quoted",
      rules.charges_are_within_quotes(before, after),
    )
    proved require costs

    charges = tx.keeps_rule(
      "a charge's firm, points and price never change",
      rules.charges_are_fixed(before, after),
    )
    proved require charges

    rulings = tx.keeps_rule(
      "only its firm disputes a charge, and only a manager decides",
      rules.charges_move_in_order(before, after, tx),
    )
    proved require rulings

    waivers = tx.keeps_rule(
      "a request that was waived isn't charged again",
      rules.waivers_last(before, after),
    )
    proved require waivers

    pasts = tx.keeps_rule(
      "a request keeps its first recording's revision, and its last charge",
      rules.requests_keep_past(before, after),
    )
    proved require pasts

    standings = tx.keeps_rule(
      "a new charge stands as its request's last one did",
      rules.standings_carry_over(before, after),
    )
    proved require standings

    bases = tx.keeps_rule(
      "an entry that a charge rests on isn't struck",
      rules.charges_keep_basis(before, after),
    )
    proved require bases

    histories = tx.keeps_rule(
      "a request's history is only added to",
      rules.histories_only_grow(before, after, tx),
    )
    proved require histories
  }

  // These run after every change too, and on all the rows when a new release first starts.
  fn invariants(before: State, after: State, edit checks: saved_state.Checks) {
    entries = checks.keeps_rule(
      "a staked request and its entry name each other",
      rules.entries_match_requests(before, after),
    )
    proved require entries

    charges = checks.keeps_rule(
      "a request is charged for just the repeats on its strip that were set",
      rules.charges_match_strips(before, after),
    )
    proved require charges

    // The last line proves that rows which pass these two are valid. That's only found if they're
    // written here, and not in rules.stet.
    is_owned = after.charges.all_changes(before.charges, (id, _, row) => {
      row is none or after.requests.get(id)?.owner == row?.owner
    })

    checks.guard_rule("a charge belongs to its request's firm", is_owned)

    is_kept = after.requests.all_changes(before.requests, (_, was, row) => {
      was is none or was?.owner == row?.owner
    })

    checks.guard_rule("a request stays with its firm", is_kept)
    proved require if before.is_valid() and checks.have_passed() { after.is_valid() }
  }
}
