// What the server saves. Rows are held in memory, and each change is synced to a log on disk before
// the reply is sent.
part state/entry_order, state/revision_changes, state/strips, state/rule_list, proofs/state

import calls
import time
import server/members
import server/private_rows { Private }
import server/saved_state
import server/store
import ../share/classes { Class, Strip }
import ../share/coverage { Coverage }
import ../share/money { Price, Standing, Usd }
import ../share/orders { Note, Order, Quote, Status, Step }
import ../share/points { Point, Run }
import ./dates
import ./drawings { Change }
import ./old_data
import ./roles { Role }
import ./rules
import ./sorting { Staking }

// A form shows the message that follows each `where`.
pub type UserName = Text
  where not it.is_blank() and it.char_count() <= 100, "Enter a name of up to 100 characters."

pub type Name = Text
  where not it.is_blank() and it.char_count() <= 60, "Enter a name of up to 60 characters."

pub type RevisionName = Text
  where not it.is_blank() and it.char_count() <= 16, "Enter a name of up to 16 characters."

pub data Road { name: Name, run: Run }
pub data Kind { name: Name, price: Price }

pub data Revision {
  name: RevisionName,
  summary: Note,
  issued_at: Moment,
  coverage: Coverage = :whole_job,
}

// How far the field book had got when a request was sent or last changed, and the earliest day that
// it could have been. Foremen aren't sent this, since it would let them count other firms' trips.
pub data Cutoff { last_entry: Int, day: time.Date }

// One entry in the crew's field book. If it's for a request, it has that request's cutoff.
pub data Entry {
  staking: Staking,
  set_on: time.Date,
  note: Note,
  chief_id: Text,
  request_id: Text? = none,
  struck: Event? = none,
  cutoff: Cutoff? = none,
}

// `recording` is by the request's id and the day, and has the struck entries too.
pub data BookIndexes { kind: store.Index<Text>, recording: store.Index<(Text, time.Date)> }

pub BookIndexes is store.Indexes<Int, Entry> {
  fn add_keys(edit self, _number: Int, entry: Entry) {
    if entry.struck is none { @kind.add(entry.staking.kind_id) }
    if entry.request_id is some(id) { @recording.add((copy id, entry.set_on)) }
  }
}

pub type Book = store.Table<Int, Entry, store.InMemory, BookIndexes>

pub data Event { step: Step, user_id: Text, at: Moment, note: Text }

pub fn Event.new(step: Step, tx: saved_state.Tx, note: Str) -> Event {
  Event { step, user_id: tx.user_id, at: tx.now, note }
}

// A staked request's entry in the field book, and how its points were finally sorted.
pub data Work { entry: Int, strip: Strip }

// What's kept of a charge when its entry is struck out.
pub data PastCharge { points: List<Point>, standing: Standing }

// Each firm's requests are numbered from 1. `first_recorded_under` is the revision that was latest
// then, whichever one the crew used. Earlier releases didn't save the last three fields, and
// old_data.stet makes up for that.
pub data Request {
  number: Int,
  order: Order,
  quote: Quote,
  status: Status = :waiting,
  work: Work? = none,
  events: List<Event> = [],
  cutoff: Cutoff? = none,
  first_recorded_under: Int? = none,
  last_charge: PastCharge? = none,
} where quote.strip.run == order.run

pub fn Request.log(edit self, step: Step, tx: saved_state.Tx, note: Str = "") {
  @events.push(Event(step, tx, note))
}

// Whether it could have been `day`, or an earlier one, when the request was sent or last changed.
pub fn Request.was_asked_by(self, day: time.Date) -> Bool {
  claim result != @is_asked_after(day)

  askings = @events.filter(event => event.step is :asked | :changed)
  askings.all(asking => dates.earliest_today(asking.at) <= day)
}

spec fn Request.is_asked_after(self, day: time.Date) -> Bool {
  opaque

  any event in @events {
    event.step is :asked | :changed and day < time.date(event.at - 12h)
  }
}

// Whether the manager's last ruling, on the charges that have been struck out, was to waive one.
pub fn Request.is_waived(self) -> Bool {
  claim result == any i, event in @events {
    event.step is :waived and every later in @events[i..] { later.step is not :upheld }
  }

  @events.last_where(event => event.step is :upheld | :waived)?.step == :waived
}

// What a firm owes for one request. `points` are the repeats that the crew set. A dispute is logged
// here, since a foreman can no longer change the request.
pub data Charge {
  points: List<Point>,
  price: Price,
  standing: Standing = :charged,
  events: List<Event> = [],
}

pub fn Charge.amount(self) -> Usd { @price * @points.size }

// What's owed for each of its points.
pub fn Charge.owed_each(self) -> Usd {
  if @standing is :waived { 0 } else { @price }
}

pub fn Charge.owed(self) -> Usd { @owed_each() * @points.size }

pub data RequestIndexes { firm: store.Index<Text> }

pub RequestIndexes is store.Indexes<Text, Private<Request>> {
  fn add_keys(edit self, _id: Text, stored: Private<Request>) { @firm.add(stored.owner) }
}

pub type State {
  pub road: Road? = none,
  // By user id. Show these to others, and not email addresses.
  pub names: store.Table<Text, UserName> = store.Table(),
  pub firms: store.Table<Text, Name> = store.Table(),         // by id
  pub employers: store.Table<Text, Text> = store.Table(),     // each foreman's firm, by user id
  pub kinds: store.Table<Text, Kind> = store.Table(),         // by id
  pub revisions: store.Table<Int, Revision> = store.Table(),  // by number, from 1
  pub book: Book = store.Table(),                             // likewise

  // By the request's id. A row's owner is its firm, and only access.stet can show what's in it.
  pub requests: store.Table<Text, Private<Request>, store.InMemory, RequestIndexes> = store.Table(),
  pub charges: store.Table<Text, Private<Charge>> = store.Table(),
}

pub State is store.Tables

// This is 0 until the first revision is issued.
pub fn State.latest_revision(self) -> Int { @revisions.size() }

pub fn State.name_of(self, user_id: Str) -> UserName { @names.get(user_id) else "Someone" }

pub fn State.firm_name(self, id: Str) -> Text { @firms.get(id) else panic("firms aren't removed") }

pub fn State.kind_name(self, id: Str) -> Text {
  @kinds.get(id)?.name else panic("kinds aren't removed")
}

pub fn State.revision_name(self, number: Int) -> Text {
  @revisions.get(number)?.name else panic("revisions aren't removed")
}

pub fn State.kind(self, id: Str) -> Kind {
  @kinds.get(id) else fail calls.not_found("There's no such kind of stake.")
}

// The entries for one kind of stake that haven't been struck out, in order and with their numbers.
pub fn State.entries(self, kind_id: Str) -> List<(Int, Entry)> {
  claim every found in result {
    @book.row(found.0) == found.1 and found.1.struck is none and found.1.staking.kind_id == kind_id
  }

  claim every number: Int {
    if @book.row(number) is some(entry)
        and entry.struck is none
        and entry.staking.kind_id == kind_id {
      any found in result { found.0 == number }
    }
  }

  @book.all_with_key(it => it.kind, kind_id).to_list()
}

// Only a staked request has an entry.
pub fn State.entry_for(self, request: Request) -> Entry? { @book.get(try request.work?.entry) }

// The proofs of State.rules go by these claims, which is far quicker than following the write.
pub fn State.put_request(edit self, id: Str, firm_id: Str, take request: Request) {
  claim identical(self, State { ..old self, requests: @requests })
  claim @requests.differs_only_at(old @requests, id)
  claim @requests.row(id)?.owner == firm_id and identical(@saved_request(id), some(request))

  @requests.put(id, Private(firm_id, request))
}

// Returns the entry's number.
pub fn State.add_entry(edit self, take entry: Entry) -> Int {
  number = @book.size() + 1
  @book.insert(number, entry)
  number
}

pub const database = saved_state.Database<State>.new()

// Users sign in with an email address that they've shown is theirs. Their session is in a cookie.
pub const store_options: saved_state.Options = saved_state.Options {
  members: members.Options {
    token_transport: :cookie,
    names: :confirmed_emails,
    // This lets a manager who leaves be removed by another.
    top_role: Role.manager.rank(),
  },
}

// ## What the claims mean

// Claims can look inside any firm's rows, since they never run.
pub spec fn State.saved_request(self, id: Str) -> Request? {
  stored = try @requests.row(id)
  stored.read(private_rows.read_as(stored.owner))
}

pub spec fn State.saved_charge(self, id: Str) -> Charge? {
  stored = try @charges.row(id)
  stored.read(private_rows.read_as(stored.owner))
}

// The day on which a staked request's stakes were set.
pub spec fn State.day_set(self, id: Str) -> time.Date? {
  work = try (try @saved_request(id)).work
  @book.row(work.entry)?.set_on
}

// The totals' claims rest on this, and `invariants` keeps it true.
pub spec fn State.is_valid(self) -> Bool {
  every id: Text {
    if @charges.row(id) is some(charge) { @requests.row(id)?.owner == charge.owner }
  }
}
