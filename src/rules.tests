// These tests break each rule on purpose. The mutations never do, so nothing else would notice if
// a rule were weakened or removed.
import ../share/classes { Class, Strip }
import ../share/coverage { Coverage, Part }
import ../share/money { Price, Standing }
import ../share/orders { Order, Status, Step }
import ../share/points { Point, Run }
import ./helpers/values { march, noon }
import ./sorting { Staking }

// Makes one change as Ann in this role, and returns the name of the rule that stops it.
fn broken_by(role: Role, before: State, change: fn(edit State)) -> Text? {
  var after = copy before, tx = saved_state.fake_tx("ann", noon(2), role.rank())
  change(edit after)
  saved_state.run_rules(before, after, edit tx)
  tx.broken_rule.map(rule => "{rule.text()}")
}

test "only a manager changes a name" {
  rule = "only a manager changes a name"
  (role, id) = (each(Role.foreman, Role.crew_chief), each("ann", "bo"))
  var named = State {}
  named.names.put(id, "Rita")
  expect broken_by(:manager, named, db => db.names.put(id, "Cleo")) is none
  expect broken_by(role, named, db => db.names.put(id, "Cleo")) == rule
  expect broken_by(role, named, db => db.names.remove(id)) == rule

  expect broken_by(role, State {}, db => db.names.put("ann", "Ann")) is none
  expect broken_by(:manager, State {}, db => db.names.put("bo", "Bo")) is none
  expect broken_by(role, State {}, db => db.names.put("bo", "Bo")) == rule
}

fn revision(name: state.RevisionName) -> state.Revision {
  state.Revision { name, summary: "", issued_at: Moment.epoch() }
}

fn set_up(edit db: State, part: Int) {
  match part {
    0 => db.firms.put("apex", "Apex")
    1 => db.kinds.put("slope", state.Kind { name: "Slope", price: 20 })
    2 => db.revisions.put(1, revision("A"))
    3 => db.employers.put("ann", "apex")
    else => db.road = state.Road { name: "Route 9", run: Run { first: 0, last: 9 } }
  }
}

test "only a manager sets up the job" {
  part = each(0..5)
  expect broken_by(:manager, State {}, db => set_up(edit db, part)) is none
  expect broken_by(each(:foreman, :crew_chief), State {}, db => set_up(edit db, part))
    == "only a manager sets up the job"
}

fn new_job() -> State {
  var db = State {}
  for part in 0..5 { set_up(edit db, part) }
  db
}

test "a revision is never changed or taken back" {
  rule = "a revision is never changed"
  expect broken_by(:manager, new_job(), db => db.revisions.put(1, revision("B"))) == rule
  expect broken_by(:manager, new_job(), db => db.revisions.remove(1)) == rule
}

fn issuing(before: State, parts: List<Part>) -> Text? {
  issued = state.Revision { ..revision("B"), coverage: :parts(parts) }
  broken_by(:manager, before, db => db.revisions.put(db.latest_revision() + 1, issued))
}

test "a revision covers the whole job, or 1 to 20 parts of it" {
  rule = "a revision covers the whole job, or 1 to 20 parts of it"
  part = Part { run: Run { first: 0, last: 9 }, kinds: :chosen(["slope"]) }
  expect issuing(new_job(), List.filled(each(1, 20), part)) is none
  expect issuing(new_job(), List.filled(each(0, 21), part)) == rule
  expect issuing(new_job(), [part, Part { ..part, run: Run { first: 0, last: 10 } }]) == rule
  expect issuing(new_job(), [Part { ..part, kinds: :chosen([]) }]) == rule
  expect issuing(new_job(), [Part { ..part, kinds: :chosen(["slope", "curb"]) }]) == rule
  expect issuing(State { ..new_job(), revisions: State {}.revisions }, [part]) == rule
}

// Slope stakes at points 0 to 3, from revision 1.
fn entry() -> state.Entry {
  staking = Staking { kind_id: "slope", revision: 1, run: Run { first: 0, last: 3 }, skipped: [] }
  state.Entry { staking, set_on: march(1), note: "", chief_id: "ann" }
}

test "a firm or a kind is never removed" {
  rule = "a firm or a kind is never removed"
  expect broken_by(:manager, new_job(), db => db.firms.put("apex", "Apex Curb")) is none
  expect broken_by(:manager, new_job(), db => db.firms.remove("apex")) == rule
  expect broken_by(:manager, new_job(), db => db.kinds.remove("slope")) == rule
}

test "revisions and entries are numbered in order" {
  rule = "revisions and entries are numbered in order"
  expect broken_by(:manager, new_job(), db => db.revisions.put(2, revision("B"))) is none
  number = each(0, 3)
  expect broken_by(:manager, new_job(), db => db.revisions.put(number, revision("B"))) == rule
  expect broken_by(:crew_chief, new_job(), db => db.book.put(number, entry())) == rule
}

test "only a crew chief writes in the field book" {
  expect broken_by(:crew_chief, new_job(), db => db.book.put(1, entry())) is none
  expect broken_by(each(:foreman, :manager), new_job(), db => db.book.put(1, entry()))
    == "only a crew chief writes in the field book"
}

test "an entry doesn't name a revision that's still to come" {
  early = Entry { ..entry(), staking: Staking { ..entry().staking, revision: 2 } }
  expect broken_by(:crew_chief, new_job(), db => db.book.put(1, early))
    == "an entry doesn't name a revision that's still to come"
}

fn request_for(db: State, last: Point, status: Status) -> Request {
  order = Order { kind_id: "slope", run: Run { first: 2, last }, needed_by: march(3) }
  Request {
    number: 1,
    order,
    quote: db.quote("slope", order.run) else never,
    status,
    cutoff: db.cutoff(noon(2)),
  }
}

fn put_request(edit db: State, status: Status, firm_id: Str = "apex", last: Point = 5) {
  db.requests.put("r", Private(firm_id, request_for(db, last, status)))
}

// Ann's firm, Apex, has asked for points 2 to 5, of which 2 and 3 are repeats.
fn job_with(status: Status, firm_id: Str = "apex") -> State {
  var db = new_job()
  db.book.put(1, entry())
  put_request(edit db, status, firm_id)
  db
}

test "a foreman changes only their firm's waiting requests" {
  rule = "a foreman changes only their firm's waiting requests"
  expect broken_by(:foreman, job_with(:waiting), db => put_request(edit db, :waiting, last: 9))
    is none
  expect broken_by(:foreman, new_job(), db => put_request(edit db, :waiting, "ridge")) == rule
  expect broken_by(
    :foreman,
    job_with(:waiting, "ridge"),
    db => put_request(edit db, :withdrawn, "ridge"),
  ) == rule
  expect broken_by(:foreman, job_with(:waiting), db => put_request(edit db, :accepted)) == rule
  expect broken_by(:foreman, job_with(:accepted), db => put_request(edit db, :withdrawn)) == rule
}

test "an accepted request is locked, even against the crew" {
  rule = "an accepted request is locked"
  expect broken_by(:crew_chief, job_with(:waiting), db => put_request(edit db, :accepted)) is none
  before = job_with(each(Status.waiting, Status.accepted))
  expect broken_by(:crew_chief, before, db => put_request(edit db, :accepted, last: 9)) == rule
  expect broken_by(:crew_chief, before, db => put_request(edit db, :accepted, "ridge")) == rule
  expect broken_by(:crew_chief, before, db => db.requests.remove("r")) == rule
  expect broken_by(:crew_chief, job_with(:accepted), db => put_request(edit db, :waiting)) == rule
}

const moves_in_order = "a foreman asks, the crew answers, and what's called off stays off"

test "only a foreman sends, rewrites or withdraws a request" {
  (staff, waiting) = (each(Role.crew_chief, Role.manager), job_with(:waiting))
  expect broken_by(:foreman, new_job(), db => put_request(edit db, :waiting)) is none
  expect broken_by(:foreman, waiting, db => put_request(edit db, :withdrawn)) is none
  expect broken_by(staff, waiting, db => put_request(edit db, :waiting, last: 9)) == moves_in_order
  expect broken_by(staff, waiting, db => put_request(edit db, :withdrawn)) == moves_in_order
  for status in Status.all {
    expect broken_by(staff, new_job(), db => put_request(edit db, status)) == moves_in_order
  }
}

test "only a crew chief accepts or declines a request" {
  (was, now) = each(
    (Status.waiting, Status.accepted),
    (Status.waiting, Status.declined),
    (Status.accepted, Status.declined),
  )
  expect broken_by(:crew_chief, job_with(was), db => put_request(edit db, now)) is none
  expect broken_by(:manager, job_with(was), db => put_request(edit db, now)) == moves_in_order
}

test "a request is only staked once it's accepted, and never after it's called off" {
  expect broken_by(:crew_chief, job_with(:waiting), db => put_request(edit db, :staked))
    == moves_in_order

  (staff, was) = (each(Role.crew_chief, Role.manager), each(Status.withdrawn, Status.declined))
  for now in Status.all.filter(status => status != was) {
    rule = if now is :waiting { "an accepted request is locked" } else { moves_in_order }
    expect broken_by(staff, job_with(was), db => put_request(edit db, now)) == rule
  }
}

test "a request is sorted by the field book" {
  all_new = Private("apex", request_for(new_job(), 5, :waiting))
  expect broken_by(:foreman, job_with(:waiting), db => db.requests.put("r", all_new))
    == "a request is sorted by the field book"
}

test "a request's cutoff is when it was last sent" {
  (role, status) = each((Role.foreman, Status.waiting), (Role.crew_chief, Status.accepted))
  cutoff: state.Cutoff? = each(
    none,
    some(state.Cutoff { last_entry: 2, day: march(2) }),
    some(state.Cutoff { last_entry: 1, day: march(3) }),
  )
  moved = Private("apex", Request { ..request_for(job_with(:waiting), 5, status), cutoff })
  expect broken_by(role, job_with(:waiting), db => db.requests.put("r", moved))
    == "a request's cutoff is when it was last sent"
}

fn put_charge(
  edit db: State,
  points: List<Point> = [2],
  price: Price = 20,
  standing: Standing = :charged,
  firm_id: Str = "apex",
) {
  db.charges.put("r", Private(firm_id, state.Charge { points, price, standing }))
}

fn saved(db: State) -> Request {
  opened(db.requests.get("r") else panic("it has that request"))
}

// Records the request's stakes, apart from point 3. That leaves 2 as the only repeat to charge.
fn record(edit db: State, classes: List<Class> = [:repeat, :repeat, :new, :new]) {
  var request = Request { ..saved(db), status: :staked, first_recorded_under: 1 }
  staking = Staking { kind_id: "slope", revision: 1, run: request.order.run, skipped: [3] }
  number = db.add_entry(state.Entry { ..entry(), staking, request_id: "r", cutoff: request.cutoff })
  request.work = state.Work { entry: number, strip: Strip { run: request.order.run, classes } }
  db.requests.put("r", Private("apex", request))
}

fn recording_with(charge: fn(edit State)) -> Text? {
  broken_by(:crew_chief, job_with(:accepted), db => {
    record(edit db)
    charge(edit db)
  })
}

test "a firm pays only for repeats that it asked for and got" {
  rule = "a firm pays only for repeats that it asked for and got"
  expect recording_with(db => put_charge(edit db)) is none
  expect recording_with(db => put_charge(edit db, firm_id: "ridge")) == rule

  // These weren't asked for, were skipped, and were new.
  point: Point = each(1, 3, 4)
  expect recording_with(db => put_charge(edit db, [point])) == rule
}

test "a firm never pays more than it was quoted" {
  rule = "a firm never pays more than it was quoted"
  expect recording_with(db => put_charge(edit db, price: 21)) == rule
  expect recording_with(db => put_charge(edit db, [2, 2, 2])) == rule
}

test "a point that was quoted as free isn't charged in place of one that wasn't" {
  // An earlier trip to point 4 is written down while the request waits.
  var before = job_with(:accepted)
  staking = Staking { ..entry().staking, run: Run { first: 4, last: 4 } }
  _ = before.add_entry(Entry { ..entry(), staking })
  broken = broken_by(:crew_chief, before, db => {
    record(edit db)
    put_charge(edit db, [4])
  })

  expect broken == "a firm never pays more than it was quoted"
}

test "stakes aren't dated before they were asked for" {
  (step, day) = (each(Step.asked, Step.changed, Step.accepted), each(1, 2))
  var before = job_with(:accepted), request = request_for(before, 5, :accepted)
  request.events.push(state.Event { step, user_id: "ann", at: noon(day), note: "" })
  before.requests.put("r", Private("apex", request))
  broken = broken_by(:crew_chief, before, db => {
    record(edit db)
    put_charge(edit db)
  })

  if day == 1 or step is :accepted {
    expect broken is none
  } else {
    expect broken == "stakes aren't dated before they were asked for"
  }
}

test "an entry has its request's cutoff" {
  broken = recording_with(db => {
    put_charge(edit db)
    _ = db.book.update(2, own => { own.cutoff = none })
  })

  expect broken == "a request's cutoff is when it was last sent"
}

fn charged_job(standing: Standing = :charged, firm_id: Str = "apex") -> State {
  var db = job_with(:accepted)
  record(edit db)
  put_charge(edit db, standing: standing, firm_id: firm_id)
  db
}

test "a charge's firm, points and price never change" {
  rule = "a charge's firm, points and price never change"
  expect broken_by(:manager, charged_job(), db => put_charge(edit db, [2, 3])) == rule
  expect broken_by(:manager, charged_job(), db => put_charge(edit db, price: 21)) == rule
  expect broken_by(:manager, charged_job(), db => put_charge(edit db, firm_id: "ridge")) == rule
  expect broken_by(each(Role.all), charged_job(), db => db.charges.remove("r")) == rule
}

test "only its firm disputes a charge, and only a manager decides" {
  rule = "only its firm disputes a charge, and only a manager decides"
  expect broken_by(:foreman, charged_job(), db => put_charge(edit db, standing: :disputed)) is none
  expect broken_by(:manager, charged_job(), db => put_charge(edit db, standing: :waived)) is none
  expect broken_by(
    each(:foreman, :crew_chief),
    charged_job(),
    db => put_charge(edit db, standing: :waived),
  ) == rule
  expect broken_by(:foreman, charged_job(:upheld), db => put_charge(edit db, standing: :disputed))
    == rule
  expect broken_by(:crew_chief, charged_job(:waived), db => put_charge(edit db)) == rule

  ridges = charged_job(firm_id: "ridge")
  expect broken_by(
    :foreman,
    ridges,
    db => put_charge(edit db, standing: :disputed, firm_id: "ridge"),
  ) == rule
}

fn put_events(edit db: State, steps: [Step]) {
  var request = saved(db)
  request.events = steps.map(step => line(step))
  db.requests.put("r", Private("apex", request))
}

test "a request that was waived isn't charged again" {
  var before = job_with(:accepted)
  put_events(edit before, [:staked, :upheld, :waived, :struck, :staked, :struck])
  broken = broken_by(:crew_chief, before, db => {
    record(edit db)
    put_charge(edit db)
  })

  expect broken == "a request that was waived isn't charged again"
}

fn strike_out(edit db: State, number: Int) {
  event = state.Event { step: :struck, user_id: "ann", at: Moment.epoch(), note: "Wrong" }
  _ = db.book.update(number, wrong => { wrong.struck = copy event })
}

test "an entry can only be struck out" {
  rule = "an entry can only be struck out"
  var before = job_with(:accepted)
  expect broken_by(:crew_chief, before, db => strike_out(edit db, 1)) is none
  expect broken_by(:crew_chief, before, db => db.book.remove(1)) == rule
  expect broken_by(:crew_chief, before, db => db.book.put(1, Entry { ..entry(), set_on: march(2) }))
    == rule
  strike_out(edit before, 1)
  expect broken_by(:crew_chief, before, db => db.book.put(1, entry())) == rule
}

const keeps_basis = "an entry that a charge rests on isn't struck"

test "an entry that a charge rests on isn't struck" {
  expect broken_by(:crew_chief, charged_job(), db => strike_out(edit db, 1)) == keeps_basis
}

// Strikes entry 1 from a book whose entry 2 is `second`, and whose entry 3 is charged for point 2.
// Revision 2 has this coverage.
fn striking_beside(
  second: Staking,
  is_struck: Bool = false,
  day: Int = 1,
  coverage: Coverage = :whole_job,
) -> Text? {
  var before = job_with(:accepted)
  _ = before.add_entry(Entry { ..entry(), staking: second, set_on: march(day) })
  if is_struck { strike_out(edit before, 2) }
  record(edit before)
  put_charge(edit before)
  _ = before.add_entry(entry())  // This one comes too late to be a basis.
  before.revisions.put(2, state.Revision { ..revision("B"), coverage })
  broken_by(:crew_chief, before, db => strike_out(edit db, 1))
}

fn only(point: Point) -> Coverage {
  :parts([Part { run: Run { first: point, last: point }, kinds: :every_kind }])
}

test "only an earlier entry for the same stake and drawings can take a struck one's place" {
  same = entry().staking
  expect striking_beside(same) is none
  expect striking_beside(same, day: 2) == keeps_basis
  expect striking_beside(same, is_struck: true) == keeps_basis
  expect striking_beside(Staking { ..same, revision: 2 }) == keeps_basis
  expect striking_beside(Staking { ..same, revision: 2 }, coverage: only(2)) == keeps_basis
  expect striking_beside(Staking { ..same, revision: 2 }, coverage: only(3)) is none
  expect striking_beside(Staking { ..same, kind_id: "curb" }) == keeps_basis
  expect striking_beside(Staking { ..same, skipped: [2] }) == keeps_basis
}

test "a correction with no cutoff doesn't rest on stakes that were set after its first recording" {
  var before = job_with(:accepted)
  first_day = each(1, 2)
  strike_out(edit before, before.add_entry(Entry {
    ..entry(),
    request_id: "r",
    set_on: march(first_day),
  }))

  _ = before.add_entry(entry())
  record(edit before)
  put_charge(edit before)
  _ = before.book.update(4, own => { own.cutoff = none })
  broken = broken_by(:crew_chief, before, db => strike_out(edit db, 1))
  expect if first_day == 1 { broken == keeps_basis } else { broken is none }
}

test "a staked request's strip can't hide a repeat, or invent a design change" {
  rule = "a staked request is sorted again by the field book"
  accepted = job_with(:accepted)
  expect broken_by(:crew_chief, accepted, db => record(edit db, [:new, :repeat, :new, :new]))
    == rule
  broken = broken_by(:crew_chief, accepted, db => {
    record(edit db, [:repeat, :repeat, :new, :redesigned])
    put_charge(edit db)
  })

  expect broken == rule
}

test "a staked request and its entry name each other" {
  rule = "a staked request and its entry name each other"
  accepted = job_with(:accepted)
  stray = Entry { ..entry(), request_id: "r", cutoff: accepted.cutoff(noon(2)) }
  unentered =
    Private("apex", Request { ..saved(accepted), status: :staked, first_recorded_under: 1 })
  expect broken_by(:crew_chief, accepted, db => db.requests.put("r", unentered)) == rule
  expect broken_by(:crew_chief, accepted, db => db.book.put(2, stray)) == rule
  expect broken_by(:crew_chief, charged_job(), db => db.book.put(3, stray)) == rule
  expect broken_by(:crew_chief, charged_job(), db => strike_out(edit db, 2)) == rule
  expect broken_by(:crew_chief, charged_job(), db => reopen(edit db)) == rule

  broken = recording_with(db => {
    put_charge(edit db)
    _ = db.book.update(2, longer => { longer.staking.run = Run { first: 2, last: 9 } })
  })

  expect broken == rule
}

fn reopen(edit db: State) {
  db.requests.put("r", Private("apex", Request { ..saved(db), status: :accepted, work: none }))
}

fn remove_charge(edit db: State, kept: PastCharge?) {
  db.requests.put("r", Private("apex", Request { ..saved(db), last_charge: kept }))
  db.charges.remove("r")
}

test "a request keeps its first recording's revision, and its last charge" {
  rule = "a request keeps its first recording's revision, and its last charge"
  kept: PastCharge? = each(
    none,
    some(PastCharge { points: [2], standing: :charged }),
    some(PastCharge { points: [2, 3], standing: :upheld }),
  )
  broken = broken_by(:crew_chief, charged_job(:upheld), db => {
    strike_out(edit db, 2)
    reopen(edit db)
    remove_charge(edit db, kept)
  })

  expect broken == rule
  revision: Int? = each(none, some(2))
  expect recording_with(db => {
    put_charge(edit db)
    db.requests.put("r", Private("apex", Request { ..saved(db), first_recorded_under: revision }))
  }) == rule
}

test "a new charge stands as its request's last one did" {
  (last, right): (PastCharge?, Standing) = each(
    (none, Standing.charged),
    (some(PastCharge { points: [3], standing: :disputed }), Standing.disputed),
    (some(PastCharge { points: [2, 3], standing: :upheld }), Standing.upheld),
    (some(PastCharge { points: [3], standing: :upheld }), Standing.charged),
  )
  var before = job_with(:accepted)
  remove_charge(edit before, last)
  for standing in Standing.all {
    broken = broken_by(:crew_chief, before, db => {
      record(edit db)
      put_charge(edit db, standing: standing)
    })

    expect if standing == right {
      broken is none
    } else {
      broken == "a new charge stands as its request's last one did"
    }
  }
}

test "every repeat that's due is charged, and no charge outlasts its entry" {
  rule = "a request is charged for just the repeats on its strip that were set"
  expect recording_with(_ => {}) == rule

  is_removed = each(true, false)
  broken = broken_by(:crew_chief, charged_job(), db => {
    strike_out(edit db, 2)
    reopen(edit db)
    if is_removed {
      remove_charge(edit db, PastCharge { points: [2], standing: :charged })
    }
  })

  expect if is_removed { broken is none } else { broken == rule }
}

test "a request whose strip has no repeats isn't charged later" {
  var free = job_with(:accepted)
  record(edit free, [:redesigned, :redesigned, :new, :new])
  expect broken_by(:crew_chief, free, db => put_charge(edit db))
    == "a request is charged for just the repeats on its strip that were set"
}

// ## Histories

const only_grows = "a request's history is only added to"

fn line(step: Step, day: Int = 1, user_id: Str = "ann") -> Event {
  Event { step, user_id, at: noon(day), note: "" }
}

test "a request's history is only added to, by one line of the caller's" {
  (asked, accepted, declined) = (line(:asked), line(:accepted), line(:declined, 2))
  var before = job_with(:accepted)
  put_events(edit before, [:asked, :accepted])
  histories: List<List<Event>> = [
    [asked, accepted, declined],
    [],
    [declined],
    [asked, declined],
    [accepted, asked, declined],
    [Event { ..asked, note: "Urgent" }, accepted, declined],
    [asked, accepted, accepted],
    [asked, accepted, declined, declined],
    [asked, accepted, line(:declined, 2, "bo")],
  ]
  for i, events in histories {
    row = Private("apex", Request { ..saved(before), status: :declined, events })
    broken = broken_by(:crew_chief, before, db => db.requests.put("r", row))
    expect if i == 0 { broken is none } else { broken == only_grows }
  }
}

fn put_ruling(edit db: State, standing: Standing, events: List<Event>) {
  db.charges.put("r", Private("apex", state.Charge { points: [2], price: 20, standing, events }))
}

test "a dispute stays in the history, once, through a ruling or a strike" {
  (disputed, waived, struck) = (line(:disputed), line(:waived, 2), line(:struck, 2))
  var before = charged_job()
  put_ruling(edit before, :disputed, [disputed])
  expect broken_by(:manager, before, db => put_ruling(edit db, :waived, [disputed, waived])) is none
  expect broken_by(:manager, before, db => put_ruling(edit db, :waived, [waived])) == only_grows

  copies = each(0..3)
  broken = broken_by(:crew_chief, before, db => {
    strike_out(edit db, 2)
    reopen(edit db)
    remove_charge(edit db, PastCharge { points: [2], standing: :disputed })
    events = List.filled(copies, disputed) + [struck]
    db.requests.put("r", Private("apex", Request { ..saved(db), events }))
  })

  expect if copies == 1 { broken is none } else { broken == only_grows }
}
