// Plays long, tangled jobs on the real server. After each move, it compares what was refused, every
// request, the map, its trouble spots and every total with the model in ledger.tests.
import calls { Edit, Seen }
import random
import time
import server/scenarios { TestClient }
import ../share/classes { Stretch, Strip }
import ../share/coverage { Coverage, Part }
import ../share/money { Price, Usd }
import ../share/orders { Order }
import ../share/points { Point, Run }
import ./board { Detail }
import ./book
import ./charges
import ./crew
import ./disputes
import ./helpers/cast { Cast, seen_bill }
import ./helpers/values { all_repeats, letters, march, notes }
import ./job { Kind }
import ./ledger { Ledger, Move, Patch, Ruling, Stakes, Ticket, Trouble }
import ./main { play }
import ./requests { Asked }
import ./revisions { Effect }
import ./road
import ./strikes
import ./trouble

with scenarios

const firms: List<Text> = ["Apex Curb", "Ridge Grading"]
const kinds: List<Text> = ["Slope", "Curb"]

// `ids` has each ticket's id on the server.
data Job { site: Cast, model: Ledger, ids: List<Text> = [] }

test "a busy job matches the model after every move" (seed: u64) {
  set_time_limit(5m)
  play(() => {
    var played = Job { site: Cast(), model: new_model() }
    for move in draw_moves(seed) {
      if move is :revise(patches) { played.compare_forecast(patches) }
      is_done = played.is_done(move)
      expect (move, is_done) == (move, played.model.make(move))
      played.compare_requests()
      played.compare_warnings()
      played.compare_map()
      for month in [none, some(2), some(3)] {
        played.compare_charges(played.site.manager, firms, month)
      }

      played.compare_trouble(played.site.manager, firms)
      for firm in firms {
        played.compare_charges(played.foreman(firm), [firm], none)
        played.compare_trouble(played.foreman(firm), [firm])
      }
    }
  })
}

test "a busy job's last charge comes back the same if it's corrected as suggested" (seed: u64) {
  set_time_limit(5m)
  moves = until_last_charge(draw_moves(seed))
  some(:record(at, _, _, _, _)) = moves.last() else return
  play(() => {
    var played = Job { site: Cast(), model: new_model() }
    for move in moves { expect played.is_done(move) == played.model.make(move) }
    (chief, id) = (played.site.chief, played.ids[at])
    (bill, statement) = (seen_bill(chief, id).value, chief.send(Server.charges.statement(none)))

    chief.send(Server.strikes.strike(played.model.trips.size, "The note is wrong"))
    send_struck_entry_again(chief, id)
    expect seen_bill(chief, id).value == bill
    expect chief.send(Server.charges.statement(none)) == statement
  })
}

test "mending the note on any entry of a busy job changes no other request" (seed: u64) {
  set_time_limit(5m)
  play(() => {
    var played = Job { site: Cast(), model: new_model() }
    for move in draw_moves(seed) { expect played.is_done(move) == played.model.make(move) }
    for at, trip in copy played.model.trips {
      id = played.ids[trip.ticket else continue]
      others = played.as_shown(but: id)
      if not played.is_done(:strike(at)) { continue }
      send_struck_entry_again(played.site.chief, id)
      expect played.as_shown(but: id) == others
    }
  })
}

fn send_struck_entry_again(chief: TestClient, id: Str) {
  detail = chief.send(Server.board.detail(id))
  struck = detail.struck else panic("it has just been struck")
  chief.send(
    Server.crew.record(id, struck.skipped, notes(struck.revision, struck.set_on), detail.replaced)
  )
}

// Each request's screen. The entry that replaced a repeat isn't shown, so that's left out.
fn Job.as_shown(self, but: Str) -> List<Detail> {
  @ids.filter(id => id != but).map(id => {
    var detail = @site.chief.send(Server.board.detail(id))
    for edit replacement in detail.replaced { replacement.entry = 0 }
    detail
  })
}

fn until_last_charge(moves: [Move]) -> List<Move> {
  var model = new_model(), count = 0
  for i, move in moves {
    if model.make(move)
        and move is :record(at, _, _, _, _)
        and model.tickets[at].standing is not none {
      count = i + 1
    }
  }

  moves[..count]
}

// This fails if a change to the drawing stops it from reaching the cases that it's for.
test "each awkward case comes up in at least one job in ten" {
  jobs = List.filled_by(50, seed => cases_in(draw_moves(u64(seed))))
  expect Awkward.all.filter(case => jobs.count(met => met.has(case)) < 5) == []
}

fn new_model() -> Ledger {
  Ledger { cents: Map.of(kinds, kind => (copy kind, if kind == "Slope" { 2_000 } else { 1_250 })) }
}

// ## Drawing a job

fn draw_moves(seed: u64) -> List<Move> {
  var rng = random.new(seed), model = new_model(), moves = List<Move>()
  while moves.size < 120 {
    drawn: List<Move> = if rng.below(16) == 0 {
      draw_correction(edit rng, model)
    } else {
      [try_to_draw(edit rng, model) else continue]
    }

    for move in drawn {
      _ = model.make(move)
      moves.push(move)
    }
  }

  moves
}

// Single moves seldom line up as a ruling, a revision, a strike and a new record of one ticket.
fn draw_correction(edit rng: random.Rng, model: Ledger) -> List<Move> {
  at = pick(edit rng, model, it => it.status is :staked and it.quoted.has('R')) else return []
  trip = model.trips.find_last_where(it => it.ticket == at) else return []
  ticket = model.tickets[at]
  var moves = List<Move>()
  if ticket.standing is not none {
    if rng.below(4) > 0 { moves.push(:dispute(at)) }
    if rng.below(4) > 0 {
      moves.push([Move.uphold(at), :uphold(at), :waive(at)][rng.below(3)])
    }
  }

  if rng.below(4) == 0 { moves.push(draw_revision(edit rng)) }
  revision = if rng.below(4) == 0 { model.revision } else { ticket.revision }
  moves + [:strike(trip), draw_record(edit rng, model, at, revision)]
}

// Most revisions cover a few points in one or two parts, which may overlap.
fn draw_revision(edit rng: random.Rng) -> Move {
  if rng.below(4) == 0 { return :revise(none) }
  :revise(List.filled_by(1 + rng.below(2), _ => {
    choices: List<List<Text>?> = [none, some(["Slope"]), some(["Curb"]), some(kinds)]
    first = 100 + rng.below(8)
    Patch { kinds: choices[rng.below(4)], first, last: first + rng.below(3) }
  }))
}

// The chief skips one point in four, and confirms three in four of any that have been replaced.
fn draw_record(edit rng: random.Rng, model: Ledger, at: Int, revision: Int) -> Move {
  points = model.tickets[at].stakes.points()
  (skipped, confirmed) =
    (points.filter(_ => rng.below(4) == 0), points.filter(_ => rng.below(4) > 0))
  :record(at, skipped, revision, 2 + rng.below(2), confirmed)
}

// Most stakes are of one kind, on a short stretch of road, so that requests often meet.
fn try_to_draw(edit rng: random.Rng, model: Ledger) -> Move? {
  (kind, first) = (kinds[rng.below(4) / 3], 100 + rng.below(6))
  stakes = Stakes { kind, first, last: first + rng.below(4) }
  revision = if rng.below(4) == 0 { 1 + rng.below(model.revision) } else { model.revision }
  match rng.below(103) {
    0..=21 => :ask(firms[rng.below(2)], stakes)
    22..=26 => :change(try pick(edit rng, model, it => it.status is :waiting), stakes)
    27 => :withdraw(try pick(edit rng, model, it => it.is_open()))
    28..=51 => :accept(try pick(edit rng, model, it => it.status is :waiting))
    52 => :decline(try pick(edit rng, model, it => it.is_open()))
    53..=80 => {
      at = try pick(edit rng, model, it => it.status is :accepted)
      draw_record(edit rng, model, at, revision)
    }
    81..=83 => :preset(stakes, revision, model.trips.size % 2 == 0)
    84..=88 if not model.trips.is_empty() =>
      :strike(model.trips.size - 1 - rng.below(min(model.trips.size, 6)))
    89 | 100..=102 => draw_revision(edit rng)
    90..=92 => :reprice(kind, [0, 1, 1_999, 1_000_000][rng.below(4)])
    93..=99 => {
      at = try pick(edit rng, model, it => it.standing is not none)
      if model.tickets[at].standing is none { return none }
      [Move.dispute(at), :uphold(at), :waive(at)][rng.below(3)]
    }
    else => none
  }
}

// Usually picks a ticket that suits the move, but now and then any, so that some moves are refused.
fn pick(edit rng: random.Rng, model: Ledger, suits: fn(Ticket) -> Bool) -> Int? {
  takes_any = rng.below(6) == 0
  found =
    List.filled_by(model.tickets.size, at => at).filter(at => takes_any or suits(model.tickets[at]))
  if found.is_empty() { none } else { found[rng.below(found.size)] }
}

type Awkward =
  | two_firms_wait_for_one_stake
  | change_alters_cost
  | charged_at_old_price
  | repeat_becomes_free
  | repeat_is_skipped
  | replacement_is_unconfirmed
  | replacement_is_skipped
  | replacement_is_charged
  | struck_repeat_is_set_later
  | correction_brings_back_a_repeat
  | ruling_is_struck
  | waiver_is_kept
  | upheld_is_kept
  | upheld_gains_point
  | charged_again_after_revision
  | strike_is_refused
  | waiver_is_undone
  | firm_owes_in_two_months
  | revision_spares_a_repeat
  | charged_under_another_revision
  | replaced_under_another_revision
  | firms_share_a_trouble_spot
  | one_firm_has_a_trouble_spot

fn cases_in(moves: [Move]) -> Set<Awkward> {
  var model = new_model(), met = Set<Awkward>()
  for move in moves {
    before = copy model
    _ = model.make(move)
    for case in Awkward.all {
      if not met.has(case) and is_met(case, before, move, model) { met.add(case) }
    }
  }

  met
}

fn is_met(case: Awkward, before: Ledger, move: Move, after: Ledger) -> Bool {
  open = after.tickets.filter(it => it.is_open())
  staked = after.tickets.filter(it => it.status is :staked)
  owing = staked.filter(it => it.owed() > 0)
  match case {
    :two_firms_wait_for_one_stake =>
      open.any(a => open.any(b => a.firm != b.firm and a.stakes.meets(b.stakes)))
    :change_alters_cost =>
      move is :change(at, _) and before.cost(before.tickets[at]) != after.cost(after.tickets[at])
    :charged_at_old_price => move is :record(at, _, _, _, _)
      and after.tickets[at].owed() > 0
      and after.tickets[at].cents != after.price_of(after.tickets[at].stakes.kind)
    :repeat_becomes_free => staked.any(it => it.quoted.has('R') and not it.final.has('R'))
    :repeat_is_skipped => owing.any(it => it.final.bytes.count(c => c == 'R') > it.charged.size)
    :replacement_is_unconfirmed => move is :record(at, skipped, _, _, confirmed)
      and before.tickets[at].status is :accepted
      and before.replaced(before.tickets[at])
        .any(it => not skipped.has(it) and not confirmed.has(it))
    :replacement_is_skipped => move is :record(at, skipped, _, _, confirmed)
      and after != before
      and before.replaced(before.tickets[at]).any(it => skipped.has(it) and not confirmed.has(it))
    :replacement_is_charged => move is :record(at, _, _, _, _)
      and after != before
      and before.replaced(before.tickets[at]).any(it => after.tickets[at].charged.has(it))
    :struck_repeat_is_set_later => open.any(it => after.has_only_later_basis(it))
    :correction_brings_back_a_repeat =>
      move is :record(_, _, _, _, _) and open.any(it => after.cost(it) > before.cost(it))
    :ruling_is_struck => move is :strike(at)
      and after != before
      and before.trips[at].ticket is some(own)
      and before.tickets[own].standing is some(:upheld | :waived)
    :waiver_is_kept => is_charged_again(move, after, :waived, :waived)
    :upheld_is_kept => is_charged_again(move, after, :upheld, :upheld)
    :upheld_gains_point => is_charged_again(move, after, :upheld, :charged)
    :charged_again_after_revision => move is :record(at, _, _, _, _)
      and after != before
      and after.tickets[at].standing is not none
      and after.tickets[at].revision < after.revision
    :strike_is_refused => move is :strike(at) and after.trips[at].stands
    :waiver_is_undone => move is :uphold(at) and before.tickets[at].standing == :waived
    :firm_owes_in_two_months =>
      owing.any(a => owing.any(b => a.firm == b.firm and a.month != b.month))
    :revision_spares_a_repeat =>
      move is :revise(_) and open.any(it => 0 < after.cost(it) < before.cost(it))
    :charged_under_another_revision => move is :record(at, _, used, _, _)
      and after != before
      and after.tickets[at].standing is not none
      and after.tickets[at].revision != used
    :replaced_under_another_revision => move is :record(_, _, used, _, _)
      and open.any(it => it.revision != used and after.replaced(it) != before.replaced(it))
    :firms_share_a_trouble_spot => move is :record(_, _, _, _, _)
      and troubles(after, firms).size > firms.sum(firm => troubles(after, [firm]).size)
    :one_firm_has_a_trouble_spot =>
      move is :record(_, _, _, _, _) and firms.any(firm => not troubles(after, [firm]).is_empty())
  }
}

fn is_charged_again(move: Move, after: Ledger, was: Ruling, now: Ruling) -> Bool {
  :record(at, _, _, _, _) = move else return false
  after.tickets[at].lost.last()?.1 == was and after.tickets[at].standing == now
}

// ## Making it on the server

fn Job.is_done(edit self, move: Move) -> Bool {
  @send(move) catch refusal {
    expect refusal.kind is :invalid
    return false
  }

  true
}

fn Job.send(edit self, move: Move) {
  Cast { manager, chief, .. } = copy @site
  match move {
    :ask(firm, stakes) => @ids.push(
      @foreman(firm).send(Server.requests.send(all_repeats(@order(stakes).run), @order(stakes)))
    )
    :change(at, stakes) => {
      edited = Edit.of(@seen(at).value.order, @order(stakes))
      _ = @owner(at).send(Server.requests.change(@ids[at], all_repeats(@order(stakes).run), edited))
    }
    :withdraw(at) => @owner(at).send(Server.requests.withdraw(@seen(at)))
    :accept(at) => chief.send(Server.crew.accept(@seen(at)))
    :decline(at) => chief.send(Server.crew.decline(@seen(at), "No"))
    :record(at, skipped, revision, month, confirmed) => chief.send(
      Server.crew.record(
        @ids[at],
        skipped.map(it => Point(it)),
        notes(revision, day_in(month)),
        chief.send(Server.board.detail(@ids[at])).replaced.filter(it => confirmed.has(it.point)),
      )
    )
    :preset(stakes, revision, is_old) => {
      Order { kind_id, run, .. } = @order(stakes)
      chief.send(Server.book.add(kind_id, run, notes(revision, day_in(if is_old { 1 } else { 3 }))))
    }
    :strike(at) => chief.send(Server.strikes.strike(at + 1, "Wrong"))
    :revise(patches) => manager.send(
      Server.job.issue_revision(
        Seen.of(@model.revision),
        "R{@model.revision}",
        "",
        @coverage(patches),
      )
    )
    :reprice(kind, cents) => {
      edited = Edit.of(priced(kind, @model.price_of(kind)), priced(kind, cents))
      _ = manager.send(Server.job.change_kind(@kind_id(kind), edited))
    }
    :dispute(at) => @owner(at).send(Server.disputes.dispute(seen_bill(manager, @ids[at]), "Not us"))
    :uphold(at) => manager.send(Server.disputes.uphold(seen_bill(manager, @ids[at]), "It was"))
    :waive(at) => manager.send(Server.disputes.waive(seen_bill(manager, @ids[at]), "Storm"))
  }
}

fn Job.foreman(self, firm: Str) -> TestClient {
  if firm == "Apex Curb" { @site.abe } else { @site.rita }
}

fn Job.owner(self, at: Int) -> TestClient { @foreman(@model.tickets[at].firm) }

fn Job.kind_id(self, kind: Str) -> Text {
  if kind == "Slope" { @site.slope } else { @site.curb }
}

fn Job.order(self, stakes: Stakes) -> Order {
  run = Run { first: Point(stakes.first), last: Point(stakes.last) }
  Order { kind_id: @kind_id(stakes.kind), run, needed_by: march(3) }
}

fn Job.coverage(self, patches: List<Patch>?) -> Coverage {
  :parts((patches else return :whole_job).map(patch => Part {
    run: Run { first: Point(patch.first), last: Point(patch.last) },
    kinds: if patch.kinds is some(names) {
      :chosen(names.map(it => @kind_id(it)))
    } else {
      :every_kind
    },
  }))
}

fn Job.seen(self, at: Int) -> Seen<Asked> {
  Seen.of(Asked { id: @ids[at], order: @order(@model.tickets[at].stakes) })
}

fn priced(kind: Str, cents: Int) -> Kind {
  Kind { name: job.Name(kind), price: Price(Usd.units(cents)) }
}

// As a scene starts, it's still February 28 somewhere.
fn day_in(month: Int) -> time.Date {
  time.Date.of(2027, month, if month == 2 { 28 } else { 1 }) else panic("that's a date")
}

// ## Comparing the two

fn Job.compare_requests(self) {
  listed = [true, false].flat_map(is_open => @site.chief.send(Server.board.list(is_open)))
  expect listed.map(it => copy it.id).sorted() == @ids
  for at, found in listed.sorted_by(it => it.id[..]) {
    ticket = @model.tickets[at]
    expect found.strip.run == found.order.run
      and letters(found.strip.unpack()) == @model.strip(ticket)
    expect found.firm == ticket.firm and found.order == @order(ticket.stakes)
    expect found.status.name == ticket.status.name and found.cost.units == @model.cost(ticket)
  }
}

fn letters_of(run: Run, stretches: [Stretch]) -> Text {
  letters(Strip { run, classes: stretches.flat_map(it => List.filled(it.run.size(), it.class)) })
}

fn Job.compare_map(self) {
  for lane in @site.rita.send(Server.road.lanes()) {
    expect letters_of(Run { first: 100, last: 300 }, lane.stretches)
      == @model.lane(Stakes { kind: lane.kind, first: 100, last: 300 })
  }
}

// Every drawn stake is from 100 to 108.
fn troubles(model: Ledger, visible: [Text]) -> List<Trouble> {
  model.troubles(visible, kinds.map(kind => Stakes { kind, first: 100, last: 108 }))
}

fn Job.compare_trouble(self, viewer: TestClient, visible: [Text]) {
  (spots, all) = (viewer.send(Server.trouble.spots()), troubles(@model, visible))
  listed = spots.worst.map(it => Trouble {
    stakes: Stakes { kind: it.kind, first: it.run.first, last: it.run.last },
    times: it.times,
    month: it.last_on.month,
    cents: it.owed.units,
  })

  expect listed == all[..min(all.size, 10)] and spots.more == all.size - listed.size
}

// The model has no forecast. It issues the revision in a copy, and sees what changed.
fn Job.compare_forecast(self, patches: List<Patch>?) {
  var next = copy @model
  _ = next.make(:revise(patches))
  lanes = kinds.map(kind => Stakes { kind, first: 100, last: 300 })
  expected = Effect {
    outdated: lanes.sum(it => repeats(@model.lane(it)) - repeats(next.lane(it))),
    freed: @model.tickets.sum(it => repeats(@model.strip(it)) - repeats(next.strip(it))),
    worth: Usd.units(@model.tickets.sum(it => @model.cost(it) - next.cost(it))),
  }

  expect @site.manager.send(Server.revisions.forecast(@coverage(patches))) == :would(expected)
}

fn repeats(strip: Str) -> Int { strip.bytes.count(letter => letter == 'R') }

fn Job.compare_warnings(self) {
  for at, ticket in @model.tickets {
    if ticket.status is not :accepted { continue }
    detail = Server.board.detail(@ids[at])
    (for_chief, for_foreman) = (@site.chief.send(detail), @owner(at).send(detail))
    expect for_chief.set_meanwhile == @model.set_meanwhile(ticket, false)
    expect for_chief.replaced.map(it => Int(it.point)) == @model.replaced(ticket)
    expect for_foreman.set_meanwhile == @model.set_meanwhile(ticket, true)
    expect for_foreman.replaced.is_empty()
  }
}

fn Job.compare_charges(self, viewer: TestClient, visible: [Text], month: Int?) {
  statement = viewer.send(Server.charges.statement(month.map(it => day_in(it).year_month())))
  charged = @model.tickets.filter(it => it.standing is not none and visible.has(it.firm))
  expect statement.months.map(it => Int(it.month))
    == [2, 3].filter(m => charged.any(it => it.month == m))

  due = charged.filter(it => month is none or it.month == month)
  expect statement.lines.size == due.size
  for at, line in statement.lines {
    ticket = due[at]
    expect line.firm == ticket.firm and line.standing.name == ticket.standing?.name
    expect (line.repeats, line.amount.units, line.owed.units)
      == (ticket.charged.size, ticket.amount(), ticket.owed())
  }

  expect statement.totals.map(it => copy it.firm).sorted() == visible
  for total in statement.totals {
    own = due.filter(it => it.firm == total.firm)
    expect total.repeats == own.sum(it => it.charged.size)
    expect total.owed.units == own.sum(it => it.owed())
    expect total.disputed.units == own.filter(it => it.standing == :disputed).sum(it => it.amount())
    expect total.waived.units == own.filter(it => it.standing == :waived).sum(it => it.amount())
  }
}
