// A plain model of the whole job, written from SPEC.md and NOTES.md. It shares no code with the
// server. busy_jobs.tests compares the two.

pub data Stakes { kind: Text, first: Int, last: Int }

// `quoted` and `final` have a letter for each point: N for new, D for redesigned and R for a
// repeat. `standing` is none unless there's a charge. The book had `trips_before` trips when it was
// quoted. `recorded_under` has the job's revision at each recording, and `lost` has each charge
// that a strike took away.
pub data Ticket {
  firm: Text,
  stakes: Stakes,
  quoted: Text,
  revision: Int,
  cents: Int,
  trips_before: Int,
  status: Stage = :waiting,
  final: Text = "",
  charged: List<Int> = [],
  month: Int = 0,
  standing: Ruling? = none,
  recorded_under: List<Int> = [],
  lost: List<(List<Int>, Ruling)> = [],
}

pub type Stage = waiting | accepted | staked | declined | withdrawn
pub type Ruling = charged | disputed | upheld | waived

// An old trip was made before any ticket was sent, however late it was written down. A trip counts
// as written when the book had `place` trips. Each month has just one day.
pub data Trip {
  kind: Text,
  revision: Int,
  points: List<Int>,
  ticket: Int?,
  place: Int,
  month: Int = 0,
  is_old: Bool = false,
  stands: Bool = true,
}

// Part of a revision. With no list of kinds, it's for all of them.
pub data Patch { kinds: List<Text>?, first: Int, last: Int }

// `revision` is the latest. One that isn't in `patches` covers the whole job.
pub data Ledger {
  revision: Int = 1,
  patches: Map<Int, List<Patch>> = Map(),
  cents: Map<Text, Int>,
  tickets: List<Ticket> = [],
  trips: List<Trip> = [],
}

// Tickets and trips are named by their positions.
pub type Move =
  | ask(firm: Text, stakes: Stakes)
  | change(ticket: Int, stakes: Stakes)
  | withdraw(ticket: Int)
  | accept(ticket: Int)
  | decline(ticket: Int)
  | record(ticket: Int, skipped: List<Int>, revision: Int, month: Int, confirmed: List<Int>)
  | preset(stakes: Stakes, revision: Int, is_old: Bool)
  | strike(trip: Int)
  | revise(patches: List<Patch>?)
  | reprice(kind: Text, cents: Int)
  | dispute(ticket: Int)
  | uphold(ticket: Int)
  | waive(ticket: Int)

pub fn Stakes.points(self) -> List<Int> { List.filled_by(@last - @first + 1, i => @first + i) }

// Returns false, and changes nothing, if the move has to be refused.
pub fn Ledger.make(edit self, move: Move) -> Bool {
  match move {
    :ask(firm, stakes) => @tickets.push(@new_ticket(firm, stakes, none) else return false)
    :change(at, stakes) => return @change(at, stakes)
    :withdraw(at) => return @advance(at, [:waiting], :withdrawn)
    :accept(at) => return @advance(at, [:waiting], :accepted)
    :decline(at) => return @advance(at, [:waiting, :accepted], :declined)
    :record(at, skipped, revision, month, confirmed) => {
      if not @replaced(@tickets[at]).all(it => skipped.has(it) or confirmed.has(it)) {
        return false
      }

      return @record(at, skipped, revision, month)
    }
    :preset(stakes, revision, is_old) => @trips.push(Trip {
      kind: stakes.kind,
      revision,
      points: stakes.points(),
      ticket: none,
      place: @trips.size,
      is_old,
    })
    :strike(at) => return @strike(at)
    :revise(patches) => {
      @revision += 1
      if patches is some(parts) { @patches[@revision] = parts }
    }
    :reprice(kind, cents) => @cents[kind] = cents
    :dispute(at) => return @rule(at, [:charged], :disputed)
    :uphold(at) => return @rule(at, [:disputed, :waived], :upheld)
    :waive(at) => return @rule(at, [:charged, :disputed, :upheld], :waived)
  }

  true
}

// The trips that had been made when `count` of them had been written down.
fn made_by_then(trips: [Trip], count: Int) -> List<Trip> {
  trips.filter(trip => trip.place < count or trip.is_old)
}

fn Ledger.covers(self, revision: Int, kind: Str, point: Int) -> Bool {
  parts = @patches.get(revision) else return true
  parts.any(part => part.first <= point <= part.last and part.kinds?.has(kind) != false)
}

// The latest revision that covers a stake, up to and including the one that's named.
fn Ledger.drawn_in(self, kind: Str, point: Int, named: Int) -> Int {
  var revision = named
  while not @covers(revision, kind, point) { revision -= 1 }
  revision
}

fn Ledger.is_alike(self, kind: Str, point: Int, one: Int, other: Int) -> Bool {
  @drawn_in(kind, point, one) == @drawn_in(kind, point, other)
}

fn Ledger.letter(self, trips: [Trip], kind: Str, point: Int, revision: Int) -> Text {
  here = trips.filter(trip => trip.stands and trip.kind == kind and trip.points.has(point))
  if here.is_empty() { return "N" }
  if here.any(trip => @is_alike(kind, point, trip.revision, revision)) { "R" } else { "D" }
}

// Returns none if another of the firm's open tickets asks for one of the same stakes.
fn Ledger.new_ticket(self, firm: Str, stakes: Stakes, replaces: Int?) -> Ticket? {
  for at, other in @tickets {
    if at == replaces or other.firm != firm or not other.is_open() { continue }
    if other.stakes.meets(stakes) { return none }
  }

  quoted = stakes.points().map(point => @letter(@trips, stakes.kind, point, @revision)).join("")
  Ticket {
    firm,
    stakes,
    quoted,
    revision: @revision,
    cents: @price_of(stakes.kind),
    trips_before: @trips.size,
  }
}

pub fn Ledger.price_of(self, kind: Str) -> Int { @cents.get(kind) else panic("no such kind") }

pub fn Stakes.meets(self, other: Stakes) -> Bool {
  @kind == other.kind and @points().any(point => other.points().has(point))
}

pub fn Ticket.is_open(self) -> Bool { @status is :waiting | :accepted }

fn Ledger.change(edit self, at: Int, stakes: Stakes) -> Bool {
  if @tickets[at].status is not :waiting { return false }
  @tickets[at] = @new_ticket(@tickets[at].firm, stakes, at) else return false
  true
}

fn Ledger.advance(edit self, at: Int, from: [Stage], to: Stage) -> Bool {
  if not from.has(@tickets[at].status) { return false }
  @tickets[at].status = to
  true
}

fn Ledger.rule(edit self, at: Int, from: [Ruling], to: Ruling) -> Bool {
  if not from.any(standing => standing == @tickets[at].standing) { return false }
  @tickets[at].standing = to
  true
}

fn Ledger.record(edit self, at: Int, skipped: [Int], revision: Int, month: Int) -> Bool {
  ticket = copy @tickets[at]
  points = ticket.stakes.points().filter(point => not skipped.has(point))
  if ticket.status is not :accepted or points.is_empty() { return false }

  final = @sorted_again(ticket, revision)
  charged = points.filter(point => final[point - ticket.stakes.first] == 'R')
  standing: Ruling? = match ticket.lost.last() {
    _ if charged.is_empty() => none
    some((points_then, :upheld)) if charged.any(point => not points_then.has(point)) => :charged
    some((_, ruling)) => ruling
    none => :charged
  }

  @tickets[at] = Ticket { ..ticket, status: :staked, final, charged, month, standing }
  @tickets[at].recorded_under.push(@revision)
  place = @trips.find_where(trip => trip.ticket == at and trip.month == month) else @trips.size
  @trips.push(Trip { kind: ticket.stakes.kind, revision, points, ticket: at, place, month })
  true
}

// Revisions that came after a ticket was first recorded make no difference to it.
fn Ledger.revision_of(self, ticket: Ticket) -> Int { ticket.recorded_under.first() else @revision }

fn Ledger.sorted_again(self, ticket: Ticket, used_revision: Int) -> Text {
  earlier = made_by_then(@trips, ticket.trips_before)
  var letters = ""
  for i, point in ticket.stakes.points() {
    is_same_design = [@revision_of(ticket), used_revision].all(revision => {
      @is_alike(ticket.stakes.kind, point, revision, ticket.revision)
    })

    today = @letter(earlier, ticket.stakes.kind, point, @revision_of(ticket))
    letters.add(match ticket.quoted[i] {
      _ if today != "R" => today
      'N' => "N"
      'R' if is_same_design => "R"
      else => "D"
    })
  }

  letters
}

// Whether a point that was quoted as a repeat is still on the road only by a trip that came later.
pub fn Ledger.has_only_later_basis(self, ticket: Ticket) -> Bool {
  by_all_trips = @strip(Ticket { ..ticket, trips_before: @trips.size })
  by_all_trips.bytes.count(it => it == 'R') > @strip(ticket).bytes.count(it => it == 'R')
}

// Tries it on a copy, and keeps that if every charge still has a basis.
fn Ledger.strike(edit self, at: Int) -> Bool {
  if not @trips[at].stands { return false }
  var next = copy self
  next.trips[at].stands = false
  if @trips[at].ticket is some(own) {
    next.tickets[own] = Ticket { ..@tickets[own], status: :accepted, charged: [], standing: none }
    if @tickets[own].standing is some(ruling) {
      next.tickets[own].lost.push((copy @tickets[own].charged, ruling))
    }
  }

  for i, trip in next.trips {
    if not trip.stands { continue }
    Ticket { charged, trips_before, .. } = next.tickets[trip.ticket else continue]
    earlier = made_by_then(next.trips.filter(it => it.place < i), trips_before)
    if not charged.all(point => @letter(earlier, trip.kind, point, trip.revision) == "R") {
      return false
    }
  }

  self = next
  true
}

// ## What people should see

pub fn Ledger.strip(self, ticket: Ticket) -> Text {
  match ticket.status {
    :waiting | :accepted => @sorted_again(ticket, ticket.revision)
    :staked => ticket.final
    :declined | :withdrawn => ticket.quoted
  }
}

// The map's letters for these stakes.
pub fn Ledger.lane(self, stakes: Stakes) -> Text {
  stakes.points().map(point => @letter(@trips, stakes.kind, point, @revision)).join("")
}

// The repeats that have been set again since an open ticket was sent or last changed.
pub fn Ledger.replaced(self, ticket: Ticket) -> List<Int> {
  strip = @strip(ticket)
  since = @trips.filter(trip => trip.place >= ticket.trips_before and not trip.is_old)
  ticket.stakes.points().filter(point => {
    strip[point - ticket.stakes.first] == 'R'
      and @letter(since, ticket.stakes.kind, point, ticket.revision) == "R"
  })
}

// How many of an open ticket's stakes may no longer be needed. A foreman isn't told of those that
// were set again, since they're some firm's repeats.
pub fn Ledger.set_meanwhile(self, ticket: Ticket, is_foreman: Bool) -> Int {
  (strip, kind, replaced) = (@strip(ticket), ticket.stakes.kind, @replaced(ticket))
  ticket.stakes.points().count(point => {
    is_repeat = strip[point - ticket.stakes.first] == 'R'
    was_first_set = @letter(@trips, kind, point, @revision) == "R"
      and not (is_repeat and @is_alike(kind, point, ticket.revision, @revision))
    was_first_set or (replaced.has(point) and not is_foreman)
  })
}

pub fn Ticket.amount(self) -> Int { @cents * @charged.size }

pub fn Ticket.owed(self) -> Int {
  if @standing == :waived { 0 } else { @amount() }
}

pub fn Ledger.cost(self, ticket: Ticket) -> Int {
  if not ticket.is_open() { return ticket.owed() }
  ticket.cents * @strip(ticket).bytes.count(letter => letter == 'R')
}

pub data Trouble { stakes: Stakes, times: Int, month: Int, cents: Int }

// Every trouble spot that these firms' charges make, worst first. It tries each run inside `lanes`,
// which are in the map's order.
pub fn Ledger.troubles(self, firms: [Text], lanes: [Stakes]) -> List<Trouble> {
  var found = List<Trouble>()
  for lane in lanes {
    own = @tickets.filter(it => firms.has(it.firm) and it.stakes.kind == lane.kind)
    for first in lane.first..=lane.last {
      for last in first..=lane.last {
        found.push(trouble_at(own, Stakes { kind: lane.kind, first, last }) else continue)
      }
    }
  }

  found.sorted_by(it => (-it.times, -it.cents, it.stakes.first))
}

fn times_charged(tickets: [Ticket], point: Int) -> Int {
  tickets.count(it => it.charged.has(point))
}

fn trouble_at(tickets: [Ticket], stakes: Stakes) -> Trouble? {
  (points, times) = (stakes.points(), times_charged(tickets, stakes.first))
  if times < 2
      or points.any(point => times_charged(tickets, point) != times)
      or [stakes.first - 1, stakes.last + 1].any(point => times_charged(tickets, point) == times) {
    return none
  }

  shares =
    tickets.map(it => Ticket { ..it, charged: it.charged.filter(point => points.has(point)) })
  month = try shares.filter(it => not it.charged.is_empty()).map(it => it.month).max()
  Trouble { stakes, times, month, cents: shares.sum(it => it.owed()) }
}
