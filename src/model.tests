// Plays generated jobs on the real server, and compares each strip and each firm's total with a
// plain model that shares no code with it.
//
// busy_jobs.tests has far more kinds of move, but it reads strips from the chief's list, and this
// reads each from the foreman's own screen, which has its own query. This model is also a second
// opinion on ledger.tests, short enough to check by eye. And a job that fails here is shrunk to its
// fewest trips, where a busy job only has its seed.
import calls { Seen }
import server/scenarios
import ../share/money { Usd }
import ../share/orders { Order }
import ../share/points { Point }
import ./board
import ./charges
import ./crew
import ./helpers/cast { Cast }
import ./helpers/values { all_repeats, letters, march, notes, run }
import ./job
import ./main { play }
import ./requests { Asked }

// A short stretch of road, so that requests often meet.
type Few = Int where 0 <= it <= 3

data Trip {
  is_ridge: Bool,
  is_slope: Bool,
  start: Few,
  extra: Few,
  skips_first: Bool,
  drawings: Few,
}

// `set` has each stake that was ever set, as its kind, its point and its revision.
data Model { revision: Int = 1, set: List<(Bool, Int, Int)> = [], cents: Map<Text, Int> = Map() }

fn Model.letter(self, is_slope: Bool, point: Int) -> Str {
  if @set.has((is_slope, point, @revision)) { return "R" }
  if @set.any(stake => stake.0 == is_slope and stake.1 == point) { "D" } else { "N" }
}

fn take_trip(site: Cast, edit model: Model, trip: Trip) {
  (first, last) = (100 + trip.start, 101 + trip.start + trip.extra)
  kind_id = if trip.is_slope { site.slope } else { site.curb }
  foreman = if trip.is_ridge { site.rita } else { site.abe }
  order = Order { kind_id, run: run(first, last), needed_by: march(3) }
  id = foreman.send(Server.requests.send(all_repeats(order.run), order))
  var expected = ""
  for point in first..=last { expected.add(model.letter(trip.is_slope, point)) }
  expect letters(foreman.send(Server.board.detail(id)).strip) == expected

  // One trip in four is overtaken by a revision, and one is staked from the job's first drawings.
  site.chief.send(Server.crew.accept(Seen.of(Asked { id, order })))
  asked_under = copy model.revision
  if trip.drawings == 3 {
    site.manager.send(Server.job.issue_revision(Seen.of(asked_under), "R{asked_under}", ""))
    model.revision += 1
  }

  used = if trip.drawings == 2 { 1 } else { model.revision }
  skipped: List<Point> = if trip.skips_first { [first] } else { [] }
  site.chief.send(Server.crew.record(id, skipped, notes(used)))
  for point in first + skipped.size..=last {
    model.set.push((trip.is_slope, point, used))
    if expected[point - first] == 'R' and used == asked_under {
      firm = if trip.is_ridge { "Ridge Grading" } else { "Apex Curb" }
      model.cents.get_or_insert(firm, 0) += if trip.is_slope { 2_000 } else { 1_250 }
    }
  }
}

type Trips = List<Trip> where it.size <= 12

test "every strip and every total matches the model" (trips: Trips) with scenarios {
  set_time_limit(5m)
  play(() => {
    var model = Model {}
    site = Cast()
    for trip in trips { take_trip(site, edit model, trip) }
    totals = site.manager.send(Server.charges.statement(none)).totals
    expect totals.size == 2
    for total in totals {
      expect total.owed == Usd.units(model.cents.get(total.firm) else 0)
    }
  })
}
