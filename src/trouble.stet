// Where stakes keep getting lost. It's worked out from the charges that the user may see, so a
// foreman's list tells them nothing of another firm's.
import time
import server/backend { User }
import ../share/money { Usd }
import ../share/points { Point, Run }
import ./access { Viewer }
import ./state { Request, State }

const max_shown = 10

// A longest run of one kind whose stakes have each been replaced `times` times, and at least twice.
// `owed` is for those stakes alone.
pub data Spot { kind_id: Text, kind: Text, run: Run, times: Int, last_on: time.Date, owed: Usd }

// `more` counts the spots that come after those in `worst`.
pub data TroubleSpots { worst: List<Spot>, more: Int }

// One charge. Each of its stakes was replaced on `set_on`.
data Loss { kind_id: Text, points: List<Point>, set_on: time.Date, owed_each: Usd }

// What the charges that include one stake add up to.
data Tally { times: Int, last_on: time.Date, owed: Usd }

export query spots(user: User, db: State) -> TroubleSpots {
  losses = losses_for(db, access.permit(db, user, :see_job))
  worst_of(db.kinds.all().keys().flat_map(id => spots_in(tally(losses, id), id, db.kind_name(id))))
}

fn losses_for(db: State, viewer: Viewer) -> List<Loss> {
  // privacy.stet's proof can follow a charge that's read in `map`, but not in `filter_map`.
  found = viewer.requests(db).map(((id, _, request)) => loss_for(db, viewer, id, request))
  found.filter_map(loss => loss)
}

fn loss_for(db: State, viewer: Viewer, id: Str, request: Request) -> Loss? {
  charge = try viewer.charge(db, id)
  entry = db.entry_for(request) else panic("only a staked request is charged")
  Loss {
    kind_id: request.order.kind_id,
    points: charge.points,
    set_on: entry.set_on,
    owed_each: if charge.standing is :waived { 0 } else { charge.price },
  }
}

fn tally(losses: [Loss], kind_id: Str) -> Map<Point, Tally> {
  var tallies = Map<Point, Tally>()
  for loss in losses {
    if loss.kind_id != kind_id { continue }
    for point in loss.points {
      edit stake = tallies.get_or_insert(point, Tally { times: 0, last_on: loss.set_on, owed: 0 })
      stake.times += 1
      stake.last_on = max(stake.last_on, loss.set_on)
      stake.owed += loss.owed_each
    }
  }

  tallies
}

fn spots_in(tallies: Map<Point, Tally>, kind_id: Str, kind: Str) -> List<Spot> {
  tallies.keys().filter_map(first => {
    if not starts_spot(tallies, first) { return none }
    spot_from(tallies, first, kind_id, kind)
  })
}

fn times_at(tallies: Map<Point, Tally>, point: Int) -> Int {
  tallies.get(Point.of(point) else return 0)?.times else 0
}

fn starts_spot(tallies: Map<Point, Tally>, point: Point) -> Bool {
  times = times_at(tallies, point)
  times >= 2 and times_at(tallies, point - 1) != times
}

fn spot_from(tallies: Map<Point, Tally>, first: Point, kind_id: Str, kind: Str) -> Spot {
  var Tally { times, last_on, owed } = tallies[first]
  var last = first
  while times_at(tallies, last + 1) == times {
    last += 1
    last_on = max(last_on, tallies[last].last_on)
    owed += tallies[last].owed
  }

  Spot { kind_id, kind, run: Run { first, last }, times, last_on, owed }
}

// The map has its kinds in the order of their ids.
fn worst_of(take spots: List<Spot>) -> TroubleSpots {
  spots.sort_by(spot => (-spot.times, -spot.owed.units, spot.run.first, spot.kind_id[..]))
  shown = min(spots.size, max_shown)
  TroubleSpots { worst: spots[..shown], more: spots.size - shown }
}
