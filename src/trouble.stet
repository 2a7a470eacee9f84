// Where stakes keep getting lost. It's worked out from the charges that the user may see, so a
// foreman's list tells them nothing of another firm's.
part proofs/trouble

import time
import server/backend { User }
import ../share/money { Usd }
import ../share/points { Point, Run }
import ./access
import ./losses { Loss, losses_for }
import ./proofs/sums
import ./state { State }

const max_shown = 10

// A longest run of one kind whose stakes have each been replaced `times` times, and at least twice.
// `owed` is for those stakes alone.
pub data Spot { kind_id: Text, kind: Text, run: Run, times: Int, last_on: time.Date, owed: Usd }

// `more` counts the spots that come after those in `worst`.
pub data TroubleSpots { worst: List<Spot>, more: Int }

// What the charges that include one stake add up to.
data Tally { times: Int, last_on: time.Date, owed: Usd }

export query spots(user: User, db: State) -> TroubleSpots {
  claim if succeeds and is_sound(db) {
    every spot in result.worst { agrees_with_charges(db, user, spot) }
  }

  claim if succeeds and all_spots(db, user) returns all { are_worst_of(result, all) }

  worst_of(all_spots(db, user))
}

fn all_spots(db: State, user: User) -> List<Spot> {
  claim if succeeds and is_sound(db) {
    every spot in result { agrees_with_charges(db, user, spot) }
  }

  // No spot is left out, or found twice.
  claim if succeeds and is_sound(db) {
    every kind_id: Text {
      if db.kinds.has(kind_id) { has_each_spot(result, db, user, kind_id) }
    }
  }

  claim if succeeds { are_apart(result) }

  losses = losses_for(db, access.permit(db, user, :see_job))
  kinds = db.kinds.all().keys().map(id => (copy id, db.kind_name(id)))
  found = spots_among(losses, kinds)
  proof if is_sound(db) {
    prove lists_charges(losses, db, user)
    prove every spot in found { agrees_with_charges(db, user, spot) } by {
      spot_agrees(spot, losses, db, user)
    }

    prove every (id, _) in kinds { has_each_spot(found, db, user, id) } by {
      losses_match(losses, db, user, id)
    }
  }

  found
}

// `kinds` has each kind's id and name.
fn spots_among(losses: [Loss], kinds: [(Text, Text)]) -> List<Spot> {
  claim if kinds.all_distinct(kind => kind.0) { are_apart(result) }
  claim if have_no_point_twice(losses) { are_spots_among(result, losses, kinds) }

  var found = List<Spot>()
  for done, (id, name) in kinds {
    invariant every spot in found { kinds[..done].has((spot.kind_id, spot.kind)) }
    invariant if kinds.all_distinct(kind => kind.0) { are_apart(found) }
    invariant if have_no_point_twice(losses) { are_spots_among(found, losses, kinds[..done]) }

    tallies = tally(losses, id)
    own = spots_in(tallies, id, name)
    proof if have_no_point_twice(losses) {
      tallies_match(tallies, losses, id)
      prove every spot in own { agrees_with_losses(losses, spot) } by {
        run_agrees(spot, tallies, losses)
      }
    }

    found.append(own)
  }

  found
}

fn tally(losses: [Loss], kind_id: Str) -> Map<Point, Tally> {
  claim if have_no_point_twice(losses) {
    every point: Point { sums_up(result.get(point), losses, kind_id, point) }
  }

  var tallies = Map<Point, Tally>()
  for done, loss in losses {
    invariant if have_no_point_twice(losses) {
      every point: Point { sums_up(tallies.get(point), losses[..done], kind_id, point) }
    }

    spec before = tallies
    if loss.kind_id == kind_id { add_loss(edit tallies, loss) }
    prove every point: Point {
      if have_no_point_twice(losses) {
        sums_up(tallies.get(point), losses[..done + 1], kind_id, point)
      }
    } by {
      one_more(before.get(point), tallies.get(point), losses, done, kind_id, point)
    }
  }

  tallies
}

fn add_loss(edit tallies: Map<Point, Tally>, loss: Loss) {
  claim if loss.charge.points.all_distinct(point => point) {
    every point: Point {
      gains((old tallies).get(point), tallies.get(point), loss, loss.charge.points.has(point))
    }
  }

  for done, point in loss.charge.points {
    invariant if loss.charge.points.all_distinct(it => it) {
      every it: Point {
        gains((old tallies).get(it), tallies.get(it), loss, loss.charge.points[..done].has(it))
      }
    }

    edit stake = tallies.get_or_insert(point, Tally { times: 0, last_on: loss.set_on, owed: 0 })
    stake.times += 1
    stake.last_on = max(stake.last_on, loss.set_on)
    stake.owed += loss.charge.owed_each()
  }
}

fn spots_in(tallies: Map<Point, Tally>, kind_id: Str, kind: Str) -> List<Spot> {
  claim every spot in result {
    spot.kind_id == kind_id
      and spot.kind == kind
      and starts_spot(tallies, spot.run.first)
      and is_run_of(spot, tallies)
  }

  claim every point: Point {
    if starts_spot(tallies, point) {
      any spot in result { spot.run.first == point }
    }
  }

  claim result.all_distinct(spot => spot.run.first)

  starts = tallies.keys().filter(point => starts_spot(tallies, point))
  starts.map(first => spot_from(tallies, first, kind_id, kind))
}

fn times_at(tallies: Map<Point, Tally>, point: Int) -> Int {
  tallies.get(Point.of(point) else return 0)?.times else 0
}

fn starts_spot(tallies: Map<Point, Tally>, point: Point) -> Bool {
  times = times_at(tallies, point)
  times >= 2 and times_at(tallies, point - 1) != times
}

fn spot_from(tallies: Map<Point, Tally>, first: Point, kind_id: Str, kind: Str) -> Spot {
  require starts_spot(tallies, first)
  claim result.kind_id == kind_id and result.kind == kind and result.run.first == first
  claim is_run_of(result, tallies)

  var Tally { times, last_on, owed } = tallies[first]
  var last = first
  while times_at(tallies, last + 1) == times {
    invariant first <= last and times == tallies[first].times
    invariant every point in first..=last {
      tallies.get(point) is some(it) and it.times == times and it.last_on <= last_on
    }

    invariant any point in first..=last { tallies.get(point)?.last_on == last_on }
    invariant owed.units == range_list(first, last + 1).sum(point => cents_at(tallies, point))

    last += 1
    last_on = max(last_on, tallies[last].last_on)
    owed += tallies[last].owed
  }

  Spot { kind_id, kind, run: Run { first, last }, times, last_on, owed }
}

// The last tie goes by the kinds' ids. The map has that order too, though no claim says so.
fn worst_of(take spots: List<Spot>) -> TroubleSpots {
  claim are_worst_of(result, old spots)

  spots.sort_by(spot => (-spot.times, -spot.owed.units, spot.run.first, spot.kind_id[..]))
  shown = min(spots.size, max_shown)
  TroubleSpots { worst: spots[..shown], more: spots.size - shown }
}

// ## What the claims mean
// These work from the saved rows, and share no arithmetic with the code above.

// State.invariants keeps both of these true.
spec fn is_sound(db: State) -> Bool {
  db.is_valid() and every id: Text {
    if db.saved_charge(id) is some(charge) { charge.points.all_distinct(point => point) }
  }
}

// Whether the user may see this charge, and it's for that stake.
spec fn includes(db: State, user: User, id: Str, kind_id: Str, point: Int) -> Bool {
  db.charges.row(id) is some(stored)
    and access.sees(db, user, stored.owner)
    and db.saved_request(id)?.order.kind_id == kind_id
    and db.saved_charge(id) is some(charge)
    and any charged in charge.points { charged == point }
}

spec fn cents_each(db: State, id: Str) -> Int {
  charge = db.saved_charge(id) else return 0
  if charge.standing is :charged | :disputed | :upheld { charge.price.units } else { 0 }
}

spec fn times_replaced(db: State, user: User, kind_id: Str, point: Int) -> Int {
  opaque

  db.charges.entries().sum(((id, _)) => if includes(db, user, id, kind_id, point) { 1 } else { 0 })
}

spec fn cents_owed(db: State, user: User, kind_id: Str, point: Int) -> Int {
  opaque

  db.charges.entries().sum(((id, _)) => {
    if includes(db, user, id, kind_id, point) { cents_each(db, id) } else { 0 }
  })
}

spec fn was_replaced_on(db: State, user: User, kind_id: Str, point: Int, day: time.Date) -> Bool {
  opaque

  any id: Text {
    includes(db, user, id, kind_id, point) and db.day_set(id) == day
  }
}

spec fn agrees_with_charges(db: State, user: User, spot: Spot) -> Bool {
  opaque

  Spot { kind_id, kind, run: Run { first, last }, times, last_on, owed } = spot
  db.kinds.row(kind_id)?.name == kind
    and times >= 2
    and (every point in first..=last { times_replaced(db, user, kind_id, point) == times })
    and times_replaced(db, user, kind_id, first - 1) != times
    and times_replaced(db, user, kind_id, last + 1) != times
    and owed.units == range_list(first, last + 1).sum(point => cents_owed(db, user, kind_id, point))
    and (any point in first..=last { was_replaced_on(db, user, kind_id, point, last_on) })
    and every point in first..=last {
      every day: time.Date {
        day <= last_on or not was_replaced_on(db, user, kind_id, point, day)
      }
    }
}

// A spot starts at each stake that has been replaced twice or more, and not as often as the last.
spec fn has_each_spot(spots: [Spot], db: State, user: User, kind_id: Str) -> Bool {
  every point: Point {
    times = times_replaced(db, user, kind_id, point)
    if times >= 2 and times_replaced(db, user, kind_id, point - 1) != times {
      any spot in spots { spot.kind_id == kind_id and spot.run.first == point }
    }
  }
}

spec fn are_apart(spots: [Spot]) -> Bool {
  spots.all_distinct(spot => (spot.kind_id, spot.run.first))
}

// Each that's shown comes before those that are listed after it, and those that are left out.
spec fn are_worst_of(shown: TroubleSpots, all: [Spot]) -> Bool {
  TroubleSpots { worst, more } = shown
  worst.size == min(all.size, 10)
    and worst.size + more == all.size
    and (if are_apart(all) { are_apart(worst) })
    and every i, spot in worst {
      all.has(spot)
        and every other in all { worst[..i].has(other) or not comes_before(other, spot) }
    }
}

spec fn comes_before(one: Spot, other: Spot) -> Bool {
  if one.times != other.times { return one.times > other.times }
  if one.owed != other.owed { return one.owed > other.owed }
  if one.run.first != other.run.first { return one.run.first < other.run.first }
  one.kind_id < other.kind_id
}
