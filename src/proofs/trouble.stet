// The lemmas that get from the saved charges to the losses, then each stake's tally, then a spot.
part of trouble

// ## The losses say what the charges do

spec fn have_no_point_twice(losses: [Loss]) -> Bool {
  every loss in losses { loss.charge.points.all_distinct(point => point) }
}

// Whether `losses` have each charge that the user may see just once, and no other.
spec fn lists_charges(losses: [Loss], db: State, user: User) -> Bool {
  have_no_point_twice(losses)
    and losses.all_distinct(loss => loss.id)
    and (every loss in losses {
      loss.is_as_saved(db)
        and db.charges.row(loss.id) is some(stored)
        and access.sees(db, user, stored.owner)
    })
    and every (id, stored) in db.charges.entries() {
      if access.sees(db, user, stored.owner) {
        any loss in losses { loss.id == id }
      }
    }
}

spec fn has_stake(loss: Loss, kind_id: Str, point: Int) -> Bool {
  loss.kind_id == kind_id and any lost in loss.charge.points { lost == point }
}

spec fn times_lost(losses: [Loss], kind_id: Str, point: Int) -> Int {
  opaque

  losses.sum(loss => if has_stake(loss, kind_id, point) { 1 } else { 0 })
}

spec fn cents_lost(losses: [Loss], kind_id: Str, point: Int) -> Int {
  opaque

  losses.sum(loss => if has_stake(loss, kind_id, point) {
    loss.charge.owed_each().units
  } else {
    0
  })
}

spec fn was_lost_on(losses: [Loss], kind_id: Str, point: Int, day: time.Date) -> Bool {
  opaque

  any loss in losses { has_stake(loss, kind_id, point) and loss.set_on == day }
}

spec fn stake_is_alike(losses: [Loss], db: State, user: User, kind_id: Str, point: Int) -> Bool {
  times_lost(losses, kind_id, point) == times_replaced(db, user, kind_id, point)
    and cents_lost(losses, kind_id, point) == cents_owed(db, user, kind_id, point)
    and every day: time.Date {
      was_lost_on(losses, kind_id, point, day) == was_replaced_on(db, user, kind_id, point, day)
    }
}

proof fn stake_matches(losses: [Loss], db: State, user: User, kind_id: Str, point: Int) {
  require lists_charges(losses, db, user)
  claim stake_is_alike(losses, db, user, kind_id, point)

  (listed, all) = (losses.map(loss => loss.id), db.charges.entries().map(row => row.0))
  prove every loss in losses {
    has_stake(loss, kind_id, point) == includes(db, user, loss.id, kind_id, point)
  }

  sums.same_sum(listed, all, id => if includes(db, user, id, kind_id, point) { 1 } else { 0 })
  sums.same_sum(listed, all, id => if includes(db, user, id, kind_id, point) {
    cents_each(db, id)
  } else {
    0
  })
}

proof fn losses_match(losses: [Loss], db: State, user: User, kind_id: Str) {
  require lists_charges(losses, db, user)
  claim every point: Int { stake_is_alike(losses, db, user, kind_id, point) } by {
    stake_matches(losses, db, user, kind_id, point)
  }
}

spec fn agrees_with_losses(losses: [Loss], spot: Spot) -> Bool {
  opaque

  Spot { kind_id, run: Run { first, last }, times, last_on, owed, .. } = spot
  times >= 2
    and (every point in first..=last { times_lost(losses, kind_id, point) == times })
    and times_lost(losses, kind_id, first - 1) != times
    and times_lost(losses, kind_id, last + 1) != times
    and owed.units == range_list(first, last + 1).sum(point => cents_lost(losses, kind_id, point))
    and (any point in first..=last { was_lost_on(losses, kind_id, point, last_on) })
    and every point in first..=last {
      every day: time.Date {
        day <= last_on or not was_lost_on(losses, kind_id, point, day)
      }
    }
}

proof fn spot_agrees(spot: Spot, losses: [Loss], db: State, user: User) {
  require lists_charges(losses, db, user), agrees_with_losses(losses, spot)
  require db.kinds.row(spot.kind_id)?.name == spot.kind
  claim agrees_with_charges(db, user, spot)

  losses_match(losses, db, user, spot.kind_id)
  sum_same(
    range_list(spot.run.first, spot.run.last + 1),
    point => cents_lost(losses, spot.kind_id, point),
    point => cents_owed(db, user, spot.kind_id, point),
  )
}

// ## The tallies add up the losses

spec fn sums_up(tally: Tally?, losses: [Loss], kind_id: Str, point: Int) -> Bool {
  (tally?.times else 0) == times_lost(losses, kind_id, point)
    and (tally?.owed.units else 0) == cents_lost(losses, kind_id, point)
    and (if tally is some(it) { was_lost_on(losses, kind_id, point, it.last_on) })
    and every day: time.Date {
      if was_lost_on(losses, kind_id, point, day) { tally is some(it) and day <= it.last_on }
    }
}

// How one stake's tally changes with a loss, which may or may not include it.
spec fn gains(was: Tally?, now: Tally?, loss: Loss, is_included: Bool) -> Bool {
  if not is_included { return now == was }
  now is some(it)
    and it.times == (was?.times else 0) + 1
    and it.owed.units == (was?.owed.units else 0) + loss.charge.owed_each().units
    and it.last_on == max(was?.last_on else loss.set_on, loss.set_on)
}

proof fn one_more(was: Tally?, now: Tally?, losses: [Loss], done: Int, kind_id: Str, point: Int) {
  require 0 <= done < losses.size, sums_up(was, losses[..done], kind_id, point)
  require gains(was, now, losses[done], has_stake(losses[done], kind_id, point))
  claim sums_up(now, losses[..done + 1], kind_id, point)
}

proof fn tallies_match(tallies: Map<Point, Tally>, losses: [Loss], kind_id: Str) {
  require every point: Point { sums_up(tallies.get(point), losses, kind_id, point) }
  claim every point in -1..=100_000 {
    times_at(tallies, point) == times_lost(losses, kind_id, point)
  }

  prove times_lost(losses, kind_id, -1) == 0 and times_lost(losses, kind_id, 100_000) == 0
}

// ## The spots are runs of the tallies

spec fn cents_at(tallies: Map<Point, Tally>, point: Int) -> Int {
  valid = Point.of(point) else return 0
  tallies.get(valid)?.owed.units else 0
}

spec fn is_run_of(spot: Spot, tallies: Map<Point, Tally>) -> Bool {
  Run { first, last } = spot.run
  times_at(tallies, last + 1) != spot.times
    and spot.owed.units == range_list(first, last + 1).sum(point => cents_at(tallies, point))
    and (any point in first..=last { tallies.get(point)?.last_on == spot.last_on })
    and every point in first..=last {
      tallies.get(point) is some(it) and it.times == spot.times and it.last_on <= spot.last_on
    }
}

proof fn run_agrees(spot: Spot, tallies: Map<Point, Tally>, losses: [Loss]) {
  require every point: Point { sums_up(tallies.get(point), losses, spot.kind_id, point) }
  require starts_spot(tallies, spot.run.first), is_run_of(spot, tallies)
  claim agrees_with_losses(losses, spot)

  tallies_match(tallies, losses, spot.kind_id)
  sum_same(
    range_list(spot.run.first, spot.run.last + 1),
    point => cents_at(tallies, point),
    point => cents_lost(losses, spot.kind_id, point),
  )
}

spec fn are_spots_among(spots: [Spot], losses: [Loss], kinds: [(Text, Text)]) -> Bool {
  (every spot in spots {
    kinds.has((spot.kind_id, spot.kind)) and agrees_with_losses(losses, spot)
  })
    and every (id, _) in kinds {
      every point: Point {
        times = times_lost(losses, id, point)
        if times >= 2 and times_lost(losses, id, point - 1) != times {
          any spot in spots { spot.kind_id == id and spot.run.first == point }
        }
      }
    }
}
