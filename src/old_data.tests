// No scene can make these rows, so they're built by hand.
import ../share/money { Standing }
import ../share/orders { Order, Step }
import ./corrections { standing_for }
import ./helpers/values { letters, march, noon, run }
import ./sorting { Staking }
import ./state { Event }

// Points 100 to 104 were repeats under Rev A, and the request has been reopened. It took one of
// `steps` each day from March 2, and each entry skipped 104. Rev B came on `rev_b_day`.
fn saved_earlier(steps: [Step], rev_b_day: Int) -> (State, Request) {
  var db = State {}
  db.kinds.put("slope", state.Kind { name: "Slope", price: 20 })
  db.revisions.put(1, state.Revision { name: "A", summary: "", issued_at: noon(1) })
  staking = Staking { kind_id: "slope", revision: 1, run: run(100, 104), skipped: [] }
  first = Entry { staking, set_on: march(1), note: "", chief_id: "cleo" }
  _ = db.add_entry(first)

  order = Order { kind_id: "slope", run: staking.run, needed_by: march(3) }
  quote = db.quote("slope", order.run) else panic("it has that kind")
  var request = Request { number: 1, order, quote, status: :accepted }
  for i, step in steps {
    event = Event { step, user_id: "cleo", at: noon(2 + i), note: "" }
    request.events.push(event)
    if step is not :struck { continue }
    own = Staking { ..staking, skipped: [104] }
    _ = db.add_entry(Entry { ..first, staking: own, request_id: "r", struck: event })
  }

  db.revisions.put(2, state.Revision { name: "B", summary: "", issued_at: noon(rev_b_day) + 1h })

  (db, request)
}

test "an older request keeps its repeats if it was first recorded before a revision" {
  rev_b_day = each(1, 2, 9)
  (db, request) = saved_earlier([:staked, :struck, :staked, :struck], rev_b_day)
  expect letters(db.strip_of(request)) == if rev_b_day == 1 { "DDDDD" } else { "RRRRR" }
}

// The standings of a new charge for 100 to 103, and of one for 101 to 104.
fn standings_after(steps: [Step]) -> (Standing, Standing) {
  (db, request) = saved_earlier(steps, 9)
  (
    standing_for(db, "r", request, [100, 101, 102, 103]),
    standing_for(db, "r", request, [101, 102, 103, 104]),
  )
}

test standings_after {
  [:staked, :struck]                                       => (:charged, :charged)
  [:staked, :disputed, :struck]                            => (:disputed, :disputed)
  [:staked, :disputed, :upheld, :struck]                   => (:upheld, :charged)
  [:staked, :struck, :staked, :waived, :upheld, :struck]   => (:upheld, :charged)
  [:staked, :disputed, :upheld, :struck, :staked, :struck] => (:upheld, :charged)
  [:staked, :waived, :struck]                              => (:waived, :waived)
  [:staked, :waived, :struck, :staked, :disputed, :struck] => (:waived, :waived)
}

test "a waiver in the history outranks a last charge that an earlier release made owed again" {
  var (db, request) = saved_earlier([:staked, :waived, :struck, :staked, :struck], 9)
  request.last_charge = PastCharge { points: [100, 101, 102, 103], standing: :charged }
  expect standing_for(db, "r", request, [100, 101, 102, 103]) == :waived
}

test "an older request counts as recorded just if its history says so" {
  (db, reopened) = saved_earlier([:staked, :struck], 9)
  expect db.first_recorded_under(reopened) == 1
  expect db.first_recorded_under(Request { ..reopened, events: [] }) is none
}
