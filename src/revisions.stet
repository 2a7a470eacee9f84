// A revision can't be taken back, so its form shows what it would do before it's issued.
import server/backend { User }
import ../share/classes { Strip }
import ../share/coverage { Coverage }
import ../share/money { Usd }
import ../share/points { Run }
import ./access
import ./job
import ./road
import ./state { State }

// `outdated` counts the map's current stakes. `freed` counts the repeats on open requests, and
// `worth` is theirs at the prices that they were quoted.
pub data Effect { outdated: Int = 0, freed: Int = 0, worth: Usd = 0 }

pub type Forecast = unfinished | refused(why: Text) | would(effect: Effect)

// `coverage` is none until the manager has filled it in.
export query forecast(user: User, db: State, coverage: Coverage?) -> Forecast {
  viewer = access.permit(db, user, :manage)
  covered = coverage else return :unfinished
  _ = job.check_coverage(db, covered) catch refusal { return :refused(refusal.message) }

  var effect = Effect {}
  if db.road is some(whole) {
    for kind_id in db.kinds.all().keys() {
      effect.outdated += repeats_in(
        road.strip_for(db, kind_id, whole.run),
        covered.runs_for(kind_id),
      )
    }
  }

  by_kind = db.records_by_kind()
  for (_, _, request) in viewer.requests(db) {
    // A reopened request goes by the drawings as they were at its first recording.
    if not request.status.is_open or db.first_recorded_under(request) is not none { continue }
    records = by_kind.get(request.order.kind_id) else panic("kinds aren't removed")
    freed = repeats_in(db.strip_from(records, request), covered.runs_for(request.order.kind_id))
    effect.freed += freed
    effect.worth += request.quote.price * freed
  }

  :would(effect)
}

fn repeats_in(strip: Strip, runs: [Run]) -> Int {
  near = runs.filter_map(run => run.shared_with(strip.run))
  var count = 0
  for i, class in strip.classes {
    if class is :repeat and near.any(run => run.has(strip.run.first + i)) { count += 1 }
  }

  count
}
