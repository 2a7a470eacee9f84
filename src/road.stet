// What's staked along the whole road. Everyone on the job sees this, so it doesn't say who asked
// for a stake or how often it was set, which would give away another firm's repeats.
import server/backend { User }
import ../share/classes { Stretch, Strip }
import ../share/points { Run }
import ./access
import ./sorting
import ./state { State }

// How each point would be sorted if this kind of stake were asked for now.
pub data Lane { key kind_id: Text, kind: Text, stretches: List<Stretch> }

export query lanes(user: User, db: State) -> List<Lane> {
  _ = access.permit(db, user, :see_job)
  road = db.road else return []
  db.kinds.all().keys().map(kind_id => {
    strip = strip_for(db, kind_id, road.run)
    Lane { kind_id, kind: db.kind_name(kind_id), stretches: strip.stretches() }
  })
}

pub fn strip_for(db: State, kind_id: Str, run: Run) -> Strip {
  sorting.sort(db.stakings(kind_id), db.changes(kind_id), kind_id, run, db.latest_revision())
}
