// How the job is set up: its road, its kinds of stake and the revisions of its drawings.
import calls { Edit, Seen }
import server/backend { Tx, User }
import ../share/coverage { Coverage, Part }
import ../share/money { Price }
import ../share/orders { Note }
import ../share/points { Run }
import ./access
import ./names
import ./state { State }

const max_parts = 20

pub type Name = state.Name
pub type RevisionName = state.RevisionName

// The limit keeps the map of the whole road quick to work out.
pub data Road { name: Name, run: Run }
  where run.size() <= 10_000, "A road can have up to 10,000 points."

pub data Kind { name: Name, price: Price }
pub data ListedKind { key id: Text, kind: Kind }

pub data ListedRevision {
  key number: Int,
  name: Text,
  summary: Text,
  issued_at: Moment,
  coverage: Coverage,
}

// The latest revision comes first. A job is ready once stakes can be asked for.
pub data Setup {
  road: Road?,
  kinds: List<ListedKind>,
  revisions: List<ListedRevision>,
  is_ready: Bool,
}

fn shown_road(db: State) -> Road? { db.road.map(road => Road { name: road.name, run: road.run }) }

fn shown_kind(saved: state.Kind) -> Kind { Kind { name: saved.name, price: saved.price } }

export query setup(user: User, db: State) -> Setup {
  _ = access.permit(db, user, :see_job)
  Setup {
    road: shown_road(db),
    kinds: db.kinds.all().map(row => ListedKind { id: row.key(), kind: shown_kind(row.value()) }),
    revisions: db.revisions.all().reversed().map(row => {
      state.Revision { name, summary, issued_at, coverage } = row.value()
      ListedRevision { number: row.key(), name, summary, issued_at, coverage }
    }),
    is_ready: db.road is not none and db.kinds.size() > 0 and db.latest_revision() > 0,
  }
}

export mutation set_road(user: User, edit db: State, change: Edit<Road?>) -> Road? {
  _ = access.permit(db, user, :manage)
  road =
    change.over(shown_road(db)) else fail calls.invalid("Enter the road's name and its points.")
  db.road = state.Road { name: road.name, run: road.run }
  road
}

export mutation add_kind(user: User, edit db: State, edit tx: Tx, kind: Kind) -> Text {
  _ = access.permit(db, user, :manage)
  names.check_is_free(kind.name, db.kinds.all().map(row => row.value().name), "a kind of stake")
  id = tx.new_id()
  db.kinds.insert(id, state.Kind { name: kind.name, price: kind.price })
  id
}

export mutation change_kind(user: User, edit db: State, id: Text, change: Edit<Kind>) -> Kind {
  _ = access.permit(db, user, :manage)
  saved = db.kind(id)
  kind = change.over(shown_kind(saved))
  others = db.kinds.all().map(row => row.value().name).filter(name => name != saved.name)
  names.check_is_free(kind.name, others, "a kind of stake")
  db.kinds.put(id, state.Kind { name: kind.name, price: kind.price })
  kind
}

// `replaces` is the revision that the manager saw as the latest, so two managers who get the same
// drawings can't both issue them.
export mutation issue_revision(
  user: User,
  edit db: State,
  edit tx: Tx,
  replaces: Seen<Int>,
  name: RevisionName,
  summary: Note,
  coverage: Coverage = :whole_job,
) {
  _ = access.permit(db, user, :manage)
  replaces.check_unchanged(
    db.latest_revision(),
    "Another revision has just been issued. Check that yours is still needed.",
  )
  names.check_is_free(name, db.revisions.all().map(row => row.value().name), "a revision")
  check_coverage(db, coverage)
  db.revisions.insert(db.latest_revision() + 1, state.Revision {
    name,
    summary,
    issued_at: tx.now,
    coverage,
  })
}

// Refuses a coverage that the next revision can't have.
pub fn check_coverage(db: State, coverage: Coverage) {
  claim succeeds
    == if coverage is :parts(parts) {
      db.revisions.size() > 0
        and 1 <= parts.size <= 20
        and every part in parts { is_part_of_job(db, part) }
    }

  :parts(parts) = coverage else return
  if db.latest_revision() == 0 {
    fail calls.invalid("The first revision has to cover the whole job.")
  }

  if parts.is_empty() or parts.size > max_parts {
    fail calls.invalid("A revision covers the whole job, or from 1 to {max_parts} parts.")
  }

  for i, part in parts { check_part(db, i + 1, part) }
}

fn check_part(db: State, number: Int, part: Part) {
  claim succeeds == is_part_of_job(db, part)

  road = db.road else fail calls.invalid("Set up the road before a revision covers part of it.")
  if not road.run.contains(part.run) {
    fail calls.invalid("Part {number} has to be on the road, whose points are {road.run.label()}.")
  }

  :chosen(ids) = part.kinds else return
  if ids.is_empty() {
    fail calls.invalid("Choose at least one kind of stake for part {number}.")
  }

  if not ids.all(id => db.kinds.has(id)) or Set.of(ids).size < ids.size {
    fail calls.invalid("Each kind in part {number} has to be one of the job's, and be listed once.")
  }
}

spec fn is_part_of_job(db: State, part: Part) -> Bool {
  db.road is some(road)
    and road.run.contains(part.run)
    and if part.kinds is :chosen(ids) {
      not ids.is_empty() and ids.all_distinct(id => id) and every id in ids { db.kinds.has(id) }
    }
}

// Refuses stakes that don't belong on this job.
pub fn check_can_stake(db: State, kind_id: Str, run: Run) {
  road = db.road else fail calls.invalid("The project manager hasn't set up the road yet.")
  if db.latest_revision() == 0 {
    fail calls.invalid("The project manager hasn't issued any drawings yet.")
  }

  if not road.run.contains(run) {
    fail calls.invalid("This road's points are {road.run.label()}.")
  }

  _ = db.kind(kind_id)
}
