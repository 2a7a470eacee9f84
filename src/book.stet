// The field book, where the crew chief records the stakes that were set.
import calls
import time
import server/backend { Tx, User }
import ../share/orders { Note }
import ../share/points { Run }
import ./access
import ./dates
import ./job
import ./sorting { Staking }
import ./state { Entry, State }

// What the chief says about any trip, apart from its points.
pub data FieldNotes { revision: Int, set_on: time.Date, note: Note }

pub data ListedEntry {
  key number: Int,
  kind: Text,
  run: Run,
  set_count: Int,
  revision: Text,
  set_on: time.Date,
  chief: Text,
  note: Text,
  request_id: Text?,
  is_struck: Bool,
}

export query list(user: User, db: State) -> List<ListedEntry> {
  _ = access.permit(db, user, :see_every_firm)
  db.book.all().map(row => listed(db, row.key(), row.value()))
}

fn listed(db: State, number: Int, entry: Entry) -> ListedEntry {
  Staking { kind_id, revision, run, skipped } = entry.staking
  ListedEntry {
    number,
    kind: db.kind_name(kind_id),
    run,
    set_count: run.size() - skipped.size,
    revision: db.revision_name(revision),
    set_on: entry.set_on,
    chief: db.name_of(entry.chief_id),
    note: entry.struck.map(it => Text("Struck out by {db.name_of(it.user_id)}: {it.note}"))
      else entry.note,
    request_id: entry.request_id,
    is_struck: entry.struck is not none,
  }
}

// Records stakes that nobody asked for here, such as those from before the job used this app.
export mutation add(
  user: User,
  edit db: State,
  edit tx: Tx,
  kind_id: Text,
  run: Run,
  notes: FieldNotes,
) {
  _ = access.permit(db, user, :stake)
  job.check_can_stake(db, kind_id, run)
  check_notes(db, notes, tx.now)
  staking = Staking { kind_id, revision: notes.revision, run, skipped: [] }
  _ = db.add_entry(Entry { staking, set_on: notes.set_on, note: notes.note, chief_id: user.id })
}

pub fn check_notes(db: State, notes: FieldNotes, now: Moment) {
  if not (1 <= notes.revision <= db.latest_revision()) {
    fail calls.invalid("Choose the revision that the stakes were set from.")
  }

  if notes.set_on > dates.latest_today(now) {
    fail calls.invalid("That day hasn't come yet. Record the stakes once they're set.")
  }
}
