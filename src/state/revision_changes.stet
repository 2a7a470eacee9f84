// What the saved revisions cover, in the form that drawings.stet works with.
part of state

// Where each revision covers this kind of stake.
pub fn State.changes(self, kind_id: Str) -> List<Change> { changes_in(@revisions, kind_id) }

fn changes_in(revisions: store.Table<Int, Revision>, kind_id: Str) -> List<Change> {
  claim are_changes(result, revisions, kind_id)

  lists = revisions.all().map(row => row.value().changes(row.key(), kind_id))
  changes = lists.flat_map(list => copy list)
  prove every number: Int {
    if revisions.row(number) is some(revision) {
      any list in lists { list == revision.changes(number, kind_id) }
    }
  }

  prove every list in lists {
    every change in list { changes.has(change) }
  }

  prove every change in changes {
    revisions.row(change.revision) is some(revision)
      and revision.changes(change.revision, kind_id).has(change)
  }

  changes
}

fn Revision.changes(self, number: Int, kind_id: Str) -> List<Change> {
  claim every change in result { change.revision == number }
  claim every point: Point {
    (any change in result { change.run.has(point) }) == @coverage.covers(kind_id, point)
  }

  @coverage.runs_for(kind_id).map(run => Change { revision: number, run })
}

// ## What the claims mean

// This is opaque so that the proofs of State.rules stay small.
pub spec fn are_changes(
  changes: [Change],
  revisions: store.Table<Int, Revision>,
  kind_id: Str,
) -> Bool {
  opaque

  every number: Int {
    every point: Point {
      (any change in changes { change.revision == number and change.run.has(point) })
        == (revisions.row(number) is some(revision) and revision.coverage.covers(kind_id, point))
    }
  }
}
