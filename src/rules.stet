// The rules that every change to the saved data has to pass, whichever mutation makes it. Each
// compares the State before the change with the State after it. rules.tests breaks them on purpose.
import server/saved_state { Tx }
import ./roles { Role }
import ./state { State }

pub fn names_are_own(before: State, after: State, tx: Tx) -> Bool {
  tx.role >= Role.manager.rank()
    or after.names.all_changes(before.names, (id, _, _) => id == tx.user_id)
}

pub fn manager_sets_up(before: State, after: State, tx: Tx) -> Bool {
  is_unchanged = after.road == before.road
    and after.firms.all_changes(before.firms, (_, _, _) => false)
    and after.employers.all_changes(before.employers, (_, _, _) => false)
    and after.kinds.all_changes(before.kinds, (_, _, _) => false)
    and after.revisions.all_changes(before.revisions, (_, _, _) => false)
  is_unchanged or tx.role >= Role.manager.rank()
}

pub fn revisions_are_fixed(before: State, after: State) -> Bool {
  after.revisions.all_old_rows(before.revisions, _ => false)
}

pub fn chief_keeps_book(before: State, after: State, tx: Tx) -> Bool {
  after.book.all_changes(before.book, (_, _, _) => tx.role == Role.crew_chief.rank())
}
