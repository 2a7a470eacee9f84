// The rules that every change to the saved data has to pass, whichever mutation makes it. Each
// compares the State before the change with the State after it. rules.tests breaks them on purpose.
import server/private_rows { Private }
import server/saved_state { Tx }
import ../share/orders { Status }
import ./corrections
import ./dates
import ./drawings
import ./roles { Role }
import ./sorting { Staking }
import ./state { Entry, Event, PastCharge, Request, Revision, State }

// Someone who is joining has no name yet, and gives their own.
pub fn manager_changes_names(before: State, after: State, tx: Tx) -> Bool {
  tx.role >= Role.manager.rank()
    or after.names.all_changes(before.names, (id, was, _) => was is none and id == tx.user_id)
}

pub fn manager_sets_up(before: State, after: State, tx: Tx) -> Bool {
  is_unchanged = after.road == before.road
    and after.firms.all_changes(before.firms, (_, _, _) => false)
    and after.employers.all_changes(before.employers, (_, _, _) => false)
    and after.kinds.all_changes(before.kinds, (_, _, _) => false)
    and after.revisions.all_changes(before.revisions, (_, _, _) => false)
  is_unchanged or tx.role >= Role.manager.rank()
}

pub fn revisions_are_fixed(before: State, after: State) -> Bool {
  after.revisions.all_old_rows(before.revisions, _ => false)
}

pub fn coverages_are_allowed(before: State, after: State) -> Bool {
  after.revisions.all_changes(before.revisions, (number, _, revision) => {
    some(Revision { coverage: :parts(parts), .. }) = revision else return true
    road = before.road else return false
    number > 1 and 1 <= parts.size <= 20 and parts.all(part => {
      road.run.contains(part.run) and match part.kinds {
        :every_kind => true
        :chosen(ids) => not ids.is_empty() and ids.all(id => before.kinds.has(id))
      }
    })
  })
}

// The totals have a row for each firm, so removing one would hide its charges.
pub fn firms_and_kinds_stay(before: State, after: State) -> Bool {
  after.firms.all_changes(before.firms, (_, _, name) => name is not none)
    and after.kinds.all_changes(before.kinds, (_, _, kind) => kind is not none)
}

// This is what makes the latest revision the last one issued, and a later entry's number higher.
pub fn numbers_run_on(before: State, after: State) -> Bool {
  revisions = after.revisions.all_changes(before.revisions, (number, was, _) => {
    was is not none or before.revisions.size() < number <= after.revisions.size()
  })

  revisions and after.book.all_changes(before.book, (number, was, _) => {
    was is not none or before.book.size() < number <= after.book.size()
  })
}

pub fn chief_keeps_book(before: State, after: State, tx: Tx) -> Bool {
  after.book.all_changes(before.book, (_, _, _) => tx.role == Role.crew_chief.rank())
}

// Otherwise issuing that revision would make its stakes current.
pub fn entries_name_revisions(before: State, after: State) -> Bool {
  after.book.all_changes(before.book, (_, was, entry) => {
    was is not none or (entry is some(added) and added.staking.revision <= before.latest_revision())
  })
}

pub fn entries_are_fixed(before: State, after: State) -> Bool {
  after.book.all_changes(before.book, (_, old_entry, new_entry) => {
    was = old_entry else return true
    new_entry is some(now) and Entry { ..now, struck: none } == was
  })
}

// The rules see every firm's rows. main.stet claims that no query gets here.
fn opened<T>(stored: Private<T>) -> read T {
  from stored

  stored.read(private_rows.read_as(stored.owner)) else never
}

pub fn foremen_change_waiting(before: State, after: State, tx: Tx) -> Bool {
  if roles.with_rank(tx.role) is not :foreman { return true }
  after.requests.all_changes(before.requests, (_, old_row, new_row) => {
    row = new_row else return false
    was_waiting = old_row.map(it => opened(it).status is :waiting) else true
    was_waiting
      and opened(row).status is :waiting | :withdrawn
      and before.employers.get(tx.user_id) == row.owner
  })
}

// Nobody at all can delete a request, give it to another firm, or alter one that has left the
// queue.
pub fn accepted_is_locked(before: State, after: State) -> Bool {
  after.requests.all_changes(before.requests, (_, old_row, new_row) => {
    previous = old_row else return true
    row = new_row else return false
    was = opened(previous)
    now = opened(row)
    is_same = now.order == was.order and now.quote == was.quote
    row.owner == previous.owner
      and if now.status is :waiting { was.status is :waiting } else { is_same }
  })
}

// Who may take a request from one status to another. A new request has no status to begin with.
table mover(was: Status?, now: Status) -> Role? {
  none            | :waiting               => :foreman
  some(:waiting)  | :waiting or :withdrawn => :foreman
  some(:waiting)  | :accepted or :declined => :crew_chief
  some(:accepted) | :staked or :declined   => :crew_chief
  some(:staked)   | :accepted              => :crew_chief
  _               | _                      => none
}

pub fn requests_move_in_order(before: State, after: State, tx: Tx) -> Bool {
  after.requests.all_changes(before.requests, (_, old_row, new_row) => {
    row = new_row else return false
    mover(old_row.map(it => opened(it).status), opened(row).status) == roles.with_rank(tx.role)
  })
}

pub fn quotes_are_right(before: State, after: State) -> Bool {
  after.requests.all_changes(before.requests, (_, old_row, new_row) => {
    row = new_row else return true
    Request { order, quote, .. } = opened(row)
    is_same = old_row is some(was) and opened(was).order == order and opened(was).quote == quote
    is_same or before.quote(order.kind_id, order.run) == quote
  })
}

pub fn cutoffs_are_right(before: State, after: State, tx: Tx) -> Bool {
  entries = after.book.all_changes(before.book, (_, old_entry, new_entry) => {
    if old_entry is not none { return true }
    some(Entry { request_id: some(id), cutoff, .. }) = new_entry else return true
    before.requests.get(id) is some(asked) and opened(asked).cutoff == cutoff
  })

  entries and after.requests.all_changes(before.requests, (_, old_row, new_row) => {
    row = new_row else return true
    Request { status, cutoff, .. } = opened(row)
    if status is not :waiting { return old_row is some(was) and opened(was).cutoff == cutoff }
    cutoff?.last_entry == before.book.size() and cutoff?.day == dates.earliest_today(tx.now)
  })
}

pub fn final_strips_are_right(before: State, after: State) -> Bool {
  after.requests.all_changes(before.requests, (_, old_row, new_row) => {
    row = new_row else return true
    Request { order, quote, cutoff, status: :staked, work: some(work), .. } =
      opened(row) else return true
    revision = before.revision_for(opened(old_row else return false))
    used = after.book.get(work.entry)?.staking.revision else return false
    stakings = before.stakings_within(order.kind_id, cutoff)
    changes = before.changes(order.kind_id)
    work.strip == sorting.sort_again(quote, stakings, changes, order.kind_id, revision, used)
  })
}

// An entry's day decides which month its charge belongs to.
pub fn stakes_follow_asking(before: State, after: State) -> Bool {
  after.book.all_changes(before.book, (_, old_entry, new_entry) => {
    if old_entry is not none { return true }
    some(Entry { request_id: some(id), set_on, .. }) = new_entry else return true
    asked = before.requests.get(id) else return false
    opened(asked).was_asked_by(set_on)
  })
}

pub fn charges_are_earned(before: State, after: State) -> Bool {
  after.charges.all_changes(before.charges, (id, old_row, new_row) => {
    if old_row is not none { return true }
    row = new_row else return true
    asked = after.requests.get(id) else return false
    Request { order, work, cutoff, .. } = opened(asked)
    entry = after.book.get(work?.entry else return false) else return false
    stakings = before.stakings_within(order.kind_id, cutoff)
    changes = before.changes(order.kind_id)
    revision = before.revision_for(opened(before.requests.get(id) else return false))
    is_for_request = row.owner == asked.owner and entry.request_id == id
    is_for_request and opened(row).points.all(point => {
      order.run.has(point)
        and entry.staking.did_set(order.kind_id, point)
        and sorting.classify(stakings, changes, order.kind_id, point, revision) == :repeat
    })
  })
}

pub fn charges_are_within_quotes(before: State, after: State) -> Bool {
  after.charges.all_changes(before.charges, (id, old_row, new_row) => {
    if old_row is not none { return true }
    row = new_row else return true
    asked = before.requests.get(id) else return false
    charge = opened(row)
    quote = opened(asked).quote
    charge.price == quote.price
      and charge.points.size <= quote.strip.count(:repeat)
      and charge.points.all(point => quote.strip.class_at(point) == :repeat)
  })
}

// A charge only goes when the entry that it came from is struck out.
pub fn charges_are_fixed(before: State, after: State) -> Bool {
  after.charges.all_changes(before.charges, (id, old_row, new_row) => {
    previous = old_row else return true
    row = new_row else return is_entry_struck(before, after, id)
    row.owner == previous.owner
      and opened(row).points == opened(previous).points
      and opened(row).price == opened(previous).price
  })
}

fn is_entry_struck(before: State, after: State, request_id: Str) -> Bool {
  row = before.requests.get(request_id) else return false
  after.entry_for(opened(row))?.struck is not none
}

pub fn charges_move_in_order(before: State, after: State, tx: Tx) -> Bool {
  after.charges.all_changes(before.charges, (_, old_row, new_row) => {
    row = new_row else return true
    was = old_row.map(it => opened(it).standing) else return tx.role == Role.crew_chief.rank()
    match opened(row).standing {
      :charged => false
      :disputed => was == :charged and before.employers.get(tx.user_id) == row.owner
      :upheld | :waived => tx.role == Role.manager.rank()
    }
  })
}

// A request's history is its own lines, and then those of its charge. A change may add one line at
// the end, which has to be its caller's and have its time, so no earlier line can be added again.
pub fn histories_only_grow(before: State, after: State, tx: Tx) -> Bool {
  after.requests.all_changes(before.requests, (id, _, _) => keeps_history(before, after, id, tx))
    and after.charges.all_changes(
      before.charges,
      (id, _, _) => keeps_history(before, after, id, tx),
    )
}

fn keeps_history(before: State, after: State, id: Str, tx: Tx) -> Bool {
  // `invariants` rules this out, but a proof starts from any rows at all.
  is_staked = before.requests.get(id) is some(row) and opened(row).status is :staked
  if before.charges.has(id) and not is_staked { return true }

  (was, now) = (history_of(before, id), history_of(after, id))
  added = now.last() else return was.is_empty()
  now == was or (now == was + [added] and added.user_id == tx.user_id and added.at == tx.now)
}

fn history_of(db: State, id: Str) -> List<Event> {
  own = db.requests.get(id).map(row => copy opened(row).events) else []
  own + (db.charges.get(id).map(row => copy opened(row).events) else [])
}

// This goes by the request's history, where a strike leaves the rulings on its charge.
pub fn waivers_last(before: State, after: State) -> Bool {
  after.charges.all_changes(before.charges, (id, old_row, new_row) => {
    if old_row is not none { return true }
    row = new_row else return true
    asked = before.requests.get(id) else return false
    opened(row).standing is :waived or not opened(asked).is_waived()
  })
}

// Only a recording sets the one, and only the loss of a charge sets the other.
pub fn requests_keep_past(before: State, after: State) -> Bool {
  after.requests.all_changes(before.requests, (id, old_row, new_row) => {
    Request { status, first_recorded_under, last_charge, .. } = opened(new_row else return true)
    previous = old_row else return first_recorded_under is none and last_charge is none
    was = opened(previous)
    has_revision = first_recorded_under
      == if status is :staked { before.revision_for(was) } else { was.first_recorded_under }

    has_revision
      and if before.charges.get(id) is some(lost) and not after.charges.has(id) {
        last_charge == PastCharge { points: opened(lost).points, standing: opened(lost).standing }
      } else {
        last_charge == was.last_charge
      }
  })
}

pub fn standings_carry_over(before: State, after: State) -> Bool {
  after.charges.all_changes(before.charges, (id, old_row, new_row) => {
    if old_row is not none { return true }
    charge = opened(new_row else return true)
    asked = before.requests.get(id) else return false
    charge.standing == corrections.standing_for(before, id, opened(asked), charge.points)
  })
}

// This doesn't call strikes.stet, so that a slip there can't change the rule too.
pub fn charges_keep_basis(before: State, after: State) -> Bool {
  after.book.all_changes(before.book, (number, old_entry, _) => {
    struck = old_entry else return true
    later_charges_have_basis(after, struck.place(before.book, number), struck.staking)
  })
}

fn later_charges_have_basis(db: State, place: Int, struck: Staking) -> Bool {
  claim result == later_charges_have_basis_spec(db, place, struck)

  (entries, changes) = (db.entries(struck.kind_id), db.changes(struck.kind_id))
  for done, (later, later_entry) in entries {
    invariant every (other, _) in entries[..done] {
      other < place or charge_has_basis(db, other, struck)
    }

    if later < place { continue }
    charge = db.charges.get(later_entry.request_id else continue) else continue
    staking = later_entry.staking
    (points, spans) =
      (opened(charge).points, drawings.along(changes, staking.run, staking.revision))
    for at, point in points {
      invariant every checked in points[..at] {
        if struck.run.has(checked) and staking.run.has(checked) {
          point_has_basis(db, later, later_entry, checked)
        }
      }

      if not (struck.run.has(point) and staking.run.has(point)) { continue }
      same = spans[point - staking.run.first]
      has_basis = entries.any(((number, entry)) => {
        same.has(entry.staking.revision)
          and entry.staking.did_set(staking.kind_id, point)
          and entry.can_be_basis(db.book, number, later, later_entry)
      })

      prove has_basis == point_has_basis(db, later, later_entry, point)
      if not has_basis { return false }
    }
  }

  true
}

// Wherever an entry after `place` is charged for one of `struck`'s stakes, that still has a basis.
pub spec fn later_charges_have_basis_spec(db: State, place: Int, struck: Staking) -> Bool {
  opaque

  every later: Int { later < place or charge_has_basis(db, later, struck) }
}

spec fn charge_has_basis(db: State, later: Int, struck: Staking) -> Bool {
  if db.book.row(later) is some(later_entry)
      and later_entry is Entry { staking, request_id: some(id), struck: none, .. }
      and staking.kind_id == struck.kind_id
      and db.charges.row(id) is some(charge) {
    every point in opened(charge).points {
      if struck.run.has(point) and staking.run.has(point) {
        point_has_basis(db, later, later_entry, point)
      }
    }
  }
}

spec fn point_has_basis(db: State, later: Int, later_entry: Entry, point: Int) -> Bool {
  any number: Int { db.is_basis_of_charge(number, later, later_entry, point) }
}

// ## How the tables agree
// A proof starts from any rows at all, so each of these asks that rows which agreed still do. When
// the server starts, `before` is empty, and they test every row.

pub fn entries_match_requests(before: State, after: State) -> Bool {
  by_request = after.requests.all_changes(before.requests, (id, old_row, _) => {
    if has_its_entry(before, id) and not has_its_entry(after, id) { return false }
    previous = old_row else return true
    number = opened(previous).work?.entry else return true
    has_its_request(after, number) or not has_its_request(before, number)
  })

  by_request and after.book.all_changes(before.book, (number, old_entry, _) => {
    if has_its_request(before, number) and not has_its_request(after, number) { return false }
    id = old_entry?.request_id else return true
    has_its_entry(after, id) or not has_its_entry(before, id)
  })
}

// A staked request has an entry that stands, for the stakes that it asked for. No other has one.
fn has_its_entry(db: State, id: Str) -> Bool {
  row = db.requests.get(id) else return true
  Request { order, status, work, .. } = opened(row)
  number = work?.entry else return status is not :staked
  entry = db.book.get(number) else return false
  status is :staked
    and entry.request_id == id
    and entry.struck is none
    and entry.staking.kind_id == order.kind_id
    and entry.staking.run == order.run
}

// An entry that stands, and is for a request, is the one that the request names.
fn has_its_request(db: State, number: Int) -> Bool {
  some(Entry { request_id: some(id), struck: none, .. }) = db.book.get(number) else return true
  row = db.requests.get(id) else return false
  opened(row).status is :staked and opened(row).work?.entry == number
}

pub fn charges_match_strips(before: State, after: State) -> Bool {
  after.requests.all_changes(before.requests, (id, _, _) => keeps_its_charge(before, after, id))
    and after.charges.all_changes(before.charges, (id, _, _) => keeps_its_charge(before, after, id))
}

fn keeps_its_charge(before: State, after: State, id: Str) -> Bool {
  has_its_charge(after, id) or not (has_its_charge(before, id) and has_its_entry(before, id))
}

// A request's firm is charged for just those repeats on its saved strip that the crew set.
fn has_its_charge(db: State, id: Str) -> Bool {
  charge = db.charges.get(id)
  row = db.requests.get(id) else return charge is none
  work = opened(row).work else return charge is none
  skipped = db.book.get(work.entry)?.staking.skipped else return false
  due = sorting.repeats_set(work.strip, skipped)
  charged = charge else return due.is_empty()
  charged.owner == row.owner and opened(charged).points == due and not due.is_empty()
}
