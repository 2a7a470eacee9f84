// Proves what a revision may and may not do, in terms of what the saved revisions cover. That no
// point becomes a repeat assumes that nothing saved names a revision that's still to come.
import calls { Seen }
import server/backend { Tx, User }
import /share/classes { Class }
import /share/coverage { Coverage }
import /share/orders { Note }
import /share/points { Point }
import ../book { FieldNotes }
import ../crew
import ../drawings { Change, are_same }
import ../job { RevisionName }
import ../replacements { Replacement }
import ../sorting
import ../state { Request, State }
import ./bases { class_within_cutoff, was_set }

spec fn covers(db: State, number: Int, kind_id: Str, point: Point) -> Bool {
  db.revisions.row(number) is some(revision) and revision.coverage.covers(kind_id, point)
}

// ## What "the same drawings" means

// `changes` are what the code reads from the saved revisions.
proof fn same_unless_covered_between(db: State, changes: [Change], kind_id: Str, point: Point) {
  require state.are_changes(changes, db.revisions, kind_id)
  claim every one: Int {
    every other: Int {
      are_same(changes, point, one, other) == every number: Int {
        if covers(db, number, kind_id, point) { (number <= one) == (number <= other) }
      }
    }
  }

  prove every change in changes {
    if change.run.has(point) { covers(db, change.revision, kind_id, point) }
  }

  prove every number: Int {
    covers(db, number, kind_id, point)
      == any change in changes { change.revision == number and change.run.has(point) }
  }
}

// Whether `number` is the latest revision that covers the stake, up to and including `named`.
spec fn is_latest(db: State, kind_id: Str, point: Point, named: Int, number: Int) -> Bool {
  number <= named and covers(db, number, kind_id, point) and every later: Int {
    if number < later <= named { not covers(db, later, kind_id, point) }
  }
}

// Two revisions have the same drawings for a stake just when it counts as set under the same one.
pub fn same_if_set_under_one(
  db: State,
  kind_id: Str,
  point: Point,
  one: Int,
  other: Int,
) -> ProofOnly<Bool> {
  claim result

  changes = db.changes(kind_id)
  proof same_unless_covered_between(db, changes, kind_id, point)
  proof_only(
    every first: Int {
      every second: Int {
        if is_latest(db, kind_id, point, one, first)
            and is_latest(db, kind_id, point, other, second) {
          are_same(changes, point, one, other) == (first == second)
        }
      }
    }
  )
}

// ## Issuing a revision

// Whether all that changed is that this revision was added. So no request or charge did.
spec fn is_issued(before: State, after: State, coverage: Coverage) -> Bool {
  number = before.revisions.size() + 1
  identical(after, State { ..before, revisions: after.revisions })
    and after.revisions.size() == number
    and after.revisions.differs_only_at(before.revisions, number)
    and before.revisions.row(number) is none
    and after.revisions.row(number)?.coverage == coverage
}

pub fn issuing_only_adds_revision(
  user: User,
  edit db: State,
  edit tx: Tx,
  replaces: Seen<Int>,
  name: RevisionName,
  summary: Note,
  coverage: Coverage,
) -> ProofOnly<Bool> {
  claim result

  before = copy db
  job.issue_revision(user, edit db, edit tx, replaces, name, summary, coverage) catch _ {
    return proof_only(true)
  }

  proof_only(is_issued(before, db, coverage))
}

// State.rules has this of each entry that's written.
spec fn names_no_later_revision(db: State) -> Bool {
  every number: Int {
    if db.book.row(number) is some(entry) { entry.staking.revision <= db.revisions.size() }
  }
}

// The revision is no different from the one before it for a stake that it doesn't cover, and
// differs from all the earlier ones for a stake that it does.
proof fn drawings_after_issue(
  before: State,
  after: State,
  coverage: Coverage,
  was: [Change],
  now: [Change],
  kind_id: Str,
  point: Point,
) {
  require is_issued(before, after, coverage)
  require state.are_changes(was, before.revisions, kind_id)
  require state.are_changes(now, after.revisions, kind_id)

  spec latest = before.revisions.size()
  claim every one: Int {
    if coverage.covers(kind_id, point) {
      one > latest or not are_same(now, point, one, after.revisions.size())
    } else {
      are_same(now, point, one, after.revisions.size()) == are_same(was, point, one, latest)
    }
  }

  // Among the earlier revisions, nothing changes.
  claim every one: Int {
    every other: Int {
      if not coverage.covers(kind_id, point) or (one <= latest and other <= latest) {
        are_same(now, point, one, other) == are_same(was, point, one, other)
      }
    }
  }

  same_unless_covered_between(before, was, kind_id, point)
  same_unless_covered_between(after, now, kind_id, point)
  prove covers(after, after.revisions.size(), kind_id, point) == coverage.covers(kind_id, point)
  prove every number: Int {
    number == latest + 1
      or covers(after, number, kind_id, point) == covers(before, number, kind_id, point)
  }
}

// A stake that the revision doesn't cover keeps its class on the map and on a request's form, and
// no stake becomes a repeat there.
pub fn issuing_spares_forms(
  before: State,
  after: State,
  coverage: Coverage,
  kind_id: Str,
  point: Point,
) -> ProofOnly<Bool> {
  proved require is_issued(before, after, coverage)
  claim result

  (was, now) = (before.changes(kind_id), after.changes(kind_id))
  (old_stakings, stakings) = (before.stakings(kind_id), after.stakings(kind_id))
  old_class = sorting.classify(old_stakings, was, kind_id, point, before.latest_revision())
  new_class = sorting.classify(stakings, now, kind_id, point, after.latest_revision())
  proof drawings_after_issue(before, after, coverage, was, now, kind_id, point)
  prove stakings == old_stakings
  proof_only(is_harmless(before, coverage.covers(kind_id, point), old_class, new_class))
}

spec fn is_harmless(before: State, is_covered: Bool, was: Class?, now: Class?) -> Bool {
  (is_covered or now == was)
    and if names_no_later_revision(before) and now == :repeat { was == :repeat }
}

// The same goes for a request's own strip.
pub fn issuing_spares_requests(
  before: State,
  after: State,
  coverage: Coverage,
  request: Request,
  point: Point,
) -> ProofOnly<Bool> {
  proved require is_issued(before, after, coverage)
  claim result

  kind_id = request.order.kind_id
  (was, now) = (before.changes(kind_id), after.changes(kind_id))
  (old_stakings, stakings) = (
    before.stakings_within(kind_id, request.cutoff),
    after.stakings_within(kind_id, request.cutoff),
  )
  (old_strip, new_strip) = (before.strip_of(request), after.strip_of(request))
  proof drawings_after_issue(before, after, coverage, was, now, kind_id, point)
  prove stakings == old_stakings
  proof_only(
    if is_by_number(before, request) {
      is_harmless(
        before,
        coverage.covers(kind_id, point),
        old_strip.class_at(point),
        new_strip.class_at(point),
      )
    }
  )
}

// This leaves out a request that an earlier release recorded, which goes by the clock.
spec fn is_by_number(db: State, request: Request) -> Bool {
  request.quote.revision <= db.revisions.size() and match request.first_recorded_under {
    some(revision) => revision <= db.revisions.size()
    none => every event in request.events { event.step is not :staked }
  }
}

// A stake that the revision doesn't cover is charged for just as it would have been, whether the
// crew names the new revision or an older one.
pub fn issuing_spares_recordings(
  before: State,
  after: State,
  coverage: Coverage,
  request: Request,
  used: Int,
  point: Point,
) -> ProofOnly<Bool> {
  proved require is_issued(before, after, coverage)
    and not coverage.covers(request.order.kind_id, point)
  claim result

  (kind_id, quote) = (request.order.kind_id, request.quote)
  (was, now) = (before.changes(kind_id), after.changes(kind_id))
  (old_stakings, stakings) = (
    before.stakings_within(kind_id, request.cutoff),
    after.stakings_within(kind_id, request.cutoff),
  )
  (old_latest, new_latest) = (before.latest_revision(), after.latest_revision())
  old_used = if used == new_latest { old_latest } else { used }
  old_strip = sorting.sort_again(quote, old_stakings, was, kind_id, old_latest, old_used)
  new_strip = sorting.sort_again(quote, stakings, now, kind_id, new_latest, used)
  proof drawings_after_issue(before, after, coverage, was, now, kind_id, point)
  proof same_unless_covered_between(before, was, kind_id, point)
  proof same_unless_covered_between(after, now, kind_id, point)
  prove stakings == old_stakings
  prove are_same(now, point, used, new_latest) == are_same(was, point, old_used, old_latest)
  proof_only((new_strip.class_at(point) == :repeat) == (old_strip.class_at(point) == :repeat))
}

// ## No firm pays for a stake whose drawings changed

// Each point that a recording charges for had been set before the firm asked, and no revision
// covered it between that entry's and the one that was the latest at the first recording.
pub fn record_charges_unchanged_stakes(
  user: User,
  edit db: State,
  edit tx: Tx,
  id: Text,
  skipped: List<Point>,
  notes: FieldNotes,
  confirmed: List<Replacement>,
  strikes_seen: Int?,
  request: Request,
  point: Point,
) -> ProofOnly<Bool> {
  proved require identical(db.saved_request(id), some(request)) and db.saved_charge(id) is none
  claim result

  before = copy db
  revision = db.revision_for(request)
  changes = db.changes(request.order.kind_id)
  class = class_within_cutoff(db, request, revision, point)
  proof same_unless_covered_between(db, changes, request.order.kind_id, point)
  prove if class is :repeat { was_set_unchanged(db, request, point, revision) }
  crew.record(user, edit db, edit tx, id, skipped, notes, confirmed, strikes_seen) catch _ {
    return proof_only(true)
  }

  proof_only(
    db.saved_request(id)?.first_recorded_under == revision
      and if db.saved_charge(id)?.points.has(point) == true {
        was_set_unchanged(before, request, point, revision)
      }
  )
}

spec fn was_set_unchanged(db: State, request: Request, point: Point, recorded_under: Int) -> Bool {
  opaque

  any number: Int {
    was_set(db, request, point, number)
      and db.book.row(number) is some(entry)
      and every between: Int {
        if entry.staking.revision < between <= recorded_under {
          not covers(db, between, request.order.kind_id, point)
        }
      }
  }
}
