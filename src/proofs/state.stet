// The lemmas about the saved rows.
part of state

pub proof fn new_state_is_valid() { claim State {}.is_valid() }

// A strike moves no entry, and nor does writing one after it.
pub proof fn places_are_kept(before: Book, after: Book, changed: Int) {
  require after.differs_only_at(before, changed)
  require after.row(changed) is some(now)
    and if before.row(changed) is some(was) {
      (now.request_id, now.set_on) == (was.request_id, was.set_on)
    }

  claim every number: Int {
    if before.row(number) is some(entry) and (before.has(changed) or number < changed) {
      place_spec(after, number, entry) == place_spec(before, number, entry)
    }
  }

  prove every number: Int {
    if before.row(number) is some(entry) and (before.has(changed) or number < changed) {
      place_spec(after, number, entry) == place_spec(before, number, entry)
    }
  } by {
    if before.row(number) is some(entry) {
      spec was = place_spec(before, number, entry)
      spec now = place_spec(after, number, entry)
      prove was == number or is_same_recording(after.row(was), entry)
      prove now == number or is_same_recording(before.row(now), entry)
    }
  }
}

// `strip_from` leaves out the entries that don't reach into the request's run, which changes no
// point's class.
proof fn near_entries_suffice(db: State, records: Records, request: Request, strip: Strip) {
  require identical(records, db.records(request.order.kind_id))
  require identical(strip, db.strip_from(records, request))
  claim if request.status is :waiting | :accepted
      and db.stakings_within(request.order.kind_id, request.cutoff) returns all {
    every point in request.order.run.first..=request.order.run.last {
      strip.class_at(point) == db.class_today(request, all, point)
    }
  }

  Order { kind_id, run, .. } = request.order
  if request.status is :waiting | :accepted
      and records.stakings_near(db.book, run, request.cutoff) returns near
      and db.stakings_within(kind_id, request.cutoff) returns all {
    spec revision = db.revision_for(request)
    prove every staking in near { all.has(staking) }
    prove every staking in all { staking.run.shared_with(run) is none or near.has(staking) }
    prove every point in run.first..=run.last {
      sorting.classify(near, records.changes, kind_id, point, revision)
        == sorting.classify(all, records.changes, kind_id, point, revision)
    }

    prove strip
      == sorting.sort_again(request.quote, near, records.changes, kind_id, revision, revision)
    prove every point in run.first..=run.last {
      (strip.class_at(point) == :repeat) == (db.class_today(request, all, point) == :repeat)
    }

    prove every point in run.first..=run.last {
      (strip.class_at(point) == :new) == (db.class_today(request, all, point) == :new)
    }
  }
}
