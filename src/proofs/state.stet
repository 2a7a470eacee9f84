// The lemmas about the saved rows.
part of state

pub proof fn new_state_is_valid() { claim State {}.is_valid() }

// A strike moves no entry, and nor does writing one after it.
pub proof fn places_are_kept(before: Book, after: Book, changed: Int) {
  require after.differs_only_at(before, changed)
  require after.row(changed) is some(now)
    and if before.row(changed) is some(was) {
      (now.request_id, now.set_on) == (was.request_id, was.set_on)
    }

  claim every number: Int {
    if before.row(number) is some(entry) and (before.has(changed) or number < changed) {
      place_of(after, number, entry) == place_of(before, number, entry)
    }
  }

  prove every number: Int {
    if before.row(number) is some(entry) and (before.has(changed) or number < changed) {
      place_of(after, number, entry) == place_of(before, number, entry)
    }
  } by {
    if before.row(number) is some(entry) {
      spec was = place_of(before, number, entry)
      spec now = place_of(after, number, entry)
      prove was == number or is_same_recording(after.row(was), entry)
      prove now == number or is_same_recording(before.row(now), entry)
    }
  }
}
