// Stands in for what earlier releases didn't save. Today's rules are elsewhere, and each calls this
// in one place, which makes no difference on a job that only this release has written to.
import time
import ./sorting
import ./state { Book, Cutoff, Entry, PastCharge, Request, State }

// ## Requests with no cutoff

// Every entry is within this, even one for stakes that were set after the request was sent.
pub const whole_book = Cutoff { last_entry: Int.max_value(), day: time.date(Moment.epoch()) }

// Only the order of the two entries is left to go by. The charged one counts from its place too, or
// a correction and a later charge could each be the other's basis.
pub fn can_be_basis(book: Book, number: Int, entry: Entry, later: Int, later_entry: Entry) -> Bool {
  limit = later_entry.place(book, later)
  number != later and (number < limit or entry.place(book, number) < limit)
}

// ## Recordings that saved only their time

// The revision that was the latest when the request's history says it was first recorded.
pub fn first_recorded_under(db: State, request: Request) -> Int? {
  first = try request.events.first_where(event => event.step is :staked)
  db.revisions.all().values().count(revision => revision.issued_at <= first.at)
}

// ## Strikes that kept nothing of a charge but its lines in the history

// Whether the history has a waiver that `last_charge` doesn't. Either an earlier release struck out
// the waived charge, or it then made a new one that was owed, which this release has struck out.
pub fn has_lost_waiver(request: Request) -> Bool {
  request.is_waived() and request.last_charge?.standing != :waived
}

// The last charge that was disputed or upheld. Its points were the quoted repeats that its entry
// set.
pub fn charge_in_history(db: State, id: Str, request: Request) -> PastCharge? {
  at = try request.events.find_last_where(event => event.step is :disputed | :upheld)
  recordings = request.events[..at].count(event => event.step is :staked)
  entry = db.book.all().values().filter(it => it.request_id == id)[recordings - 1]
  PastCharge {
    points: sorting.repeats_set(request.quote.strip, entry.staking.skipped),
    standing: if request.events[at].step is :upheld { :upheld } else { :disputed },
  }
}
