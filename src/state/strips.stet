// Sorts a request by the saved rows. This gathers the entries and the revisions that count for it,
// and sorting.stet decides each point's class.
part of state

// Sorts a run as things stand. Returns none if there's no such kind.
pub fn State.quote(self, kind_id: Str, run: Run) -> Quote? {
  // The rules and the mutations both call this, so only these claims would notice a slip in it.
  claim result?.price == @kinds.row(kind_id)?.price
  claim if result is some(quoted) {
    quoted.revision == @revisions.size() and quoted.strip.run == run
  }

  claim if result is some(quoted) {
    every point in run.first..=run.last {
      quoted.strip.class_at(point) == sorting.classify(
        @stakings(kind_id),
        @changes(kind_id),
        kind_id,
        point,
        @revisions.size(),
      )
    }
  }

  (kind, revision) = (try @kinds.get(kind_id), @latest_revision())
  Quote {
    strip: sorting.sort(@stakings(kind_id), @changes(kind_id), kind_id, run, revision),
    revision,
    price: kind.price,
  }
}

// A request's points as they're sorted today. They stop changing when it's closed.
pub fn State.strip_of(self, request: Request) -> Strip {
  claim if request.status is :waiting | :accepted {
    result.run == request.order.run and every point in result.run.first..=result.run.last {
      result.class_at(point)
        == @class_today(request, @stakings_within(request.order.kind_id, request.cutoff), point)
    }
  } else {
    result == (request.work?.strip else request.quote.strip)
  }

  records = @records(request.order.kind_id)
  strip = @strip_from(records, request)
  proof near_entries_suffice(self, records, request, strip)
  strip
}

// All that one kind of stake is sorted by. A query that sorts many requests reads this just once.
pub type Records { entries: List<(Int, Entry)>, changes: List<Change> }

fn State.records(self, kind_id: Str) -> Records {
  Records { entries: @entries(kind_id), changes: @changes(kind_id) }
}

pub fn State.records_by_kind(self) -> Map<Text, Records> {
  Map.of(@kinds.all().keys(), id => (copy id, @records(id)))
}

// What `strip_of` gives, if `records` are those of the request's kind.
pub fn State.strip_from(self, records: Records, request: Request) -> Strip {
  if not request.status.is_open { return request.work?.strip else request.quote.strip }
  (order, revision) = (request.order, @revision_for(request))
  stakings = records.stakings_near(@book, order.run, request.cutoff)
  sorting.sort_again(request.quote, stakings, records.changes, order.kind_id, revision, revision)
}

// The stakings that are within the cutoff, and that reach into this run.
fn Records.stakings_near(self, book: Book, run: Run, cutoff: Cutoff?) -> List<Staking> {
  claim every staking in result {
    any (number, entry) in @entries {
      entry.staking == staking and is_within_cutoff_spec(book, number, entry, cutoff)
    }
  }

  claim every (number, entry) in @entries {
    not is_within_cutoff_spec(book, number, entry, cutoff)
      or entry.staking.run.shared_with(run) is none
      or result.has(entry.staking)
  }

  @entries.filter_map(((number, entry)) => {
    is_near = entry.staking.run.shared_with(run) is not none
    if is_near and entry.is_within_cutoff(book, number, cutoff) { copy entry.staking } else { none }
  })
}

// The revision that a request is sorted under. That's the latest one until it's first recorded,
// and stays the same through any corrections.
pub fn State.revision_for(self, request: Request) -> Int {
  claim if request.first_recorded_under is some(revision) {
    result == revision
  } else if every event in request.events { event.step is not :staked } {
    result == @revisions.size()
  }

  @first_recorded_under(request) else @latest_revision()
}

// The revision that was the latest when the request was first recorded, or none if it never was.
pub fn State.first_recorded_under(self, request: Request) -> Int? {
  request.first_recorded_under else old_data.first_recorded_under(self, request)
}

// What the crew has set of one kind of stake.
pub fn State.stakings(self, kind_id: Str) -> List<Staking> {
  claim result.size == @entries(kind_id).size
  claim every i in 0..result.size { result[i] == @entries(kind_id)[i].1.staking }

  @entries(kind_id).map(((_, entry)) => entry.staking)
}

pub fn State.stakings_within(self, kind_id: Str, cutoff: Cutoff?) -> List<Staking> {
  claim @are_stakings_within(result, kind_id, cutoff)

  @entries_within(kind_id, cutoff).map(((_, entry)) => entry.staking)
}

// ## What the claims mean

// A point stays a repeat only while the drawings and a basis remain. One that was new stays new
// if an earlier trip from the current drawings is written down late. `stakings` are within the
// cutoff.
pub spec fn State.class_today(self, request: Request, stakings: [Staking], point: Int) -> Class {
  (kind_id, quoted) = (request.order.kind_id, request.quote.strip.class_at(point))
  today = sorting.classify(stakings, @changes(kind_id), kind_id, point, @revision_for(request))
  if today != :repeat { return today }
  if quoted == :new { return :new }
  is_same_design =
    drawings.are_same(@changes(kind_id), point, request.quote.revision, @revision_for(request))
  if quoted == :repeat and is_same_design { :repeat } else { :redesigned }
}

spec fn State.are_stakings_within(
  self,
  stakings: [Staking],
  kind_id: Str,
  cutoff: Cutoff?,
) -> Bool {
  opaque

  earlier = @entries(kind_id)
    .filter(((number, entry)) => is_within_cutoff_spec(@book, number, entry, cutoff))
  stakings == earlier.map(((_, entry)) => entry.staking)
}
