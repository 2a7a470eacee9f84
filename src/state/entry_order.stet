// Which entries in the field book count as earlier than a request, or than another entry. Their
// numbers alone don't say, since a correction keeps the place of the entry that it corrects.
part of state

// The number that an entry counts as written under. For a correction, that's the first that its
// request had for the same day.
pub fn Entry.place(self, book: Book, number: Int) -> Int {
  claim result == place_of(book, number, self)

  id = @request_id else return number
  first = book.all_with_key(it => it.recording, (copy id, @set_on)).keys().min()
  min(number, first else number)
}

// Whether these stakes had been set by the cutoff. An entry that counts as written later goes by
// its day. A request from before cutoffs were saved has none.
pub fn Entry.is_before(self, book: Book, number: Int, cutoff: Cutoff?) -> Bool {
  claim result != came_after(book, number, self, cutoff)

  limit = cutoff else return true
  number <= limit.last_entry or @set_on < limit.day or @place(book, number) <= limit.last_entry
}

// Whether the charge for `again`, which is entry `later`, can rest on this entry. Without a cutoff,
// a correction goes by its own place too, or it and a later charge could each rest on the other.
pub fn Entry.precedes(self, book: Book, number: Int, later: Int, again: Entry) -> Bool {
  claim result == came_first(book, number, self, later, again)

  limit = if again.cutoff is none { again.place(book, later) } else { later }
  number != later
    and @is_before(book, number, again.cutoff)
    and (number < limit or @place(book, number) < limit)
}

// The cutoff for a request that's sent or changed now.
pub fn State.cutoff(self, now: Moment) -> Cutoff {
  Cutoff { last_entry: @book.size(), day: dates.earliest_today(now) }
}

// Those of `entries` whose stakes had been set by the cutoff.
pub fn State.entries_before(self, kind_id: Str, cutoff: Cutoff?) -> List<(Int, Entry)> {
  @entries(kind_id).filter(((number, entry)) => entry.is_before(@book, number, cutoff))
}

// ## What the claims mean
// These are apart from the code above, so that a slip there would break the claims.

pub spec fn place_of(book: Book, number: Int, entry: Entry) -> Int {
  opaque

  claim result == number or (result < number and is_same_recording(book.row(result), entry))
  claim every first: Int {
    if is_same_recording(book.row(first), entry) { result <= first }
  }

  same =
    book.entries().filter(((first, other)) => first < number and is_same_recording(other, entry))
  same.first()?.0 else number
}

pub spec fn is_same_recording(other: Entry?, entry: Entry) -> Bool {
  entry.request_id is some(id)
    and other is some(it)
    and it.request_id == id
    and it.set_on == entry.set_on
}

pub spec fn came_after(book: Book, number: Int, entry: Entry, cutoff: Cutoff?) -> Bool {
  cutoff is some(limit)
    and place_of(book, number, entry) > limit.last_entry
    and not (entry.set_on < limit.day)
}

spec fn came_first(book: Book, number: Int, entry: Entry, later: Int, again: Entry) -> Bool {
  number != later
    and not came_after(book, number, entry, again.cutoff)
    and place_of(book, number, entry)
      < if again.cutoff is none { place_of(book, later, again) } else { later }
}

// Whether entry `number` stands, and set the same stake as `again`, which is entry `later`, from
// the same drawings, before that was asked for.
pub spec fn State.is_basis(self, number: Int, later: Int, again: Entry, point: Int) -> Bool {
  @book.row(number) is some(entry)
    and entry.struck is none
    and came_first(@book, number, entry, later, again)
    and drawings.are_same(
      @changes(again.staking.kind_id),
      point,
      entry.staking.revision,
      again.staking.revision,
    )
    and entry.staking.did_set(again.staking.kind_id, point)
}
