// Which entries in the field book count as earlier than a request, or than another entry. Their
// numbers alone don't say, since a correction keeps the place of the entry that it corrects.
part of state

// The number that an entry counts as written under. For a correction, that's the first that its
// request had for the same day.
pub fn Entry.place(self, book: Book, number: Int) -> Int {
  claim result == place_spec(book, number, self)

  id = @request_id else return number
  first = book.all_with_key(it => it.recording, (copy id, @set_on)).keys().min()
  min(number, first else number)
}

// Whether these stakes had been set when a request was asked. An entry that counts as written later
// goes by its day.
pub fn Entry.is_within_cutoff(self, book: Book, number: Int, cutoff: Cutoff?) -> Bool {
  claim result == is_within_cutoff_spec(book, number, self, cutoff)

  limit = cutoff else old_data.whole_book
  number <= limit.last_entry or @set_on < limit.day or @place(book, number) <= limit.last_entry
}

// Whether this entry came early enough to be a basis of the charge for entry `later`.
pub fn Entry.can_be_basis(self, book: Book, number: Int, later: Int, later_entry: Entry) -> Bool {
  claim result == can_be_basis_spec(book, number, self, later, later_entry)

  if later_entry.cutoff is none {
    return old_data.can_be_basis(book, number, self, later, later_entry)
  }

  number != later
    and @is_within_cutoff(book, number, later_entry.cutoff)
    and (number < later or @place(book, number) < later)
}

// The cutoff for a request that's sent or changed now.
pub fn State.cutoff(self, now: Moment) -> Cutoff {
  Cutoff { last_entry: @book.size(), day: dates.earliest_today(now) }
}

// Those of `entries` that are within the cutoff.
pub fn State.entries_within(self, kind_id: Str, cutoff: Cutoff?) -> List<(Int, Entry)> {
  @entries(kind_id).filter(((number, entry)) => entry.is_within_cutoff(@book, number, cutoff))
}

// ## What the claims mean
// Each `_spec` says what the function of that name does. They're apart, so that a slip in the code
// would break its claim. What they say of a missing cutoff is only for old data.

pub spec fn place_spec(book: Book, number: Int, entry: Entry) -> Int {
  opaque

  claim result == number or (result < number and is_same_recording(book.row(result), entry))
  claim every first: Int {
    if is_same_recording(book.row(first), entry) { result <= first }
  }

  same =
    book.entries().filter(((first, other)) => first < number and is_same_recording(other, entry))
  same.first()?.0 else number
}

pub spec fn is_same_recording(other: Entry?, entry: Entry) -> Bool {
  entry.request_id is some(id)
    and other is some(it)
    and it.request_id == id
    and it.set_on == entry.set_on
}

pub spec fn is_within_cutoff_spec(book: Book, number: Int, entry: Entry, cutoff: Cutoff?) -> Bool {
  if cutoff is some(limit) {
    place_spec(book, number, entry) <= limit.last_entry or entry.set_on < limit.day
  }
}

spec fn can_be_basis_spec(
  book: Book,
  number: Int,
  entry: Entry,
  later: Int,
  later_entry: Entry,
) -> Bool {
  number != later
    and is_within_cutoff_spec(book, number, entry, later_entry.cutoff)
    and place_spec(book, number, entry)
      < if later_entry.cutoff is none { place_spec(book, later, later_entry) } else { later }
}

// A basis is an entry that makes a point a repeat. Entry `number` is one for entry `later`'s charge
// if it isn't struck out, came early enough, and set the same stake from the same drawings.
pub spec fn State.is_basis_of_charge(
  self,
  number: Int,
  later: Int,
  later_entry: Entry,
  point: Int,
) -> Bool {
  @book.row(number) is some(entry)
    and entry.struck is none
    and can_be_basis_spec(@book, number, entry, later, later_entry)
    and drawings.are_same(
      @changes(later_entry.staking.kind_id),
      point,
      entry.staking.revision,
      later_entry.staking.revision,
    )
    and entry.staking.did_set(later_entry.staking.kind_id, point)
}
