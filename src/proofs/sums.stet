// A lemma about sums, for the proofs of the totals and the trouble spots.

// A sum over some of the ids is the sum over all of them, if the others add nothing.
pub proof fn same_sum(listed: [Text], all: [Text], amount: fn(Text) -> Int) {
  require listed.all_distinct(id => id), all.all_distinct(id => id)
  require every id in listed { all.has(id) }
  require every id in all { listed.has(id) or amount(id) == 0 }
  claim listed.sum(amount) == all.sum(amount)

  sum_by_rows_or_columns(
    listed,
    all,
    (id, other) => if id == other { amount(id) } else { 0 },
    amount,
    amount,
  )
}
