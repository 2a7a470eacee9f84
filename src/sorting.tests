import ./helpers/values { letters, run }

fn slope(revision: Int, first: Point, last: Point, skipped: List<Point> = []) -> Staking {
  Staking { kind_id: "slope", revision, run: run(first, last), skipped }
}

fn covers(revision: Int, first: Point, last: Point) -> Change {
  Change { revision, run: run(first, last) }
}

// This many revisions, each of which covers the whole job.
fn whole_job(count: Size) -> List<Change> { List.filled_by(count, i => covers(i + 1, 0, 99_999)) }

test "with nothing staked, every point is new" {
  expect letters(sort([], whole_job(1), "slope", run(0, 2), 1)) == "NNN"
  expect letters(sort([], whole_job(1), "slope", run(99_999, 99_999), 1)) == "N"
}

test "both ends of a run count, and its skipped points don't" {
  expect letters(sort([slope(1, 2, 5, [4])], whole_job(1), "slope", run(1, 6), 1)) == "NRRNRN"
}

test "another kind of stake at the same point doesn't count" {
  expect letters(sort([slope(1, 1, 3)], whole_job(1), "curb", run(1, 3), 1)) == "NNN"
}

test "only the current revision makes a repeat, whatever order the stakings are in" {
  stakings = [slope(1, 1, 4), slope(2, 3, 5)]
  expect letters(sort(stakings, whole_job(3), "slope", run(1, 6), 2)) == "DDRRRN"
  expect letters(sort(stakings.reversed(), whole_job(3), "slope", run(1, 6), 2)) == "DDRRRN"
  expect letters(sort(stakings, whole_job(3), "slope", run(1, 6), 3)) == "DDDDDN"
}

// Points 1 to 6, under revision 2, where 1 and 2 are redesigned and 3 and 4 are repeats.
fn quoted() -> (Quote, List<Staking>) {
  stakings: List<Staking> = [slope(1, 1, 2), slope(2, 3, 4)]
  (
    Quote { strip: sort(stakings, whole_job(3), "slope", run(1, 6), 2), revision: 2, price: 20 },
    stakings,
  )
}

test "stakes that are set while a request waits don't add to its repeats" {
  (quote, stakings) = quoted()
  expect letters(sort_again(quote, stakings, whole_job(2), "slope", 2, 2)) == "DDRRNN"
  expect letters(sort_again(quote, stakings + [slope(2, 1, 6)], whole_job(2), "slope", 2, 2))
    == "DDRRNN"
}

test "nothing stays a repeat if the drawings change, or the crew uses old ones" {
  (quote, stakings) = quoted()
  (current, used) = each((3, 3), (3, 2), (2, 1))
  expect letters(
    sort_again(quote, stakings + [slope(current, 3, 4)], whole_job(current), "slope", current, used)
  ) == "DDDDNN"
}

test "each stake goes by the latest revision that covers it, whichever one its entry names" {
  changes = whole_job(1) + [covers(2, 2, 4), covers(3, 4, 5)]
  (named, expected) = each((1, "RDDDDR"), (2, "RRRDDR"), (3, "RRRRRR"))
  expect letters(sort([slope(named, 1, 6)], changes, "slope", run(1, 6), 3)) == expected
}

test "a quote keeps the repeats whose drawings are the same in all three revisions" {
  (stakings, changes) = ([slope(2, 1, 6)], whole_job(1) + [covers(2, 1, 2), covers(3, 5, 6)])
  quote = Quote { strip: sort(stakings, changes, "slope", run(1, 6), 2), revision: 2, price: 20 }
  (revision, used, expected) = each(
    (2, 2, "RRRRRR"),
    (3, 3, "RRRRDD"),
    (3, 2, "RRRRDD"),
    (3, 1, "DDRRDD"),
    (2, 1, "DDRRRR"),
    (2, 3, "RRRRDD"),
  )
  expect letters(sort_again(quote, stakings, changes, "slope", revision, used)) == expected
}
