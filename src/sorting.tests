// Writes a strip with a letter for each point: N for new, D for redesigned and R for a repeat.
pub fn letters(strip: Strip) -> Text { strip.classes.map(class => Text(letter(class))).join("") }

table letter(class: Class) -> Str {
  :new        => "N"
  :redesigned => "D"
  :repeat     => "R"
}

pub fn run(first: Point, last: Point) -> Run { Run { first, last } }

fn slope(revision: Int, first: Point, last: Point, skipped: List<Point> = []) -> Staking {
  Staking { kind_id: "slope", revision, run: run(first, last), skipped }
}

test "with no history, every point is new" {
  expect letters(sort([], "slope", run(0, 2), 1)) == "NNN"
  expect letters(sort([], "slope", run(99_999, 99_999), 1)) == "N"
}

test "both ends of a run count, and its skipped points don't" {
  expect letters(sort([slope(1, 2, 5, [4])], "slope", run(1, 6), 1)) == "NRRNRN"
}

test "another kind of stake at the same point doesn't count" {
  expect letters(sort([slope(1, 1, 3)], "curb", run(1, 3), 1)) == "NNN"
}

test "only the current revision makes a repeat, whatever order the history is in" {
  history = [slope(1, 1, 4), slope(2, 3, 5)]
  expect letters(sort(history, "slope", run(1, 6), 2)) == "DDRRRN"
  expect letters(sort(history.reversed(), "slope", run(1, 6), 2)) == "DDRRRN"
  expect letters(sort(history, "slope", run(1, 6), 3)) == "DDDDDN"
}

// Points 1 to 6, under revision 2, where 1 and 2 are redesigned and 3 and 4 are repeats.
fn quoted() -> (Quote, List<Staking>) {
  history: List<Staking> = [slope(1, 1, 2), slope(2, 3, 4)]
  (Quote { strip: sort(history, "slope", run(1, 6), 2), revision: 2, price: 20 }, history)
}

test "stakes that are set while a request waits don't add to its repeats" {
  (quote, history) = quoted()
  expect letters(sort_again(quote, history, "slope", 2, 2)) == "DDRRNN"
  expect letters(sort_again(quote, history + [slope(2, 1, 6)], "slope", 2, 2)) == "DDRRNN"
}

test "nothing stays a repeat if the drawings change, or the crew uses old ones" {
  (quote, history) = quoted()
  (current, used) = each((3, 3), (3, 2), (2, 1))
  expect letters(sort_again(quote, history + [slope(current, 3, 4)], "slope", current, used))
    == "DDDDNN"
}
