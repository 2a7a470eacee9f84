// A short road and a few revisions, so that changes often overlap or hide each other.
type Small = Int where 0 <= it <= 6

fn between(one: Small, other: Small) -> Run {
  Run { first: min(one, other), last: max(one, other) }
}

test "a run's spans are those of its points, whatever order the changes are in" (
  drawn: List<(Small, Small, Small)>,
  first: Small,
  last: Small,
  revision: Small,
) {
  changes =
    drawn.map(((number, one, other)) => Change { revision: number, run: between(one, other) })
  run = between(first, last)
  expect along(changes, run, revision)
    == List.filled_by(run.size(), i => at(changes, run.first + i, revision))
}
