// A revision changes only the stakes that it covers, so several revisions in a row can have the
// same drawings for a stake. This says which those are, for one kind of stake.
import ../share/points { Run }

// A run of points at which a revision covers this kind.
pub data Change { revision: Int, run: Run }

// The revisions that have the same drawings for one stake. `first` is the one that drew it so.
pub data Span { first: Int, last: Int }

const every_revision = Span { first: Int.min_value(), last: Int.max_value() }

pub fn Span.has(self, revision: Int) -> Bool { @first <= revision <= @last }

// What's left on `kept`'s side, if the stake changed in revision `changed`.
fn Span.split(self, changed: Int, kept: Int) -> Span {
  if changed <= kept {
    Span { first: max(@first, changed), last: @last }
  } else {
    Span { first: @first, last: min(@last, changed - 1) }
  }
}

// The revisions that draw the stake at `point` as `revision` does.
pub fn at(changes: [Change], point: Int, revision: Int) -> Span {
  claim every other: Int {
    result.has(other) == are_same(changes, point, other, revision)
  }

  var span = every_revision
  for change in changes {
    if change.run.has(point) { span = span.split(change.revision, revision) }
  }

  span
}

// What `at` gives for each point of a run, without going through all the changes for each.
pub fn along(changes: [Change], run: Run, revision: Int) -> List<Span> {
  claim result.size == run.size()
  claim every i, span in result {
    every other: Int {
      span.has(other) == are_same(changes, run.first + i, other, revision)
    }
  }

  var shared = every_revision
  for done, change in changes {
    invariant every other: Int {
      shared.has(other)
        == every it in changes[..done] { not it.run.contains(run) or it.spares(other, revision) }
    }

    if change.run.contains(run) { shared = shared.split(change.revision, revision) }
  }

  var spans = List.filled(run.size(), shared)
  for done, change in changes {
    invariant spans.size == run.size()
    invariant every i, span in spans {
      every other: Int {
        span.has(other)
          == (shared.has(other) and every it in changes[..done] {
            not it.run.has(run.first + i) or it.spares(other, revision)
          })
      }
    }

    // A change to the whole run hides those that are further from `revision`.
    if shared.split(change.revision, revision) == shared { continue }
    both = change.run.shared_with(run) else continue
    spec before = spans
    for i in both.first - run.first..=both.last - run.first {
      invariant spans.size == before.size and every j, span in spans {
        span
          == if both.first - run.first <= j < i {
            before[j].split(change.revision, revision)
          } else {
            before[j]
          }
      }

      spans[i] = spans[i].split(change.revision, revision)
    }
  }

  spans
}

// Whether nothing has covered the stake after one of these revisions, up to and including the
// other. This is opaque so that the proofs of State.rules stay small.
pub spec fn are_same(changes: [Change], point: Int, one: Int, other: Int) -> Bool {
  opaque

  every change in changes {
    if change.run.first <= point <= change.run.last {
      (change.revision <= one) == (change.revision <= other)
    }
  }
}

spec fn Change.spares(self, one: Int, other: Int) -> Bool {
  (@revision <= one) == (@revision <= other)
}
