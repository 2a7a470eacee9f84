import /share/points { Run }

// Part of a `.bar` that spans `whole`. It's placed by its own points, and not by its neighbors, so
// one that's drawn wider than it is moves no other.
pub view BarPart(run: Run, whole: Run, words: Str, ...span) {
  <span
    style.left="min({100.0 * F64(run.first - whole.first) / F64(whole.size())}%, 100% - 1px)"
    style.width="{100.0 * F64(run.size()) / F64(whole.size())}%"
    data-tip={words}
    ...
  >
    <span class="sr-only">{words}</span>
  </span>
}
