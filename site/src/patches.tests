import random
import /share/classes { Strip }

test "patches have each point once and the exact counts, and only merge what's too thin" (
  seed: u64,
) {
  var rng = random.new(seed), classes = List<Class>()
  (size, longest) = (1 + rng.below(10_000), 1 + rng.below(40))
  while classes.size < size {
    classes.grow_by(1 + rng.below(longest), Class.all[rng.below(3)])
  }

  shown = Run { first: 7, last: 6 + classes.size }
  stretches = Strip { run: shown, classes }.stretches()

  var done = 0
  for patch in merge(stretches, shown) {
    own = classes[done..done + patch.run.size()]
    expect patch.run.first == 7 + done and own.has(patch.class())
    expect patch.current == own.count(it => it is :repeat)
    expect patch.outdated == own.count(it => it is :redesigned)
    expect (patch.class() is :new) == own.all(it => it is :new)
    expect patch.is_mixed() == own.any(it => it != own[0])

    // `reach` is under two pixels of the widest lane.
    reach = classes.size / 500
    for i in 0..own.size {
      expect own[max(i - reach, 0)..min(i + reach + 1, own.size)].has(patch.class())
    }

    done += own.size
  }

  expect done == classes.size
}

test "a lone stake counts as a tenth of its pixel, and a road with thin gaps as almost whole" {
  shown = Run { first: 0, last: 9_999 }
  lone = Patch { run: Run { first: 5, last: 5 }, current: 1, outdated: 0 }
  expect lone.share_staked(shown) == 0.1

  classes = List.filled_by(10_000, i => if i % 30 == 0 { Class.new } else { Class.repeat })
  all = merge(Strip { run: shown, classes }.stretches(), shown)
  patches = all.filter(patch => not patch.is_left_to_lane(shown))
  expect patches.size < 60 and patches.all(patch => patch.share_staked(shown) > 0.9)
}
