// What a lane of the map draws. A road can have ten times as many stretches as a lane has pixels.
import /share/classes { Class, Stretch }
import /share/points { Run }

// One stretch, or several that are too thin to draw, with how many of its stakes are of each sort.
pub data Patch { run: Run, current: Int, outdated: Int }

// A lane is under 1,000 pixels wide, so fewer points than this take less than one.
fn least_size(shown: Run) -> Int { shown.size().ceil_div(1_000) }

// `stretches` are those that are `shown`, in order.
pub fn merge(stretches: [Stretch], shown: Run) -> List<Patch> {
  var patches = List<Patch>()
  for stretch in stretches {
    Stretch { run, class } = stretch
    is_joined = patches.last() is some(last) and last.takes(stretch, shown)
    if not is_joined { patches.push(Patch { run, current: 0, outdated: 0 }) }
    edit patch = patches[patches.size - 1]
    patch.run.last = run.last
    if class is :repeat { patch.current += run.size() }
    if class is :redesigned { patch.outdated += run.size() }
  }

  patches
}

// Thin stretches are gathered until they fill a pixel. Short ones of one class are also joined
// across thin gaps, which hides no more and leaves far fewer patches to draw.
fn Patch.takes(self, next: Stretch, shown: Run) -> Bool {
  (least, longer) = (least_size(shown), max(@run.size(), next.run.size()))
  if longer < least { return true }
  is_thin_gap = next.class is :new and next.run.size() < least
  longer < 20 * least and @class() is not :new and (is_thin_gap or next.class == @class())
}

// It's only bare if it has no stakes at all.
pub fn Patch.class(self) -> Class {
  if @outdated > @current { :redesigned } else if @current > 0 { :repeat } else { :new }
}

pub fn Patch.is_mixed(self) -> Bool { 0 < max(@current, @outdated) < @run.size() }

// The lane itself is bare road, so a gap only needs a mark if it's wide enough to point at.
pub fn Patch.is_left_to_lane(self, shown: Run) -> Bool {
  @class() is :new and @run.size() * 250 < shown.size()
}

// How much of what's drawn is really staked, from 0 to 1. Even one stake is drawn a pixel wide.
pub fn Patch.share_staked(self, shown: Run) -> F64 {
  F64(@current + @outdated) / F64(max(@run.size(), least_size(shown)))
}
