// The three classes that a requested point can fall in, and the strip that they make along a run.
import ./points { Point, Run }

pub table Class | label: Str {
  new           | "New"
  redesigned    | "Redesigned"
  repeat        | "Repeat"
}

// A run, with exactly one class for each of its points, in order.
pub data Strip { run: Run, classes: List<Class> } where classes.size == run.size()

pub fn Strip.class_at(self, point: Int) -> Class? {
  if @run.has(point) { @classes[point - @run.first] } else { none }
}

pub fn Strip.count(self, class: Class) -> Size { @classes.count(other => other == class) }

// A strip with a letter for each point, for sending thousands at once. Stretches would be far
// larger, since revisions' parts can cut each strip into hundreds.
pub data PackedStrip { run: Run, letters: Text }

table letter_for(class: Class) -> u8 {
  :new        => 'N'
  :redesigned => 'D'
  :repeat     => 'R'
}

pub fn Strip.pack(self) -> PackedStrip {
  var letters = ""
  for class in @classes { letters.push(letter_for(class)) }
  PackedStrip { run: @run, letters }
}

pub fn PackedStrip.unpack(self) -> Strip {
  classes = @letters.bytes.map(letter => {
    Class.all.first_where(class => letter_for(class) == letter)
      else panic("no class has that letter")
  })

  Strip { run: @run, classes }
}

pub fn PackedStrip.count(self, class: Class) -> Size {
  @letters.bytes.count(letter => letter == letter_for(class))
}

test "a packed strip has the same classes" (classes: List<Class>, class: Class) {
  if classes.is_empty() { return }
  strip = Strip { run: Run { first: 7, last: 6 + classes.size }, classes }
  expect strip.pack().unpack() == strip and strip.pack().count(class) == strip.count(class)
}

// Neighboring points that have the same class.
pub data Stretch { run: Run, class: Class }

pub fn Strip.stretches(self) -> List<Stretch> {
  var stretches = List<Stretch>(), start = 0
  for i, class in @classes {
    if @classes.get(i + 1) == class { continue }
    stretches.push(Stretch { run: Run { first: @run.first + start, last: @run.first + i }, class })
    start = i + 1
  }

  stretches
}

test "stretches have each point once, in its own class, and are as long as can be" (
  classes: List<Class>,
) {
  if classes.is_empty() { return }
  stretches = Strip { run: Run { first: 7, last: 6 + classes.size }, classes }.stretches()
  var unrolled = List<Class>()
  for stretch in stretches {
    expect stretch.run.first == 7 + unrolled.size and unrolled.last() != stretch.class
    unrolled.grow_by(stretch.run.size(), stretch.class)
  }

  expect unrolled == classes
}
