// The numbered points along the road.

pub type Point = Int where 0 <= it <= 99_999, "Enter a point number from 0 to 99,999."

// The points from `first` to `last`, with both ends included.
pub data Run { first: Point, last: Point }
  where first <= last, "The last point can't come before the first."

pub fn Run.size(self) -> Size { @last - @first + 1 }

pub fn Run.has(self, point: Int) -> Bool { @first <= point <= @last }

pub fn Run.contains(self, other: Run) -> Bool { @has(other.first) and @has(other.last) }

// The points that are in both runs, if there are any.
pub fn Run.shared_with(self, other: Run) -> Run? {
  claim every point: Int {
    (result is some(both) and both.has(point)) == (@has(point) and other.has(point))
  }

  (first, last) = (max(@first, other.first), min(@last, other.last))
  if first <= last { Run { first, last } } else { none }
}

pub fn Run.label(self) -> Text {
  if @first == @last { "{@first}" } else { "{@first}–{@last}" }
}

expect Run { first: 7, last: 7 }.label() == "7" and Run { first: 7, last: 9 }.size() == 3

// Names points that are in order, with each stretch of neighbors as a run.
pub fn label_all(points: [Point]) -> Text {
  var runs = List<Run>()
  for point in points {
    if runs.last()?.last == point - 1 {
      runs[runs.size - 1].last = point
    } else {
      runs.push(Run { first: point, last: point })
    }
  }

  runs.map(run => run.label()).join(", ")
}

expect label_all([0, 2, 3, 4, 7]) == "0, 2–4, 7"
