// Short ways to write the values that tests pass and expect. None of these needs a server.
import time
import /share/classes { Class, Strip }
import /share/coverage { Part }
import /share/money { Price }
import /share/orders { Quote }
import /share/points { Point, Run }
import ../book { FieldNotes }

pub fn run(first: Point, last: Point) -> Run { Run { first, last } }

// Writes a strip with a letter for each point: N for new, D for redesigned and R for a repeat.
pub fn letters(strip: Strip) -> Text { strip.classes.map(class => Text(letter(class))).join("") }

table letter(class: Class) -> Str {
  :new        => "N"
  :redesigned => "D"
  :repeat     => "R"
}

// A scene starts on March 1.
pub fn march(day: Int) -> time.Date { time.Date.of(2027, 3, day) else panic("not in March") }

pub fn noon(day: Int) -> Moment {
  time.parse("{march(day)}T12:00:00Z") else panic("that's a time")
}

pub fn notes(revision: Int = 1, set_on: time.Date = march(1)) -> FieldNotes {
  FieldNotes { revision, set_on, note: "" }
}

// A part of a revision, for one kind of stake.
pub fn part(kind_id: Str, first: Point, last: Point) -> Part {
  Part { run: run(first, last), kinds: :chosen([kind_id]) }
}

pub fn every_kind(first: Point, last: Point) -> Part {
  Part { run: run(first, last), kinds: :every_kind }
}

// What a form would show if each of these points were in this class.
pub fn all_in(class: Class, points: Run, price: Price) -> Quote {
  strip = Strip { run: points, classes: List.filled(points.size(), class) }
  Quote { strip, revision: 1, price }
}

// By default no price is higher, so a request that's sent with this is never refused for its cost.
pub fn all_repeats(points: Run, price: Price = 10_000) -> Quote { all_in(:repeat, points, price) }

// The refusal to strike out the only basis of entry `number`'s charge.
pub fn rests(number: Int) -> Text {
  "The charge for entry {number} rests on this one, so strike that out first, and record it again last."
}
