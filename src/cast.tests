// The job and the people that most scenes start with.
import calls { Edit, Seen }
import test_tabs { BrowserTab, css }
import time
import server/scenarios { TestClient }
import ../share/classes { Class, Strip }
import ../share/coverage { Coverage, Part }
import ../share/money { Price }
import ../share/orders { Order, Quote }
import ../share/points { Point, Run }
import ./account { signed_in }
import ./book { FieldNotes }
import ./crew
import ./job { Kind, Road }
import ./people { invited }
import ./requests { Asked }
import ./sorting { run }

// Rita is Ridge Grading's foreman, and Abe is Apex Curb's. `slope` and `curb` are kinds' ids.
pub data Cast {
  manager: TestClient,
  chief: TestClient,
  rita: TestClient,
  abe: TestClient,
  slope: Text,
  curb: Text,
}

pub fn Cast.new() -> Cast {
  manager = signed_in("admin")
  (slope, curb) = set_up_job(manager)
  Cast {
    manager,
    chief: invited("Cleo", :crew_chief).0,
    rita: invited("Rita", firm: "Ridge Grading").0,
    abe: invited("Abe", firm: "Apex Curb").0,
    slope,
    curb,
  }
}

// Returns the ids of the two kinds of stake.
pub fn set_up_job(manager: TestClient) -> (Text, Text) {
  road = Road { name: "Route 9 widening", run: run(100, 300) }
  _ = manager.send(Server.job.set_road(Edit.of(none, some(road))))
  manager.send(Server.job.issue_revision(Seen.of(0), "Rev A", "Issued for construction"))
  slope = manager.send(Server.job.add_kind(Kind { name: "Slope", price: 20 }))
  (slope, manager.send(Server.job.add_kind(Kind { name: "Curb", price: 12.50 })))
}

// A scene starts on March 1.
pub fn march(day: Int) -> time.Date { time.Date.of(2027, 3, day) else panic("not in March") }

pub fn notes(revision: Int = 1, set_on: time.Date = march(1)) -> FieldNotes {
  FieldNotes { revision, set_on, note: "" }
}

pub fn Cast.set_road(self, first: Point, last: Point) {
  (was, now) =
    (@manager.send(Server.job.setup()).road, Road { name: "Route 9", run: run(first, last) })
  _ = @manager.send(Server.job.set_road(Edit.of(was, some(now))))
}

pub fn Cast.issue_rev_b(self, coverage: Coverage = :whole_job) {
  @manager.send(
    Server.job.issue_revision(Seen.of(1), "Rev B", "Ditch moved out two feet", coverage)
  )
}

// A part of a revision, for one kind of stake.
pub fn part(kind_id: Str, first: Point, last: Point) -> Part {
  Part { run: run(first, last), kinds: :chosen([kind_id]) }
}

pub fn every_kind(first: Point, last: Point) -> Part {
  Part { run: run(first, last), kinds: :every_kind }
}

// Has the chief record slope stakes that nobody asked for.
pub fn Cast.preset(self, first: Point, last: Point, revision: Int = 1) {
  @chief.send(Server.book.add(@slope, run(first, last), notes(revision)))
}

pub fn Cast.order(self, first: Point, last: Point) -> Order {
  Order { kind_id: @slope, run: run(first, last), needed_by: march(3) }
}

// What a form would show if each of these points were a repeat. By default, no price is higher.
pub fn all_repeats(points: Run, price: Price = 10_000) -> Quote {
  Quote {
    strip: Strip { run: points, classes: List.filled(points.size(), Class.repeat) },
    revision: 1,
    price,
  }
}

// Has a foreman ask for slope stakes, whatever they cost.
pub fn Cast.ask(self, foreman: TestClient, first: Point, last: Point) -> Asked {
  order = @order(first, last)
  Asked { id: foreman.send(Server.requests.send(all_repeats(order.run), order)), order }
}

// The cells in one column of the page's table, counting from 1.
pub fn column(tab: BrowserTab, number: Int) -> List<Text> {
  tab.texts(css("tbody td:nth-child({number})"))
}

// Has a foreman ask for slope stakes and the chief accept. Returns the request's id.
pub fn Cast.accept(self, foreman: TestClient, first: Point, last: Point) -> Text {
  asked = @ask(foreman, first, last)
  @chief.send(Server.crew.accept(Seen.of(asked)))
  asked.id
}

// The same, and then the crew sets them all from Rev A.
pub fn Cast.stake(self, foreman: TestClient, first: Point, last: Point) -> Text {
  id = @accept(foreman, first, last)
  @chief.send(Server.crew.record(id, [], notes(1, time.date(Clock.now()))))
  id
}
