// The job and the people that most scenes start with, and what they do without opening the page.
import calls { Edit, Seen }
import time
import server/scenarios { TestClient }
import /share/coverage { Coverage }
import /share/money { Price }
import /share/orders { Order }
import /share/points { Point }
import ../board
import ../book
import ../crew
import ../disputes { Bill }
import ../job { Kind, Road }
import ../requests { Asked }
import ../strikes
import ./accounts { invited, signed_in }
import ./values { all_repeats, letters, march, notes, run }

// Rita is Ridge Grading's foreman, and Abe is Apex Curb's. `slope` and `curb` are kinds' ids.
pub data Cast {
  manager: TestClient,
  chief: TestClient,
  rita: TestClient,
  abe: TestClient,
  slope: Text,
  curb: Text,
}

pub fn Cast.new() -> Cast {
  manager = signed_in("admin")
  (slope, curb) = set_up_job(manager)
  Cast {
    manager,
    chief: invited("Cleo", :crew_chief).0,
    rita: invited("Rita", firm: "Ridge Grading").0,
    abe: invited("Abe", firm: "Apex Curb").0,
    slope,
    curb,
  }
}

// The same, on a road that starts at 0.
pub fn fresh_job(last_point: Point = 999) -> Cast {
  site = Cast()
  site.set_road(0, last_point)
  site
}

// Returns the ids of the two kinds of stake.
pub fn set_up_job(manager: TestClient) -> (Text, Text) {
  road = Road { name: "Route 9 widening", run: run(100, 300) }
  _ = manager.send(Server.job.set_road(Edit.of(none, some(road))))
  manager.send(Server.job.issue_revision(Seen.of(0), "Rev A", "Issued for construction"))
  slope = manager.send(Server.job.add_kind(Kind { name: "Slope", price: 20 }))
  (slope, manager.send(Server.job.add_kind(Kind { name: "Curb", price: 12.50 })))
}

pub fn Cast.set_road(self, first: Point, last: Point) {
  (was, now) =
    (@manager.send(Server.job.setup()).road, Road { name: "Route 9", run: run(first, last) })
  _ = @manager.send(Server.job.set_road(Edit.of(was, some(now))))
}

pub fn Cast.issue_rev_b(self, coverage: Coverage = :whole_job) {
  @manager.send(
    Server.job.issue_revision(Seen.of(1), "Rev B", "Ditch moved out two feet", coverage)
  )
}

// Has the chief record slope stakes that nobody asked for.
pub fn Cast.preset(self, first: Point, last: Point, revision: Int = 1) {
  @chief.send(Server.book.add(@slope, run(first, last), notes(revision)))
}

pub fn Cast.order(self, first: Point, last: Point) -> Order {
  Order { kind_id: @slope, run: run(first, last), needed_by: march(3) }
}

// Has a foreman ask for stakes, whatever they cost. They're slope stakes unless `kind_id` is given.
pub fn Cast.ask(
  self,
  foreman: TestClient,
  first: Point,
  last: Point,
  kind_id: Str? = none,
) -> Asked {
  var order = @order(first, last)
  if kind_id is some(id) { order.kind_id = id }
  order.needed_by = max(order.needed_by, today())
  Asked { id: foreman.send(Server.requests.send(all_repeats(order.run), order)), order }
}

// The same, and then the chief accepts. Returns the request's id.
pub fn Cast.accept(
  self,
  foreman: TestClient,
  first: Point,
  last: Point,
  kind_id: Str? = none,
) -> Text {
  asked = @ask(foreman, first, last, kind_id: kind_id)
  @chief.send(Server.crew.accept(Seen.of(asked)))
  asked.id
}

// The same, and then the crew sets them today.
pub fn Cast.stake(
  self,
  foreman: TestClient,
  first: Point,
  last: Point,
  kind_id: Str? = none,
  skipped: List<Point> = [],
  revision: Int = 1,
) -> Text {
  id = @accept(foreman, first, last, kind_id: kind_id)
  @chief.send(Server.crew.record(id, skipped, notes(revision, today())))
  id
}

fn today() -> time.Date { time.date(Clock.now()) }

pub fn Cast.reprice_slope(self, price: Price) {
  edited = Edit.of(Kind { name: "Slope", price: 20 }, Kind { name: "Slope", price })
  _ = @manager.send(Server.job.change_kind(@slope, edited))
}

pub fn Cast.strike_last(self) {
  @chief.send(Server.strikes.strike(@chief.send(Server.book.list()).size, "A slip"))
}

// Ridge has 3 repeats and then 1 more, and Apex has 6. Returns the id of Ridge's first request.
pub fn Cast.run_up_charges(self) -> Text {
  @preset(100, 109)
  first = @stake(@rita, 107, 112)
  _ = @stake(@abe, 100, 105)
  _ = @stake(@rita, 112, 113)

  // Neither first-time work nor an open request is a charge.
  _ = @stake(@abe, 200, 210)
  _ = @accept(@rita, 100, 109)
  first
}

// A request's strip and its cost, as in "RRN 40.00".
pub fn Cast.result_of(self, id: Str) -> Text {
  detail = @manager.send(Server.board.detail(id))
  "{letters(detail.strip)} {detail.summary.cost}"
}

pub fn seen_bill(viewer: TestClient, id: Str) -> Seen<Bill> {
  Seen.of(viewer.send(Server.board.detail(id)).bill else panic("there's no charge"))
}

pub fn Cast.dispute(self, foreman: TestClient, id: Str) {
  foreman.send(Server.disputes.dispute(seen_bill(foreman, id), "Not us"))
}

pub fn Cast.uphold(self, id: Str) {
  @manager.send(Server.disputes.uphold(seen_bill(@manager, id), "It was"))
}

pub fn Cast.waive(self, id: Str) {
  @manager.send(Server.disputes.waive(seen_bill(@manager, id), "Storm"))
}
