// The chief corrects a request's entry by striking it out and recording the request again.
import calls { Edit }
import test_tabs { css }
import server/scenarios
import ../share/points { Point }
import ./board
import ./book
import ./cast { Cast, column, notes }
import ./charges { Total }
import ./crew { result_of }
import ./disputes { seen_bill }
import ./job { Road }
import ./main { play }
import ./sorting { letters, run }
import ./strikes

with scenarios

fn strike_last(site: Cast) {
  site.chief.send(Server.strikes.strike(site.chief.send(Server.book.list()).size, "A slip"))
}

// Returns the new strip and charge, as in "RRN 40.00 upheld".
fn correct(site: Cast, id: Str, skipped: List<Point> = [], revision: Int = 1) -> Text {
  strike_last(site)
  site.chief.send(Server.crew.record(id, skipped, notes(revision)))
  detail = site.manager.send(Server.board.detail(id))
  bill = detail.bill else return "{letters(detail.strip)} free"
  "{letters(detail.strip)} {bill.amount} {bill.standing.name}"
}

fn total_for(site: Cast, firm: Str) -> Total {
  site.manager.send(Server.charges.statement(none)).totals.first_where(it => it.firm == firm)
    else panic("there's no such firm")
}

// Ridge asks for 100 to 104, which are all repeats, and the crew sets all but 104.
fn charge_for_four(site: Cast) -> Text {
  site.preset(100, 104)
  id = site.accept(site.rita, 100, 104)
  site.chief.send(Server.crew.record(id, [104], notes()))
  id
}

fn dispute(site: Cast, id: Str) {
  site.rita.send(Server.disputes.dispute(seen_bill(site.rita, id), "Not us"))
}

fn uphold(site: Cast, id: Str) {
  site.manager.send(Server.disputes.uphold(seen_bill(site.manager, id), "It was"))
}

fn waive(site: Cast, id: Str) {
  site.manager.send(Server.disputes.waive(seen_bill(site.manager, id), "Storm"))
}

test "a waived charge is still waived after a correction" with test_tabs {
  play(() => {
    site = Cast()
    site.preset(100, 104)
    id = site.stake(site.rita, 100, 104)
    waive(site, id)
    expect correct(site, id, [104]) == "RRRRR 80.00 waived"
    total = total_for(site, "Ridge Grading")
    expect total.repeats == 4 and total.owed == 0
    expect site.rita.open_tab("/requests/{id}").texts(css(".timeline p")) == [
      "Rita asked for the stakes",
      "Cleo accepted the request",
      "Cleo recorded the stakes",
      "Project manager waived the charge",
      "Cleo struck out that record",
      "Cleo recorded the stakes",
    ]
  })
}

test "an upheld charge outlasts a new revision, and a correction with no charge" with test_tabs {
  play(() => {
    site = Cast()
    road = site.manager.send(Server.job.setup()).road
    longer = Road { name: "Route 9", run: run(100, 500) }
    _ = site.manager.send(Server.job.set_road(Edit.of(road, some(longer))))
    site.preset(400, 404)
    id = site.stake(site.abe, 400, 404)
    site.abe.send(Server.disputes.dispute(seen_bill(site.abe, id), "Not us"))
    uphold(site, id)
    site.issue_rev_b()

    strike_last(site)
    expect result_of(site, id) == "RRRRR 100.00" and total_for(site, "Apex Curb").owed == 0
    expect column(site.abe.open_tab("/"), 5) == ["$100.00"]
    tab = site.abe.open_tab("/requests/{id}")
    expect tab.texts(css(".tally li")) == ["0 new", "0 redesigned", "5 repeat"]
    expect tab.is_visible("Apex Curb pays up to $100.00") and tab.count(css(".alert")) == 0

    site.chief.send(Server.crew.record(id, [], notes(1)))
    expect total_for(site, "Apex Curb").owed == 100
    expect site.abe.send(Server.disputes.dispute(seen_bill(site.abe, id), "Again")) fails e
      and e.message == "This charge has already been upheld."
    expect correct(site, id, revision: 2) == "DDDDD free"
    expect correct(site, id, revision: 1) == "RRRRR 100.00 upheld"
  })
}

test "an upheld charge that gains a point can be disputed afresh" {
  play(() => {
    site = Cast()
    id = charge_for_four(site)
    dispute(site, id)
    uphold(site, id)
    expect correct(site, id) == "RRRRR 100.00 charged"
    dispute(site, id)
  })
}

test "a disputed charge still waits for the manager after a correction" {
  play(() => {
    site = Cast()
    id = charge_for_four(site)
    dispute(site, id)
    expect correct(site, id) == "RRRRR 100.00 disputed"
    expect site.manager.send(Server.disputes.waiting()) == 1
  })
}
