import tasks
import test_tabs { css }
import server/scenarios { wait }
import ./board
import ./charges { Total }
import ./crew
import ./disputes
import ./helpers/cast { Cast, fresh_job, seen_bill }
import ./helpers/screens { column, marked_not_set }
import ./helpers/values { letters, march, notes, part, rests }
import ./main { play }
import ./strikes

with scenarios

// Returns the new strip and charge, as in "RRN 40.00 upheld".
fn correct(site: Cast, id: Str, skipped: List<Point> = [], revision: Int = 1) -> Text {
  site.strike_last()
  site.chief.send(Server.crew.record(id, skipped, notes(revision)))
  detail = site.manager.send(Server.board.detail(id))
  bill = detail.bill else return "{letters(detail.strip)} free"
  "{letters(detail.strip)} {bill.amount} {bill.standing.name}"
}

fn total_for(site: Cast, firm: Str) -> Total {
  site.manager.send(Server.charges.statement(none)).totals.first_where(it => it.firm == firm)
    else panic("there's no such firm")
}

// Ridge asks for 100 to 104, which are all repeats, and the crew sets all but 104.
fn charge_for_four(site: Cast) -> Text {
  site.preset(100, 104)
  id = site.accept(site.rita, 100, 104)
  site.chief.send(Server.crew.record(id, [104], notes()))
  id
}

test "a waived charge is still waived after a correction" with test_tabs {
  play(() => {
    site = Cast()
    site.preset(100, 104)
    id = site.stake(site.rita, 100, 104)
    site.waive(id)
    expect correct(site, id, [104]) == "RRRRR 80.00 waived"
    total = total_for(site, "Ridge Grading")
    expect total.repeats == 4 and total.owed == 0
    expect site.rita.open_tab("/requests/{id}").texts(css(".timeline p")) == [
      "Rita asked for the stakes",
      "Cleo accepted the request",
      "Cleo recorded the stakes",
      "Project manager waived the charge",
      "Cleo struck out that record",
      "Cleo recorded the stakes",
    ]
  })
}

test "an upheld charge outlasts a new revision, and a correction with no charge" with test_tabs {
  play(() => {
    site = Cast()
    site.set_road(100, 500)
    site.preset(400, 404)
    id = site.stake(site.abe, 400, 404)
    site.dispute(site.abe, id)
    site.uphold(id)
    site.issue_rev_b()

    site.strike_last()
    expect site.result_of(id) == "RRRRR 100.00" and total_for(site, "Apex Curb").owed == 0
    expect column(site.abe.open_tab("/"), 5) == ["$100.00"]
    tab = site.abe.open_tab("/requests/{id}")
    expect tab.texts(css(".tally li")) == ["0 new", "0 redesigned", "5 repeat"]
    expect tab.is_visible("Apex Curb pays up to $100.00") and tab.count(css(".alert")) == 0

    site.chief.send(Server.crew.record(id, [], notes(1)))
    expect total_for(site, "Apex Curb").owed == 100
    expect site.abe.send(Server.disputes.dispute(seen_bill(site.abe, id), "Again")) fails e
      and e.message == "This charge has already been upheld."
    expect correct(site, id, revision: 2) == "DDDDD free"
    expect correct(site, id, revision: 1) == "RRRRR 100.00 upheld"
  })
}

test "an upheld charge that gains a point can be disputed afresh" {
  play(() => {
    site = Cast()
    id = charge_for_four(site)
    site.dispute(site.rita, id)
    site.uphold(id)
    expect correct(site, id) == "RRRRR 100.00 charged"
    site.dispute(site.rita, id)
  })
}

test "a disputed charge still waits for the manager after a correction" {
  play(() => {
    site = Cast()
    id = charge_for_four(site)
    site.dispute(site.rita, id)
    expect correct(site, id) == "RRRRR 100.00 disputed"
    expect site.manager.send(Server.disputes.waiting()) == 1
  })
}

test "an upheld charge is compared with the last one, and not with the first" {
  play(() => {
    site = Cast()
    id = charge_for_four(site)
    site.dispute(site.rita, id)
    site.uphold(id)
    expect correct(site, id, [103, 104]) == "RRRRR 60.00 upheld"
    expect correct(site, id, [102, 104]) == "RRRRR 60.00 charged"
    expect correct(site, id, [102, 104]) == "RRRRR 60.00 charged"
  })
}

test "a waiver covers points that are added, until the manager brings the charge back" {
  play(() => {
    site = Cast()
    id = charge_for_four(site)
    site.waive(id)
    site.issue_rev_b()
    expect correct(site, id, revision: 2) == "DDDDD free"
    expect correct(site, id) == "RRRRR 100.00 waived"
    site.uphold(id)
    expect correct(site, id) == "RRRRR 100.00 upheld"
  })
}

test "a waiver that's undone after one correction doesn't come back with the next" {
  play(() => {
    site = fresh_job(last_point: 9_999)
    site.preset(100, 104)
    id = site.stake(site.abe, 100, 104)
    site.waive(id)
    expect correct(site, id, [104]) == "RRRRR 80.00 waived"
    expect total_for(site, "Apex Curb").owed == 0
    site.uphold(id)
    expect total_for(site, "Apex Curb").owed == 80
    expect correct(site, id) == "RRRRR 100.00 charged"
    expect total_for(site, "Apex Curb").owed == 100
    site.dispute(site.abe, id)
  })
}

test "a correction doesn't bring back repeats that a revision freed before the first recording" {
  play(() => {
    site = Cast()
    site.preset(100, 104)
    id = site.accept(site.rita, 100, 104)
    site.issue_rev_b()
    site.chief.send(Server.crew.record(id, [], notes(1)))
    expect correct(site, id) == "DDDDD free"
  })
}

test "a chief who only mends a note after a revision leaves the charge as it was" with test_tabs {
  play(() => {
    site = Cast()
    site.preset(100, 104)
    id = site.stake(site.rita, 100, 104)
    site.issue_rev_b()
    site.strike_last()
    tab = site.chief.open_tab("/requests/{id}/record")
    expect tab.texts(css("form .alert")) == [
      "This was first recorded while Rev A was the latest revision. If you choose another, nobody is charged for the stakes whose drawings differ in it.",
    ]
    tab.type("Note", "By the culvert")
    tab.click("Record")
    expect tab.is_visible("The crew set 5 of 5 from Rev A on Mar 1, 2027.")
    expect tab.is_visible("Ridge Grading pays $100.00")
  })
}

test "a correction is suggested the day of the entry that was struck last" with test_tabs {
  play(() => {
    site = Cast()
    site.preset(100, 104)
    (id, other) = (site.stake(site.rita, 100, 104), site.accept(site.abe, 200, 204))
    wait(96h)
    site.strike_last()
    site.chief.send(Server.crew.record(id, [], notes(1, march(3))))
    site.strike_last()
    site.preset(150, 150)
    site.strike_last()
    expect site.chief.open_tab("/requests/{other}/record").value("Set on") == "2027-03-05"

    tab = site.chief.open_tab("/requests/{id}/record")
    tab.type("Note", "By the culvert")
    tab.click("Record")
    expect tab.is_visible("The crew set 5 of 5 from Rev A on Mar 3, 2027.")
  })
}

test "a second correction starts from the last entry, even if its day is the earlier one"
    with test_tabs {
  play(() => {
    site = fresh_job(last_point: 9_999)
    site.preset(100, 104)
    id = site.accept(site.abe, 100, 104)
    wait(96h)
    site.chief.send(Server.crew.record(id, [100], notes(1, march(4))))
    site.strike_last()
    site.chief.send(Server.crew.record(id, [103, 104], notes(1, march(2))))
    site.strike_last()

    tab = site.chief.open_tab("/requests/{id}/record")
    expect tab.value("Set on") == "2027-03-02" and marked_not_set(tab) == ["103", "104"]
    tab.click("Record")
    expect tab.is_visible("Apex Curb pays $60.00")
  })
}

test "mending a note keeps the struck entry's revision and skipped points" with test_tabs {
  play(() => {
    site = fresh_job()
    site.issue_rev_b(coverage: :parts([part(site.slope, 505, 509)]))
    site.preset(500, 509, revision: 2)
    id = site.accept(site.abe, 500, 509)
    site.chief.send(Server.crew.record(id, [500], notes(1)))
    expect total_for(site, "Apex Curb").owed == 80
    wait(96h)
    site.strike_last()

    tab = site.chief.open_tab("/requests/{id}/record")
    expect tab.value("Set on") == "2027-03-01" and marked_not_set(tab) == ["500"]
    tab.type("Note", "By the culvert")
    tab.click("Record")
    expect tab.is_visible("The crew set 9 of 10 from Rev A on Mar 1, 2027.")
    bill = seen_bill(site.manager, id).value
    expect bill.amount == 80 and bill.points == [501, 502, 503, 504]
  })
}

test "the points that a correction starts without can be tapped or dragged back" with test_tabs {
  play(() => {
    site = Cast()
    site.preset(100, 109)
    id = site.accept(site.rita, 100, 109)
    site.chief.send(Server.crew.record(id, [102], notes()))
    _ = correct(site, id, [100, 103, 105, 107, 108, 109])
    site.strike_last()

    tab = site.chief.open_tab("/requests/{id}/record")
    expect marked_not_set(tab) == ["100", "103", "105", "107", "108", "109"]
    tab.click("Point 103")
    tab.type("Last point reached", "109")
    tab.reload()
    expect marked_not_set(tab) == ["100", "105"]
    tab.click("Point 100")
    tab.click("Record")
    expect seen_bill(site.manager, id).value.points == [100, 101, 102, 103, 104, 106, 107, 108, 109]
  })
}

test "a manager whose screen is behind doesn't uphold points that a correction has swapped in" {
  play(() => {
    site = Cast()
    id = charge_for_four(site)
    site.dispute(site.rita, id)
    seen = seen_bill(site.manager, id)
    expect correct(site, id, [100]) == "RRRRR 80.00 disputed"
    expect site.manager.send(Server.disputes.uphold(seen, "It was")) fails e
      and e.code == "changed_elsewhere"
  })
}

test "a waiver that crosses a correction is either refused or kept" {
  play(() => {
    site = Cast()
    id = charge_for_four(site)
    waiver = Server.disputes.waive(seen_bill(site.manager, id), "Storm")
    replies = simulate(only: [], () => tasks.map_index(2, i => {
      if i == 0 { return site.manager.post_call(waiver) }
      site.chief.send(Server.strikes.strike(2, "A slip"))
      site.chief.post_call(Server.crew.record(id, [104], notes()))
    }))

    expect replies[1].status() == 200
    expect total_for(site, "Ridge Grading").owed == if replies[0].status() == 200 { 0 } else { 80 }
  })
}

// ## Corrections that other requests rest on

// Has the chief record a reopened request as the Record screen suggests, with a new note.
fn record_as_suggested(site: Cast, id: Str) {
  tab = site.chief.open_tab("/requests/{id}/record")
  expect tab.count(css(".replaced")) == 0
  tab.type("Note", "By the culvert")
  tab.click("Record")
  expect tab.is_visible("Cleo recorded the stakes") and tab.address() == "/requests/{id}"
}

// On March 1, Ridge has 100 to 109 set for the first time, and five hours later Apex asks for them.
fn ridge_then_apex(site: Cast) -> (Text, Text) {
  ridge = site.stake(site.rita, 100, 109)
  wait(5h)
  (ridge, site.accept(site.abe, 100, 109))
}

test "mending a note on one firm's entry keeps another firm's charge" with test_tabs {
  play(() => {
    site = Cast()
    (ridge, apex) = ridge_then_apex(site)
    site.chief.send(Server.crew.record(apex, [], notes()))
    expect site.chief.send(Server.strikes.strike(1, "A slip")) fails e and e.message == rests(2)
    wait(96h)
    for number in [2, 1] { site.chief.send(Server.strikes.strike(number, "A slip")) }
    for id in [ridge, apex] { record_as_suggested(site, id) }

    expect total_for(site, "Ridge Grading").owed == 0 and total_for(site, "Apex Curb").owed == 200
    expect site.result_of(apex) == "RRRRRRRRRR 200.00"
    expect site.abe.send(Server.board.detail(apex)).outcome?.set_on == march(1)
    expect site.chief.send(Server.strikes.strike(3, "A slip")) fails e and e.message == rests(4)
  })
}

test "a correction is earlier than another firm's open request just for the day that it first had"
    with test_tabs {
  play(() => {
    site = Cast()
    (ridge, apex) = ridge_then_apex(site)
    wait(96h)
    site.strike_last()
    record_as_suggested(site, ridge)
    expect site.result_of(apex) == "RRRRRRRRRR 200.00"
    for someone in [site.abe, site.chief] {
      expect someone.open_tab("/requests/{apex}").count(css(".alert")) == 0
    }

    _ = correct(site, ridge, [100, 101])
    expect site.result_of(apex) == "NNRRRRRRRR 160.00"
    site.strike_last()
    site.chief.send(Server.crew.record(ridge, [], notes(1, march(2))))
    expect site.result_of(apex) == "NNNNNNNNNN 0.00"
    _ = correct(site, ridge)
    expect site.result_of(apex) == "RRRRRRRRRR 200.00"
  })
}

test "a corrected replacement still has to be confirmed by a request that was sent before it"
    with test_tabs {
  play(() => {
    site = Cast()
    site.preset(200, 204)
    (ridge, apex) = (site.accept(site.rita, 200, 204), site.accept(site.abe, 200, 204))
    site.chief.send(Server.crew.record(ridge, [], notes()))
    site.strike_last()
    record_as_suggested(site, ridge)
    expect site.result_of(ridge) == "RRRRR 100.00"

    tab = site.chief.open_tab("/requests/{apex}/record")
    tab.click("Record")
    expect tab.has_text(css("form"), "Not recorded, since the crew has already replaced 200–204.")
    tab.click("We set 200–204 a separate time")
    tab.click("Record")
    expect tab.is_visible("Apex Curb pays $100.00")
  })
}

test "a corrected entry keeps its place as the first basis, which a repeat's reason names" {
  play(() => {
    site = Cast()
    (ridge, apex) = (site.accept(site.rita, 100, 104), site.accept(site.abe, 100, 104))
    site.chief.send(Server.crew.record(ridge, [], notes()))
    wait(24h)
    site.chief.send(Server.crew.record(apex, [], notes(1, march(2))))
    site.chief.send(Server.strikes.strike(1, "A slip"))
    site.chief.send(Server.crew.record(ridge, [], notes()))
    reasons = site.abe.send(Server.board.detail(site.ask(site.abe, 100, 104).id)).reasons
    expect reasons.map(it => it.first_set?.on) == [some(march(1))]
  })
}

test "a charge can rest on a correction that was written after it" {
  play(() => {
    site = Cast()
    ridge = site.stake(site.rita, 100, 104)
    site.preset(100, 104)
    _ = site.stake(site.abe, 100, 104)
    site.chief.send(Server.strikes.strike(1, "A slip"))
    site.chief.send(Server.crew.record(ridge, [], notes()))

    // Either can go, but not both.
    (first, second) = each((2, 4), (4, 2))
    site.chief.send(Server.strikes.strike(first, "Wrong"))
    expect site.chief.send(Server.strikes.strike(second, "Wrong")) fails e and e.message == rests(3)
  })
}
