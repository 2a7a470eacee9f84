import calls { Edit, Seen }
import test_tabs { css }
import server/scenarios { anonymous, kill, start, wait }
import server/two_worlds
import ./board
import ./crew
import ./disputes
import ./helpers/accounts { firm_named, invited, signed_in }
import ./helpers/cast { Cast, fresh_job, seen_bill }
import ./helpers/screens { cells }
import ./helpers/values { all_repeats, march, notes }
import ./main { play }
import ./people { Position }
import ./requests
import ./strikes
import ./trouble

with scenarios

test "the manager sees the repeats totaled by subcontractor, even after a restart" with test_tabs {
  play(() => {
    site = Cast()
    _ = (site.run_up_charges(), firm_named(site.manager, "Delta Pipe"))
    kill()
    start([])
    tab = site.manager.open_tab("/charges")
    expect tab.texts(css(".stats dd")) == ["$200.00", "10", "$0.00", "$0.00"]
    expect cells(tab, "totals")
      == [
        "Apex Curb | 60% | 6 | $0.00 | $0.00 | $120.00",
        "Ridge Grading | 40% | 4 | $0.00 | $0.00 | $80.00",
        "Delta Pipe | 0% | 0 | $0.00 | $0.00 | $0.00",
      ].join(" | ")
  })
}

test "the totals go by what's owed and then by name, and agree with the trouble spots" {
  play(() => {
    site = fresh_job(last_point: 9_999)
    site.preset(100, 104)
    _ = site.stake(site.rita, 100, 104)
    apex = site.stake(site.abe, 100, 104)
    expect totals_in_words(site) == [
      "Apex Curb: 5 repeats, 100.00 owed, 0.00 waived",
      "Ridge Grading: 5 repeats, 100.00 owed, 0.00 waived",
    ]

    site.waive(apex)
    expect totals_in_words(site) == [
      "Ridge Grading: 5 repeats, 100.00 owed, 0.00 waived",
      "Apex Curb: 5 repeats, 0.00 owed, 100.00 waived",
    ]
    [spot] = site.manager.send(Server.trouble.spots()).worst else panic("there isn't just one")
    expect spot.run.label() == "100–104" and spot.times == 2 and spot.owed == 100
  })
}

fn totals_in_words(site: Cast) -> List<Text> {
  site.manager.send(Server.charges.statement(none)).totals.map(it => {
    Text("{it.firm}: {it.repeats} repeats, {it.owed} owed, {it.waived} waived")
  })
}

test "a foreman sees only their own firm's charges" with test_tabs {
  play(() => {
    site = Cast()
    _ = site.run_up_charges()
    tab = site.abe.open_tab("/charges")
    expect tab.texts(css(".stats dd")) == ["$120.00", "6", "$0.00", "$0.00"]
    expect cells(tab, "lines") == "Slope 100–105 #1 | Mar 1, 2027 | Charged | 6 | $120.00"
    expect not site.abe.post_call(Server.charges.statement(none)).contains("Ridge")
  })
}

test "a foreman who moves to another firm leaves the old one's charges behind" {
  play(() => {
    site = Cast()
    (ray, ray_id) = invited("Ray", firm: "Ridge Grading")
    site.preset(100, 109)
    id = site.stake(ray, 100, 101)
    ridge = Position { role: :foreman, firm_id: firm_named(site.manager, "Ridge Grading") }
    apex = Position { role: :foreman, firm_id: firm_named(site.manager, "Apex Curb") }
    _ = site.manager.send(Server.people.set_position(ray_id, Edit.of(ridge, apex)))
    expect ray.send(Server.board.detail(id)) fails e and e.kind is :not_found
    expect ray.send(Server.charges.statement(none)).lines.is_empty()
    expect site.rita.send(Server.charges.statement(none)).totals.map(it => it.owed) == [40]
  })
}

test "a charge belongs to the month in which its stakes were set" with test_tabs {
  play(() => {
    site = Cast()
    site.preset(100, 109)
    (in_march, in_april) = (site.accept(site.rita, 100, 102), site.accept(site.rita, 105, 105))
    wait(24h * 32)

    chief = signed_in("Cleo")
    chief.send(Server.crew.record(in_march, [], notes(1, march(31))))
    chief.send(Server.crew.record(in_april, [], notes(1, time.date(Clock.now()))))
    tab = signed_in("admin").open_tab("/charges")
    expect tab.texts(css(".stats dd"))[0] == "$80.00"
    tab.type("Month", "March 2027")
    expect tab.texts(css(".stats dd"))[0] == "$60.00"
    tab.type("Month", "April 2027")
    expect tab.texts(css(".stats dd"))[0] == "$20.00"
  })
}

test "a month is still named if it has no charges, or its last one goes" with test_tabs {
  play(() => {
    site = Cast()
    site.preset(100, 109)
    _ = site.stake(site.rita, 100, 102)
    tab = [site.manager, site.abe][each(0, 1)].open_tab("/charges?month=2027-03")
    site.chief.send(Server.strikes.strike(2, "Wrong"))
    wait(15s)
    expect tab.texts(css(".stats dd"))[0] == "$0.00"
    expect tab.value("Month") == "2027-03"
  })
}

test "the charges download as a spreadsheet" with test_tabs {
  play(() => {
    site = Cast()
    site.waive(site.run_up_charges())
    tab = site.manager.open_tab("/charges?month=2027-03")
    tab.click("Download")
    file = copy tab.downloads()[0]
    expect file.name == "restaking-2027-03.csv"
    expect file.text().replace("\"", "").lines()[1..] == [
      "Apex Curb,1,Slope,100,105,2027-03-01,6,120.00,Charged,120.00",
      "Ridge Grading,1,Slope,107,112,2027-03-01,3,60.00,Waived,0.00",
      "Ridge Grading,2,Slope,112,113,2027-03-01,1,20.00,Charged,20.00",
    ]
  })
}

test "nothing that a foreman can call tells them what another firm was charged" {
  set_time_limit(10m)
  two_worlds.run(play, worlds => {
    site = Cast()
    site.preset(100, 109)
    id = site.accept(site.rita, 100, 105)
    _ = worlds.secretly_either(
      owner: site.rita,
      outsiders: [site.abe, anonymous()],
      () => site.chief.post_call(Server.crew.record(id, [], notes())),
      () => site.chief.post_call(Server.crew.record(id, [101, 102], notes())),
    )
    asked = site.ask(site.abe, 100, 109)
    _ = site.abe.send(
      Server.requests.change(
        asked.id,
        all_repeats(asked.order.run),
        Edit.of(asked.order, asked.order),
      )
    )
    site.abe.send(Server.requests.withdraw(Seen.of(asked)))
    own = seen_bill(site.abe, site.stake(site.abe, 100, 109))
    site.abe.send(Server.disputes.dispute(own, "No"))
  })
}
