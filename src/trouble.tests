import test_tabs { BrowserTab, css }
import server/scenarios { TestClient, becomes_true, wait }
import ./board
import ./book
import ./charges
import ./crew
import ./disputes
import ./helpers/cast { Cast, fresh_job }
import ./helpers/values { march, notes, part, run }
import ./job { Kind }
import ./main { play }
import ./strikes

with scenarios

// These were staked before, and Ridge has them set twice.
fn lose_twice(site: Cast, kind_id: Str, points: Run) {
  site.chief.send(Server.book.add(kind_id, points, notes()))
  for _ in 0..2 {
    _ = site.stake(site.rita, points.first, points.last, kind_id: kind_id)
  }
}

fn rows(person: TestClient) -> List<Text> {
  person.send(Server.trouble.spots()).worst.map(it => {
    Text("{it.kind} {it.run.label()}, {it.times} times, March {it.last_on.day}, {it.owed}")
  })
}

fn rows_on(tab: BrowserTab) -> List<Text> {
  tab.texts(css("#trouble tbody td")).chunks(4).map(cells => cells.join(" | "))
}

test "a spot is a run of stakes that were replaced equally often, and at least twice"
    with test_tabs {
  play(() => {
    site = fresh_job()
    site.preset(100, 109)
    _ = site.stake(site.rita, 100, 109)
    expect rows(site.manager) == []
    for points in [run(103, 106), run(105, 106)] {
      wait(24h)
      _ = site.stake(site.rita, points.first, points.last)
    }

    for person in [site.manager, site.chief, site.rita] {
      expect rows(person)
        == ["Slope 105–106, 3 times, March 3, 120.00", "Slope 103–104, 2 times, March 2, 80.00"]
      tab = person.open_tab("/road")
      for first in ["0", "500"] {
        tab.type("First point shown", first)
        expect tab.is_visible("Showing {first}–999")
          and rows_on(tab) == [
            "Slope 105–106 | 3 times | Mar 3, 2027 | $120.00",
            "Slope 103–104 | 2 times | Mar 2, 2027 | $80.00",
          ]
      }
    }
  })
}

test "each charge counts at its own price, even if it's disputed or waived, until it's struck"
    with test_tabs {
  play(() => {
    site = fresh_job()
    site.preset(200, 204)
    _ = site.stake(site.rita, 200, 204)
    site.reprice_slope(30)
    id = site.stake(site.abe, 200, 204)
    expect rows(site.manager) == ["Slope 200–204, 2 times, March 1, 250.00"]
    site.dispute(site.abe, id)
    expect rows(site.manager) == ["Slope 200–204, 2 times, March 1, 250.00"]
    site.waive(id)
    expect rows(site.manager) == ["Slope 200–204, 2 times, March 1, 100.00"]

    tab = site.manager.open_tab("/road")
    expect rows_on(tab) == ["Slope 200–204 | 2 times | Mar 1, 2027 | $100.00"]
    site.chief.send(Server.strikes.strike(3, "Wrong"))
    expect becomes_true(15s, () => tab.is_visible("There are no trouble spots."))
    expect rows(site.manager) == []
  })
}

test "a charge at no price still counts, and can be disputed" {
  play(() => {
    site = fresh_job(last_point: 9_999)
    site.reprice_slope(0)
    lose_twice(site, site.slope, run(100, 104))
    statement = site.rita.send(Server.charges.statement(none))
    expect statement.lines.size == 2
    expect statement.totals.map(it => (it.repeats, it.owed.units)) == [(10, 0)]
    expect rows(site.rita) == ["Slope 100–104, 2 times, March 1, 0.00"]
    site.dispute(site.rita, statement.lines[0].id)
    expect site.manager.send(Server.disputes.waiting()) == 1
  })
}

test "only the stakes that were charged count, under any revision" {
  play(() => {
    site = fresh_job()
    _ = site.stake(site.rita, 300, 304)
    site.preset(300, 304)
    _ = site.stake(site.rita, 300, 304)
    expect rows(site.manager) == []

    site.issue_rev_b(coverage: :parts([part(site.slope, 300, 301)]))
    _ = site.stake(site.rita, 300, 304, skipped: [304], revision: 2)
    expect rows(site.manager) == ["Slope 302–303, 2 times, March 1, 80.00"]
    wait(72h)
    _ = site.stake(site.rita, 300, 301, revision: 2)
    expect rows(site.manager) == ["Slope 300–303, 2 times, March 4, 160.00"]
  })
}

test "ties go to the most owed and then the lowest point, and ten are listed" with test_tabs {
  play(() => {
    site = fresh_job()
    lose_twice(site, site.curb, run(390, 391))
    lose_twice(site, site.slope, run(410, 411))
    lose_twice(site, site.slope, run(400, 401))
    var expected: List<Text> = [
      "Slope 400–401, 2 times, March 1, 80.00",
      "Slope 410–411, 2 times, March 1, 80.00",
      "Curb 390–391, 2 times, March 1, 50.00",
    ]
    expect rows(site.manager) == expected

    for point in 420..=436 by 2 {
      lose_twice(site, site.slope, run(point, point))
      if point <= 432 { expected.push("Slope {point}, 2 times, March 1, 40.00") }
      expect rows(site.manager) == expected
      expect site.manager.send(Server.trouble.spots()).more == max(0, point - 432) / 2
      if point < 432 { continue }
      tab = site.manager.open_tab("/road")
      expect rows_on(tab).map(row => Text(row.cut_text(" | ").0))
        == expected.map(row => Text(row.cut(',').0))
      expect tab.texts(css("#trouble > p")).join("")
        == ["", "There is 1 more.", "There are 2 more."][(point - 432) / 2]
      tab.close()
    }
  })
}

test "a foreman's spots go by their own firm's charges alone, and their screen says so"
    with test_tabs {
  play(() => {
    site = fresh_job()
    lose_twice(site, site.slope, run(100, 104))
    wait(24h)
    _ = site.stake(site.abe, 103, 104)
    expect rows(site.manager)
      == ["Slope 103–104, 3 times, March 2, 120.00", "Slope 100–102, 2 times, March 1, 120.00"]
    expect rows(site.rita) == ["Slope 100–104, 2 times, March 1, 200.00"]
    expect site.abe.send(Server.trouble.spots()) == TroubleSpots { worst: [], more: 0 }
    expect site.abe.open_tab("/road").texts(css("#trouble p")) == [
      "Stakes that were replaced at least twice for Apex Curb, anywhere on the job. Other firms' charges aren't counted.",
      "There are no trouble spots.",
    ]
  })
}

test "the most often replaced comes before the most owed, and the map's order breaks a last tie" {
  play(() => {
    site = fresh_job()
    anchor = site.manager.send(Server.job.add_kind(Kind { name: "Anchor", price: 20 }))
    lose_twice(site, anchor, run(10, 12))
    lose_twice(site, site.slope, run(10, 12))
    lose_twice(site, anchor, run(5, 7))
    lose_twice(site, site.curb, run(13, 13))
    _ = site.stake(site.abe, 13, 13, kind_id: site.curb)
    expect rows(site.manager) == [
      "Curb 13, 3 times, March 1, 37.50",
      "Anchor 5–7, 2 times, March 1, 120.00",
      "Slope 10–12, 2 times, March 1, 120.00",
      "Anchor 10–12, 2 times, March 1, 120.00",
    ]
  })
}

test "a spot's day is the latest that was set, and not the last that was written down" {
  play(() => {
    site = fresh_job()
    site.preset(100, 101)
    late = site.accept(site.abe, 100, 101)
    wait(96h)
    _ = site.stake(site.rita, 100, 101)
    replaced = site.chief.send(Server.board.detail(late)).replaced
    site.chief.send(Server.crew.record(late, [], notes(1, march(2)), replaced))
    expect rows(site.manager) == ["Slope 100–101, 2 times, March 5, 80.00"]
  })
}

test "spots at the first and last points stay listed when the road is moved off them" {
  play(() => {
    site = fresh_job()
    lose_twice(site, site.slope, run(0, 1))
    site.set_road(99_000, 99_999)
    lose_twice(site, site.slope, run(99_998, 99_999))
    site.set_road(500, 600)
    expect rows(site.manager)
      == ["Slope 0–1, 2 times, March 1, 80.00", "Slope 99998–99999, 2 times, March 1, 80.00"]
  })
}
