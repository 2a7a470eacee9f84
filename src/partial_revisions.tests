// Whole stories about revisions that cover only some stakes.
import calls { Seen }
import tasks
import test_tabs { BrowserTab, css }
import server/scenarios { kill, start, wait }
import ./board { Summary }
import ./book
import ./charges
import ./crew
import ./helpers/cast { Cast, fresh_job, seen_bill }
import ./helpers/screens { figures, fill_in, fill_in_part, press_late, start_revision }
import ./helpers/values { every_kind, letters, march, notes, part, rests, run }
import ./job
import ./main { play }
import ./requests { Asked }
import ./road
import ./strikes

with scenarios, test_tabs

fn ritas_form(site: Cast, first: Int, last: Int, kind: Str = "Slope") -> BrowserTab {
  tab = site.rita.open_tab("/requests/new")
  fill_in(tab, first, last, kind: kind)
  tab
}

fn reasons_on(tab: BrowserTab) -> List<Text> {
  (runs, whys) = (tab.texts(css(".reasons strong")), tab.texts(css(".why")))
  List.filled_by(runs.size, i => Text("{runs[i]}: {whys[i]}"))
}

fn map_of(site: Cast) -> List<Text> { site.abe.open_tab("/road").texts(css(".lane hgroup p")) }

fn cover_slope(site: Cast, first: Int, last: Int) {
  site.issue_rev_b(coverage: :parts([part(site.slope, first, last)]))
}

test "a revision frees only the stakes that it covers" {
  play(() => {
    site = fresh_job()
    site.preset(100, 109)
    site.chief.send(Server.book.add(site.curb, run(100, 109), notes()))
    cover_slope(site, 105, 120)
    slope = ritas_form(site, 100, 112)
    expect reasons_on(slope) == [
      "100–104: Replacement. Already set from Rev A on Mar 1, 2027.",
      "105–109: Design change in Rev B. First set from Rev A on Mar 1, 2027.",
      "110–112: First-time work.",
    ]
    expect slope.is_visible("Your firm pays up to $100.00")

    curb = ritas_form(site, 100, 109, kind: "Curb")
    expect curb.is_visible("10 repeat") and curb.is_visible("Your firm pays up to $125.00")
    expect map_of(site) == ["5 current, 5 out of date", "10 current, 0 out of date"]
  })
}

test "a revision of the whole job frees them all, even of a kind or a point that's added later" {
  play(() => {
    site = fresh_job()
    site.preset(100, 109)
    site.chief.send(Server.book.add(site.curb, run(100, 109), notes()))
    site.issue_rev_b()
    for kind in ["Slope", "Curb"] {
      expect ritas_form(site, 100, 112, kind: kind).texts(css(".tally li"))
        == ["3 new", "10 redesigned", "0 repeat"]
    }

    site.manager.send(Server.job.issue_revision(Seen.of(2), "Rev C", "", :parts([
      every_kind(998, 999),
    ])))
    site.set_road(0, 1999)
    drain = site.manager.send(Server.job.add_kind(job.Kind { name: "Drain", price: 1 }))
    site.chief.send(Server.book.add(drain, run(997, 1000), notes(2)))
    site.chief.send(Server.book.add(drain, run(1001, 1001), notes(1)))
    :sorted(quote, _) = site.rita.send(Server.requests.preview(none, drain, run(997, 1001)))
      else panic("it's refused")
    expect letters(quote.strip) == "RDDRD"
  })
}

test "a revision frees just the repeats that its form said it would" {
  play(() => {
    site = fresh_job()
    site.preset(200, 209)
    id = site.accept(site.rita, 200, 209)
    expect site.result_of(id) == "RRRRRRRRRR 200.00"
    tab = start_revision(site, "Rev B")
    fill_in_part(tab, 1, 207, 300)
    expect figures(tab) == [
      "3 current stakes would go out of date.",
      "3 repeats on open requests, worth $60.00, would be freed.",
    ]
    tab.click("Issue it")
    kill()
    start([])
    expect site.result_of(id) == "RRRRRRRDDD 140.00"

    (used, lane) = each((2, "10 current, 0 out of date"), (1, "7 current, 3 out of date"))
    site.chief.send(Server.crew.record(id, [], notes(used)))
    expect site.rita.open_tab("/requests/{id}").is_visible("Ridge Grading pays $140.00")
    expect map_of(site)[0] == lane
    expect site.abe.send(Server.road.lanes())[0].stretches[1].run
      == run(200, if used == 2 { 209 } else { 206 })
  })
}

test "a crew that works from an older revision frees only the repeats whose drawings differ" {
  play(() => {
    site = fresh_job()
    cover_slope(site, 305, 309)
    site.preset(300, 309, revision: 2)
    id = site.accept(site.abe, 300, 309)
    expect site.result_of(id) == "RRRRRRRRRR 200.00"
    site.chief.send(Server.crew.record(id, [], notes(1)))
    expect site.result_of(id) == "RRRRRDDDDD 100.00"
  })
}

test "a repeat rests on its first entry, and names it, whichever revision a later one names" {
  play(() => {
    site = fresh_job()
    site.preset(400, 404)
    wait(48h)
    site.issue_rev_b(coverage: :parts([part(site.curb, 0, 999)]))
    reasons: List<Text> = ["400–404: Replacement. Already set from Rev A on Mar 1, 2027."]
    expect reasons_on(ritas_form(site, 400, 404)) == reasons

    id = site.accept(site.abe, 400, 404)
    site.chief.send(Server.crew.record(id, [], notes(2, march(3))))
    expect site.result_of(id) == "RRRRR 100.00"
    expect reasons_on(ritas_form(site, 400, 404)) == reasons
    expect site.chief.send(Server.strikes.strike(1, "Wrong")) fails e and e.message == rests(2)
  })
}

test "a replacement needs confirming if its drawings are the same, whichever revision it names" {
  play(() => {
    site = fresh_job()
    site.preset(500, 504)
    ridge = site.accept(site.rita, 500, 504)
    cover_slope(site, 504, 504)
    apex = site.accept(site.abe, 502, 504)
    site.chief.send(Server.crew.record(apex, [], notes(2)))
    expect site.result_of(apex) == "RRD 40.00"
    expect site.chief.send(Server.crew.record(ridge, [], notes(2))) fails e
      and e.message.starts_with("Not recorded, since the crew has already replaced 502–503.")

    // Ridge is only told of 504, which was set for the first time from its new drawings.
    expect site.rita.send(Server.board.detail(ridge)).set_meanwhile == 1
    site.chief.send(Server.crew.record(ridge, [502, 503], notes(2)))
    expect site.result_of(ridge) == "RRRRD 40.00"
    expect seen_bill(site.rita, ridge).value.points == [500, 501]
  })
}

test "a correction keeps the repeats whose drawings are those that they were quoted under" {
  play(() => {
    site = fresh_job()

    // As a scene starts, it's still February 28 somewhere.
    february = march(1).plus_days(-1) else panic("that's a date")
    site.chief.send(Server.book.add(site.slope, run(600, 604), notes(1, february)))
    id = site.accept(site.abe, 600, 604)
    site.chief.send(Server.crew.record(id, [], notes(1, february)))
    site.dispute(site.abe, id)
    site.uphold(id)

    wait(48h)
    cover_slope(site, 603, 604)
    expect site.result_of(id) == "RRRRR 100.00"
    site.chief.send(Server.strikes.strike(2, "A slip"))
    expect site.result_of(id) == "RRRRR 100.00"

    tab = site.chief.open_tab("/requests/{id}/record")
    expect (tab.value("Revision used"), tab.value("Set on")) == ("1", "2027-02-28")
    tab.type("Revision used", "Rev B")
    tab.click("Record")
    expect site.result_of(id) == "RRRDD 60.00" and tab.is_visible("Upheld")
    expect site.manager.send(Server.charges.statement(none)).months == [february.year_month()]

    site.chief.send(Server.strikes.strike(3, "Another slip"))
    site.chief.send(Server.crew.record(id, [], notes(1)))
    expect site.result_of(id) == "RRRRR 100.00"
    site.dispute(site.abe, id)
  })
}

test "a revision with parts that overlap doesn't stop a Send that it crosses" {
  play(() => {
    site = fresh_job()
    site.preset(800, 809)
    cover_slope(site, 800, 804)
    site.preset(800, 802, revision: 2)
    form = ritas_form(site, 800, 809)
    expect form.is_visible("8 repeat") and form.is_visible("Your firm pays up to $160.00")

    tab = start_revision(site, "Rev C")
    fill_in_part(tab, 1, 802, 805, kinds: ["Slope"])
    fill_in_part(tab, 2, 804, 806)
    expect figures(tab)[0] == "3 current stakes would go out of date."
    press_late(form, "Send request", () => tab.click("Issue it"))
    expect form.is_visible("Ridge Grading pays up to $100.00")
    Summary { id, order, .. } = site.rita.send(Server.board.list(true))[0]
    expect site.result_of(id) == "RRDDDDDRRR 100.00"

    // A withdrawn request shows its quote, so this says that Rev C really came first.
    site.rita.send(Server.requests.withdraw(Seen.of(Asked { id, order })))
    expect site.result_of(id) == "RRDDDDDRRR 0.00"
  })
}

test "a revision that crosses a recording frees the repeats that it covers, or none" {
  play(() => {
    site = Cast()
    site.preset(100, 104)
    id = site.accept(site.rita, 100, 104)
    issue = Server.job.issue_revision(Seen.of(1), "Rev B", "", :parts([every_kind(103, 110)]))
    replies = simulate(only: [], () => tasks.map_index(2, i => {
      if i == 0 {
        site.manager.post_call(issue)
      } else {
        site.chief.post_call(Server.crew.record(id, [], notes(1)))
      }
    }))

    expect replies.all(reply => reply.status() == 200)
    was_first = site.chief.send(Server.board.detail(id)).revision == 2
    expect site.result_of(id) == if was_first { "RRRDD 60.00" } else { "RRRRR 100.00" }
  })
}
