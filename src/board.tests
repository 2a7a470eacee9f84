import calls { Seen }
import test_tabs { css }
import server/scenarios { wait }
import ./book
import ./helpers/cast { Cast }
import ./helpers/screens { column }
import ./helpers/values { march, notes, run }
import ./main { play }
import ./requests

with scenarios, test_tabs

test "the crew sees every firm's open requests, with the most urgent first" {
  play(() => {
    site = Cast()
    site.preset(100, 109)
    site.issue_rev_b()
    site.preset(107, 109, revision: 2)
    _ = site.ask(site.rita, 105, 114)
    _ = site.abe.send(Server.requests.send(none, Order {
      ..site.order(200, 200),
      needed_by: march(1),
    }))

    site.abe.send(Server.requests.withdraw(Seen.of(site.ask(site.abe, 100, 120))))
    wait(48h)

    tab = site.chief.open_tab("/")
    expect tab.texts(css(".stats dd")) == ["2", "6", "2", "3"]
    expect column(tab, 1) == ["Slope 200 #1", "Slope 105–114 #1"]
    expect column(tab, 2) == ["Apex Curb", "Ridge Grading"]
    expect tab.texts(css(".stretch"))
      == ["200: New", "105–106: Redesigned", "107–109: Repeat", "110–114: New"]
    expect column(tab, 4) == ["Mar 1, 2027, overdue", "Mar 3, 2027"]
    expect column(tab, 6) == ["$0.00", "$60.00"]

    tab.click("Closed")
    expect column(tab, 5) == ["Withdrawn"] and column(tab, 6) == ["$0.00"]
  })
}

test "a foreman sees only their own firm's requests" {
  play(() => {
    site = Cast()
    _ = site.ask(site.rita, 105, 114)
    expect column(site.rita.open_tab("/"), 1) == ["Slope 105–114 #1"]
    expect site.abe.open_tab("/").is_visible("There are no open requests.")
  })
}

test "an open request's repeats become design changes when a revision is issued" {
  play(() => {
    site = Cast()
    site.preset(100, 109)
    _ = site.ask(site.rita, 105, 114)
    site.issue_rev_b()
    tab = site.rita.open_tab("/")
    expect tab.texts(css(".stretch")) == ["105–109: Redesigned", "110–114: New"]
    expect column(tab, 5) == ["$0.00"]
  })
}

test "a request's screen draws each point, and says why it's in its class" {
  play(() => {
    site = Cast()
    site.preset(100, 103)
    site.issue_rev_b()
    wait(24h)
    site.preset(103, 103, revision: 2)
    site.chief.send(Server.book.add(site.slope, run(103, 105), notes(2, march(2))))
    _ = site.ask(site.rita, 101, 106)

    tab = site.rita.open_tab("/")
    tab.click("Slope 101–106")
    expect tab.texts(css(".stake"))
      == ["101 Redesigned", "102 Redesigned", "103 Repeat", "104 Repeat", "105 Repeat", "106 New"]
    expect tab.texts(css(".stake.is-new")) == ["106 New"]
      and tab.count(css(".stake.is-repeat")) == 3
    expect tab.texts(css(".tally li")) == ["1 new", "2 redesigned", "3 repeat"]
    expect tab.texts(css(".reasons strong")) == ["101–102", "103", "104–105", "106"]
    expect tab.texts(css(".why")) == [
      "Design change. First set from Rev A on Mar 1, 2027.",
      "Replacement. Already set from Rev B on Mar 1, 2027.",
      "Replacement. Already set from Rev B on Mar 2, 2027.",
      "First-time work.",
    ]
    expect tab.is_visible("Ridge Grading pays up to $60.00")
    expect tab.is_visible("3 repeats at $20.00, charged only once they're set.")
  })
}

test "a foreman withdraws a request, which another firm's can't open" {
  play(() => {
    site = Cast()
    address = "/requests/{site.ask(site.rita, 101, 106).id}"
    expect site.abe.open_tab(address).is_visible("There's no such request, or it's another firm's.")
    expect not site.manager.open_tab(address).is_visible("Withdraw")
    tab = site.rita.open_tab(address)
    tab.click("Withdraw")
    tab.click("Withdraw it")
    expect tab.texts(css(".timeline p"))
      == ["Rita asked for the stakes", "Rita withdrew the request"]
    expect tab.is_visible("Withdrawn") and not tab.is_visible("Withdraw")
  })
}

test "the crew is warned if some of a request's stakes have been set since it was sent" {
  play(() => {
    site = Cast()
    site.preset(100, 100)
    id = site.accept(site.rita, 100, 110)
    _ = site.stake(site.abe, 108, 120)
    expect site.chief.open_tab("/requests/{id}")
      .has_text(css(".alert"), "has set 3 of these stakes")
  })
}

test "the crew is warned before it replaces a stake that it has just replaced for another firm" {
  play(() => {
    site = Cast()
    site.preset(100, 110)
    id = site.accept(site.rita, 100, 110)
    _ = site.stake(site.abe, 108, 110)
    expect site.chief.open_tab("/requests/{id}").screen().contains("has set 3 of these stakes")

    // Those were Apex's repeats, so Ridge isn't told.
    expect site.rita.open_tab("/requests/{id}").count(css(".alert")) == 0
  })
}
