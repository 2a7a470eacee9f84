import calls { Seen }
import test_tabs { css }
import server/scenarios { wait }
import ./cast { Cast, column, march }
import ./main { play }
import ./requests

with scenarios, test_tabs

test "the crew sees every firm's open requests, with the most urgent first" {
  play(() => {
    site = Cast()
    site.preset(100, 109)
    site.issue_rev_b()
    site.preset(107, 109, revision: 2)
    _ = site.ask(site.rita, 105, 114)
    _ = site.abe.send(Server.requests.send(0, Order {
      ..site.order(200, 200),
      needed_by: march(1),
    }))

    site.abe.send(Server.requests.withdraw(Seen.of(site.ask(site.abe, 100, 120))))
    wait(48h)

    tab = site.chief.open_tab("/")
    expect tab.texts(css(".stats dd")) == ["2", "6", "2", "3"]
    expect column(tab, 1) == ["Slope 200 #1", "Slope 105–114 #1"]
    expect column(tab, 2) == ["Apex Curb", "Ridge Grading"]
    expect tab.texts(css(".stretch"))
      == ["200: New", "105–106: Redesigned", "107–109: Repeat", "110–114: New"]
    expect column(tab, 4) == ["Mar 1, 2027, overdue", "Mar 3, 2027"]
    expect column(tab, 6) == ["$0.00", "$60.00"]

    tab.click("Closed")
    expect column(tab, 5) == ["Withdrawn"] and column(tab, 6) == ["$0.00"]
  })
}

test "a foreman sees only their own firm's requests" {
  play(() => {
    site = Cast()
    _ = site.ask(site.rita, 105, 114)
    expect column(site.rita.open_tab("/"), 1) == ["Slope 105–114 #1"]
    expect site.abe.open_tab("/").is_visible("There are no open requests.")
  })
}

test "an open request's repeats become design changes when a revision is issued" {
  play(() => {
    site = Cast()
    site.preset(100, 109)
    _ = site.ask(site.rita, 105, 114)
    site.issue_rev_b()
    tab = site.rita.open_tab("/")
    expect tab.texts(css(".stretch")) == ["105–109: Redesigned", "110–114: New"]
    expect column(tab, 5) == ["$0.00"]
  })
}
