import test_tabs { BrowserTab, css }
import server/scenarios
import ./book
import ./cast { Cast, notes }
import ./crew { result_of }
import ./main { play }

with scenarios

// Points 200 to 204 are lost. Returns Ridge's request for those, and Apex's for 203 to 206.
fn both_ask(site: Cast) -> (Text, Text) {
  site.preset(200, 204)
  (site.accept(site.rita, 200, 204), site.accept(site.abe, 203, 206))
}

// Presses Record, and has `meanwhile` happen before that reaches the server.
fn record_late(tab: BrowserTab, meanwhile: fn()) {
  tab.set_network(:late_request(2s))
  tab.click("Record")
  meanwhile()
  scenarios.wait(15s)
  tab.set_network(:ok)
}

test "stakes that were just replaced for another firm aren't recorded again unawares"
    with test_tabs {
  play(() => {
    site = Cast()
    (ridge, apex) = both_ask(site)
    tab = site.chief.open_tab("/requests/{apex}/record")
    record_late(tab, () => site.chief.send(Server.crew.record(ridge, [], notes())))
    expect result_of(site, ridge) == "RRRRR 100.00"
    expect site.chief.send(Server.book.list()).size == 2
    expect tab.has_text(css("form"), "Not recorded, since the crew has already replaced 203–204.")
  })
}
