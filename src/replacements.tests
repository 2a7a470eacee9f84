import tasks
import test_tabs { css }
import server/scenarios { wait }
import ./board
import ./book
import ./crew
import ./helpers/accounts { invited }
import ./helpers/cast { Cast }
import ./helpers/screens { press_late }
import ./helpers/values { march, notes }
import ./main { play }
import ./strikes

with scenarios

// Points 200 to 204 are lost. Returns Ridge's request for those, and Apex's for 203 to 206.
fn both_ask(site: Cast) -> (Text, Text) {
  site.preset(200, 204)
  (site.accept(site.rita, 200, 204), site.accept(site.abe, 203, 206))
}

test "stakes that were just replaced for another firm aren't recorded again unawares"
    with test_tabs {
  play(() => {
    site = Cast()
    (ridge, apex) = both_ask(site)
    tab = site.chief.open_tab("/requests/{apex}/record")
    press_late(tab, "Record", () => site.chief.send(Server.crew.record(ridge, [], notes())))
    expect site.result_of(ridge) == "RRRRR 100.00"
    expect site.chief.send(Server.book.list()).size == 2
    expect tab.has_text(css("form"), "Not recorded, since the crew has already replaced 203–204.")
  })
}

fn refusal(named: Str) -> Text {
  "Not recorded, since the crew has already replaced {named}. Mark each as not set, or confirm that it was set a separate time."
}

test "the chief marks each replaced repeat as not set, or confirms it" with test_tabs {
  play(() => {
    site = Cast()
    (ridge, apex) = both_ask(site)
    tab = site.chief.open_tab("/requests/{apex}/record")
    expect tab.count(css(".replaced")) == 0
    site.chief.open_tab("/requests/{ridge}/record").click("Record")
    tab.click("Record")
    expect tab.is_visible(refusal("203–204"))
    expect tab.has_text(css(".replaced"), "the crew has already replaced 203–204.")

    (set, verdict) = match each("neither", "one", "both") {
      "neither" => {
        for point in [203, 204] { tab.click("Point {point}") }
        (2, "No charge")
      }
      "one" => {
        tab.click("Point 203")
        tab.click("Record")
        expect tab.is_visible(refusal("204"))
        tab.click("We set 204 a separate time")
        (3, "Apex Curb pays $20.00")
      }
      else => {
        tab.click("We set 203–204 a separate time")
        (4, "Apex Curb pays $40.00")
      }
    }

    tab.click("Record")
    expect tab.is_visible("The crew set {set} of 4 from Rev A on Mar 1, 2027.")
    expect tab.texts(css(".verdict")) == [verdict]
  })
}

test "a confirmation outlasts a reload, but not another replacement" with test_tabs {
  play(() => {
    site = Cast()
    (ridge, apex) = both_ask(site)
    site.chief.send(Server.crew.record(ridge, [], notes()))
    (tab, box) = (site.chief.open_tab("/requests/{apex}/record"), "We set 203–204 a separate time")
    tab.click(box)
    tab.reload()
    expect tab.is_checked(box)

    press_late(tab, "Record", () => _ = site.stake(site.rita, 204, 204))
    expect tab.is_visible(refusal("204")) and not tab.is_checked(box)
    tab.reload()
    expect not tab.is_checked(box)
    tab.click(box)
    tab.click("Record")
    expect tab.is_visible("Apex Curb pays $40.00")
  })
}

test "of two chiefs who record one lost stake for two firms at once, one is refused" {
  play(() => {
    site = Cast()
    (ridge, apex) = both_ask(site)
    trips = [(copy site.chief, ridge), (invited("Cal", :crew_chief).0, apex)]
    replies = simulate(only: [], () => tasks.map_index(2, i => {
      trips[i].0.post_call(Server.crew.record(trips[i].1, [], notes()))
    }))

    expect replies.count(reply => reply.status() == 200) == 1
    expect replies.count(reply => reply.contains(refusal("203–204"))) == 1
  })
}

test "a strike can leave a firm with two open requests for one stake, and it pays once" {
  play(() => {
    site = Cast()
    site.preset(100, 100)
    (first, second) = (site.stake(site.rita, 100, 100), site.accept(site.rita, 100, 100))
    site.chief.send(Server.strikes.strike(2, "We never got there"))

    // For the same day, it would count as the first trip, which came before the second request.
    wait(24h)
    site.chief.send(Server.crew.record(first, [], notes(1, march(2))))
    expect site.chief.send(Server.board.detail(second)).set_meanwhile == 1
    expect site.chief.send(Server.crew.record(second, [], notes(1, march(2)))) fails e
      and e.message == refusal("100")
  })
}

test "mending a replacement's note doesn't make it replace a stake that was asked for after it" {
  play(() => {
    site = Cast()
    site.preset(100, 100)
    (first, second) = (site.stake(site.rita, 100, 100), site.accept(site.rita, 100, 100))
    site.chief.send(Server.strikes.strike(2, "A slip in the note"))
    site.chief.send(Server.crew.record(first, [], notes()))
    expect site.chief.send(Server.board.detail(second)).set_meanwhile == 0
    site.chief.send(Server.crew.record(second, [], notes()))
    expect site.result_of(first) == "R 20.00" and site.result_of(second) == "R 20.00"
  })
}

test "a correction after a revision can't add a stake that was replaced for another firm" {
  play(() => {
    site = Cast()
    (ridge, apex) = both_ask(site)
    site.chief.send(Server.crew.record(ridge, [], notes()))
    site.chief.send(Server.crew.record(apex, [203, 204], notes()))
    site.issue_rev_b()
    site.chief.send(Server.strikes.strike(3, "A slip in the note"))
    expect site.chief.send(Server.crew.record(apex, [], notes())) fails e
      and e.message == refusal("203–204")
  })
}
