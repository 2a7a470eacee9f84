import tasks
import test_tabs { BrowserTab, css }
import server/scenarios { anonymous, kill, start, wait }
import ./board
import ./crew
import ./helpers/accounts { invited }
import ./helpers/cast { Cast, fresh_job }
import ./helpers/screens { fill_in, press_late }
import ./helpers/values { all_repeats, march, notes, part, run }
import ./main { play }
import ./strikes

with scenarios

test "a request is sorted and priced, and each firm numbers its own" {
  play(() => {
    site = Cast()
    site.preset(100, 104)
    _ = site.rita.send(Server.requests.send(all_repeats(run(103, 104), 20), site.order(103, 110)))
    _ = site.abe.send(Server.requests.send(none, site.order(200, 201)))
    _ = site.rita.send(Server.requests.send(none, Order {
      ..site.order(103, 110),
      kind_id: site.curb,
    }))

    listed = site.chief.send(Server.board.list(true))
    expect listed.map(it => Text("{it.firm} {it.number} {it.kind} {it.cost}"))
      == ["Ridge Grading 1 Slope 40.00", "Apex Curb 1 Slope 0.00", "Ridge Grading 2 Curb 0.00"]
  })
}

test "a request is refused if it would cost more than the foreman was shown" {
  play(() => {
    site = Cast()
    site.preset(100, 104)
    expect site.rita.send(
      Server.requests.send(all_repeats(run(103, 104), 19.99), site.order(103, 110))
    ) fails e
      and e.message.starts_with("Each repeat now costs $20.00, which is more than you were shown.")
    asked = site.ask(site.rita, 105, 110)
    longer = Edit.of(asked.order, site.order(104, 110))
    expect site.rita.send(Server.requests.change(asked.id, none, longer)) fails e
      and e.message.starts_with("This now has a repeat at 104,")
    _ = site.rita.send(Server.requests.change(asked.id, all_repeats(run(104, 104), 20), longer))
    expect site.rita.send(Server.board.list(true))[0].cost == 20
  })
}

test "a request can have 500 points, and no more" {
  play(() => {
    site = fresh_job()
    expect site.ask(site.rita, 0, 500) fails e
      and e.message == "Ask for up to 500 points at a time."
    _ = site.ask(site.rita, 0, 499)
  })
}

test "a day that has passed is refused, but an overdue request can still be changed" {
  play(() => {
    site = Cast()
    asked = site.ask(site.rita, 100, 110)
    wait(96h)
    expect site.rita.send(Server.requests.send(none, site.order(120, 130))) fails e
      and e.message == "That day has passed. Choose today or a later one."
    earlier = Edit.of(asked.order, Order { ..asked.order, needed_by: march(2) })
    expect site.rita.send(Server.requests.change(asked.id, none, earlier)) fails e
      and e.message.starts_with("That day has passed.")
    _ = site.rita.send(
      Server.requests.change(asked.id, none, Edit.of(asked.order, site.order(100, 105)))
    )
  })
}

test "of two foremen from one firm who ask for the same stake at once, one is told" {
  play(() => {
    site = Cast()
    foremen = [copy site.rita, invited("Ray", firm: "Ridge Grading").0]
    orders = [site.order(100, 110), site.order(110, 120)]
    replies = simulate(
      only: [],
      () => tasks.map_index(2, i => foremen[i].post_call(Server.requests.send(none, orders[i]))),
    )
    expect replies.count(reply => reply.contains("request #1 already asks for these at 110.")) == 1
    expect site.chief.send(Server.board.list(true)).size == 1
  })
}

test "a withdrawn request is closed, and its stakes can be asked for again" {
  play(() => {
    site = Cast()
    asked = site.ask(site.rita, 100, 110)
    site.rita.send(Server.requests.withdraw(Seen.of(asked)))
    expect site.rita.send(Server.requests.withdraw(Seen.of(asked))) fails e
      and e.message == "This request has been withdrawn."
    _ = site.ask(site.rita, 100, 110)
    expect site.rita.send(Server.board.list(false)).map(it => it.number) == [1]
    expect site.rita.send(Server.board.list(true)).map(it => it.number) == [2]
  })
}

test "only a firm's own foremen can ask for it, or touch its requests" {
  play(() => {
    site = Cast()
    asked = site.ask(site.rita, 100, 110)
    shorter = Edit.of(asked.order, site.order(100, 101))
    expect site.abe.send(Server.board.list(true)).is_empty()
    expect site.abe.send(Server.requests.change(asked.id, none, shorter)) fails e
      and e.kind is :not_found
    expect site.abe.send(Server.requests.withdraw(Seen.of(asked))) fails e and e.kind is :not_found
    expect anonymous().send(Server.board.list(true)) fails e and e.kind is :signed_out
    for staff in [site.chief, site.manager] {
      expect staff.send(Server.requests.send(none, asked.order)) fails e and e.kind is :forbidden
      expect staff.send(Server.requests.change(asked.id, none, shorter)) fails e
        and e.kind is :forbidden
      expect staff.send(Server.requests.withdraw(Seen.of(asked))) fails e and e.kind is :forbidden
    }
  })
}

test "a request is saved once, even if it's sent again after the server is killed" {
  play(() => {
    site = Cast()
    same_call = site.rita.with_header("idempotency-key", "k1")
    first = site.ask(same_call, 100, 110)
    kill()
    start([])
    expect site.ask(same_call, 100, 110) == first
    expect site.rita.send(Server.board.list(true)).size == 1
  })
}

// ## Through the page

test "a foreman sees the strip and the cost before they send a request" with test_tabs {
  play(() => {
    site = Cast()
    site.preset(100, 104)
    tab = site.rita.open_tab("/")
    tab.click("Ask for stakes")
    fill_in(tab, 103, 400)
    expect tab.is_visible("This road's points are 100–300.")
    fill_in(tab, 103, 105)
    expect tab.texts(css(".stake")) == ["103 Repeat", "104 Repeat", "105 New"]
    expect tab.is_visible("Your firm pays up to $40.00")
    tab.type("Note for the crew", "A scraper took two out")
    tab.click("Send request")
    expect tab.is_visible("Ridge Grading #1, needed by Mar 2, 2027")
    expect tab.is_visible("A scraper took two out")
  })
}

test "on the form, each design change names its own stake's current revision" with test_tabs {
  play(() => {
    site = Cast()
    site.preset(100, 106)
    site.issue_rev_b(coverage: :parts([part(site.slope, 101, 103)]))
    rev_c = [part(site.slope, 103, 104), part(site.curb, 100, 106)]
    site.manager.send(Server.job.issue_revision(Seen.of(2), "Rev C", "", :parts(rev_c)))
    tab = site.rita.open_tab("/requests/new")
    fill_in(tab, 101, 105)
    expect tab.texts(css(".reasons strong")) == ["101–102", "103–104", "105"]
    expect tab.texts(css(".why")) == [
      "Design change in Rev B. First set from Rev A on Mar 1, 2027.",
      "Design change in Rev C. First set from Rev A on Mar 1, 2027.",
      "Replacement. Already set from Rev A on Mar 1, 2027.",
    ]
  })
}

test "the cost and Send are in view however long the strip is" with test_tabs {
  set_time_limit(2m)
  play(() => {
    site = Cast()
    site.set_road(100, 599)
    site.preset(100, 104)
    own: Text = "{site.ask(site.rita, 100, 100).id}/change"
    for (address, first) in [(own, 100), (Text("new"), 101)] {
      tab = site.rita.open_tab("/requests/{address}")
      for last in [first + 60, 599] {
        fill_in(tab, first, last)
        for (width, height) in [(1280, 720), (768, 1024), (360, 640)] {
          tab.resize(width, height)
          nav = tab.bounding_box(css("nav"))
          for target in [".verdict", "form .primary"] {
            box = tab.bounding_box(css(target))
            expect 0.0 <= box.y and box.y + box.height <= F64(height) and not box.overlaps(nav)
            expect 0.0 <= box.x and box.x + box.width <= F64(width)
          }
        }
      }
    }
  })
}

test "a foreman changes a request, withdraws it, and asks again" with test_tabs {
  play(() => {
    site = Cast()
    tab = site.rita.open_tab("/requests/{site.ask(site.rita, 100, 110).id}")
    tab.click("Change")
    fill_in(tab, 109, 111)
    expect tab.texts(css(".stake")) == ["109 New", "110 New", "111 New"]
    tab.click("Save")
    expect tab.is_visible("Slope 109–111") and tab.is_visible("Rita changed the request")
    tab.click("Withdraw")
    tab.click("Withdraw it")
    tab.click("Ask again")
    tab.click("Send request")
    expect site.rita.send(Server.board.list(true)).map(it => it.order.run.label()) == ["109–111"]
  })
}

test "asking again has the whole run, where only the skipped point is still new" with test_tabs {
  play(() => {
    site = fresh_job(last_point: 9_999)
    id = site.accept(site.rita, 100, 104)
    site.chief.send(Server.crew.record(id, [104], notes()))
    tab = site.rita.open_tab("/requests/{id}")
    tab.click("Ask again")
    wait(1s)
    expect (tab.value("From point"), tab.value("To point")) == ("100", "104")
    expect tab.texts(css(".tally li")) == ["1 new", "0 redesigned", "4 repeat"]
    expect tab.is_visible("Your firm pays up to $80.00")
  })
}

test "a request is sent once, whatever the network does" with test_tabs {
  play(() => {
    site = Cast()
    tab = site.rita.open_tab("/requests/new")
    fill_in(tab, 100, 105)
    tab.set_network(each(:lost_request(1), :lost_reply(1), :repeat(5s)))
    tab.click("Send request")
    wait(45s)
    expect site.rita.send(Server.board.list(true)).size == 1
    expect tab.is_visible("Rita asked for the stakes")
  })
}

test "stakes that are set while a request is on its way aren't charged unseen" with test_tabs {
  play(() => {
    site = Cast()
    tab = site.rita.open_tab("/requests/new")
    fill_in(tab, 100, 105)
    tab.set_network(:late_request(2s))
    tab.click("Send request")
    site.preset(100, 100)
    wait(15s)
    expect tab.has_text(css("form"), "This now has a repeat at 100,")
    expect site.rita.send(Server.board.list(true)).is_empty()
  })
}

test "a refusal is in view on a phone, however long the strip is" with test_tabs {
  set_time_limit(2m)
  play(() => {
    site = Cast()
    tab = site.rita.open_tab("/requests/new")
    tab.resize(360, 640)
    fill_in(tab, 100, 300)
    press_late(tab, "Send request", () => site.preset(200, 200))
    refusal = tab.bounding_box(css(".form-error"))
    expect tab.bounding_box(css(".shell > header")).height <= refusal.y
    expect refusal.y + refusal.height <= tab.bounding_box(css(".send-bar")).y
  })
}

// Rita's form for 300 and 301, which shows a repeat and a new point.
fn open_form(site: Cast, button: Str) -> BrowserTab {
  site.set_road(100, 500)
  site.preset(300, 300)
  own: Text = if button == "Save" { "{site.ask(site.rita, 100, 100).id}/change" } else { "new" }
  tab = site.rita.open_tab("/requests/{own}")
  fill_in(tab, 300, 301)
  tab.type("Note for the crew", "By the gate")
  expect tab.texts(css(".stake")) == ["300 Repeat", "301 New"]
  expect tab.is_visible("Your firm pays up to $20.00")
  tab
}

test "a point that the form showed as free isn't saved as a repeat" with test_tabs {
  play(() => {
    (site, button) = (Cast(), each("Send request", "Save"))
    tab = open_form(site, button)
    saved = site.rita.send(Server.board.list(true))
    press_late(tab, button, () => {
      site.chief.send(Server.strikes.strike(1, "It was 301"))
      site.preset(301, 301)
    })

    expect site.rita.send(Server.board.list(true)) == saved
    expect tab.has_text(css("form"), "This now has a repeat at 301, which you weren't shown.")
    expect tab.texts(css(".stake")) == ["300 New", "301 Repeat"]
    expect tab.is_visible("Your firm pays up to $20.00")
    tab.click(button)
    expect tab.is_visible("Ridge Grading pays up to $20.00") and tab.is_visible("By the gate")
  })
}

test "a point that has become free is no reason to refuse a form" with test_tabs {
  play(() => {
    (site, button) = (Cast(), each("Send request", "Save"))
    tab = open_form(site, button)
    press_late(tab, button, () => site.chief.send(Server.strikes.strike(1, "Never set")))
    expect tab.is_visible("Slope 300–301") and tab.texts(css(".verdict")) == ["No charge"]
  })
}

test "a higher price is refused even if the total falls, but not if no repeat is left" {
  play(() => {
    site = Cast()
    site.preset(100, 100)
    site.reprice_slope(25)
    shown = all_repeats(run(100, 110), 20)
    expect site.rita.send(Server.requests.send(shown, site.order(100, 110))) fails e
      and e.message.starts_with("Each repeat now costs $25.00,")
    site.chief.send(Server.strikes.strike(1, "Never set"))
    _ = site.rita.send(Server.requests.send(shown, site.order(100, 110)))
  })
}

test "saving a request just as it is gives it the cost that the form showed" with test_tabs {
  play(() => {
    site = Cast()
    site.preset(100, 102)
    id = site.ask(site.rita, 100, 102).id
    site.reprice_slope(5)

    tab = site.rita.open_tab("/requests/{id}/change")
    expect tab.texts(css(".verdict")) == ["Your firm pays up to $15.00"]
    tab.click("Save")
    expect tab.texts(css(".verdict")) == ["Ridge Grading pays up to $15.00"]
  })
}
