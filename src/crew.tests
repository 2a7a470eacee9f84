import calls { Edit }
import tasks
import test_tabs { css }
import server/scenarios { becomes_true, wait }
import ./board
import ./helpers/accounts { invited }
import ./helpers/cast { Cast }
import ./helpers/values { all_repeats, march, notes, run }
import ./main { play }
import ./strikes

with scenarios

const locked = "The crew has accepted this request, so it can't be changed."

test "once the crew accepts a request, its foreman can't change or withdraw it" with test_tabs {
  play(() => {
    site = Cast()
    asked = site.ask(site.rita, 100, 110)
    address = "/requests/{asked.id}"
    (watching, editing) = (site.rita.open_tab(address), site.rita.open_tab("{address}/change"))
    expect watching.is_visible("Change") and not watching.is_visible("Accept")
    editing.type("To point", "120")

    site.chief.open_tab(address).click("Accept")
    expect becomes_true(15s, () => watching.is_visible("Cleo accepted the request"))
    expect not watching.is_visible("Change") and not watching.is_visible("Withdraw")
    editing.click("Save")
    expect editing.is_visible(locked)
    expect site.rita.send(Server.requests.withdraw(Seen.of(asked))) fails e and e.message == locked
  })
}

test "if a change and an acceptance cross, just one of them goes through" {
  play(() => {
    site = Cast()
    asked = site.ask(site.rita, 100, 110)
    longer = Server.requests.change(asked.id, none, Edit.of(asked.order, site.order(100, 200)))
    replies = simulate(only: [], () => tasks.map_index(2, i => {
      if i == 0 {
        site.rita.post_call(longer)
      } else {
        site.chief.post_call(Server.crew.accept(Seen.of(asked)))
      }
    }))

    expect replies.count(reply => reply.status() == 200) == 1
    saved = site.chief.send(Server.board.detail(asked.id)).summary
    expect (saved.status is :accepted) == (saved.order == asked.order)
  })
}

test "the chief can't accept or decline a request that has changed since they saw it" {
  play(() => {
    site = Cast()
    asked = site.ask(site.rita, 100, 110)
    _ = site.rita.send(
      Server.requests.change(asked.id, none, Edit.of(asked.order, site.order(100, 200)))
    )
    expect site.chief.send(Server.crew.accept(Seen.of(asked))) fails e and e.message == changed
    expect site.chief.send(Server.crew.decline(Seen.of(asked), "No")) fails e
      and e.message == changed
  })
}

test "the chief declines a request, and its foreman reads why" with test_tabs {
  play(() => {
    site = Cast()
    asked = site.ask(site.rita, 100, 110)
    if each(true, false) { site.chief.send(Server.crew.accept(Seen.of(asked))) }
    tab = site.chief.open_tab("/requests/{asked.id}")
    tab.click("Decline")
    tab.type("Why", "It isn't cleared yet.")
    tab.click("Decline it")
    expect site.rita.open_tab("/requests/{asked.id}").texts(css(".timeline q"))
      == ["It isn't cleared yet."]
    expect site.chief.send(Server.crew.accept(Seen.of(asked))) fails e
      and e.message == "This request has already been declined."
  })
}

test "a declined request's history has each step, with its person and its time" with test_tabs {
  play(() => {
    site = Cast()
    Asked { id, order: sent } = site.ask(site.rita, 100, 110)
    wait(1h)
    order = site.rita.send(Server.requests.change(id, none, Edit.of(sent, site.order(100, 105))))
    wait(1h)
    site.chief.send(Server.crew.accept(Seen.of(Asked { id, order })))
    wait(1h)
    site.chief.send(Server.crew.decline(Seen.of(Asked { id, order }), "Paved over"))

    tab = site.rita.open_tab("/requests/{id}")
    expect tab.texts(css(".timeline p")) == [
      "Rita asked for the stakes",
      "Rita changed the request",
      "Cleo accepted the request",
      "Cleo declined the request",
    ]
    expect tab.texts(css(".timeline small"))
      == ["9:00 AM", "10:00 AM", "11:00 AM", "12:00 PM"].map(time => Text("Mar 1, 2027, {time}"))
    expect tab.count(css(".timeline q")) == 1
    expect tab.texts(css(".timeline li:last-child q")) == ["Paved over"]
  })
}

test "nobody but a crew chief accepts or declines" {
  play(() => {
    site = Cast()
    seen = Seen.of(site.ask(site.rita, 100, 110))
    for someone in [site.rita, site.manager] {
      expect someone.send(Server.crew.accept(seen)) fails e and e.kind is :forbidden
      expect someone.send(Server.crew.decline(seen, "No")) fails e and e.kind is :forbidden
    }
  })
}

// ## Recording

test "a firm pays for the repeats that were set, and a skipped point stays as it was" {
  play(() => {
    site = Cast()
    site.preset(100, 102)
    id = site.accept(site.rita, 100, 104)
    site.chief.send(Server.crew.record(id, [104, 101], notes()))
    expect site.result_of(id) == "RRRNN 40.00"
    expect site.result_of(site.ask(site.abe, 100, 104).id) == "RRRRN 80.00"
  })
}

test "of two firms that ask for the same new stakes, neither pays" {
  play(() => {
    site = Cast()
    second = site.accept(site.abe, 100, 102)
    first = site.stake(site.rita, 100, 102)
    site.chief.send(Server.crew.record(second, [], notes()))
    expect site.result_of(first) == "NNN 0.00" and site.result_of(second) == "NNN 0.00"
  })
}

test "a revision that comes before the stakes are recorded makes them free, and a later one doesn't" {
  play(() => {
    site = Cast()
    site.preset(100, 105)
    (done, pending) = (site.stake(site.rita, 100, 102), site.accept(site.rita, 103, 105))
    site.issue_rev_b()
    used = each(1, 2)
    site.chief.send(Server.crew.record(pending, [], notes(used)))
    expect site.result_of(done) == "RRR 60.00" and site.result_of(pending) == "DDD 0.00"
    expect site.result_of(site.ask(site.rita, 103, 105).id)
      == if used == 2 { "RRR 60.00" } else { "DDD 0.00" }
  })
}

test "nobody pays for stakes that the crew set from old drawings" {
  play(() => {
    site = Cast()
    site.issue_rev_b()
    site.preset(100, 102, revision: 2)
    id = site.accept(site.rita, 100, 102)
    site.chief.send(Server.crew.record(id, [], notes(1)))
    expect site.result_of(id) == "DDD 0.00"
  })
}

test "a request keeps the price that its foreman saw" {
  play(() => {
    site = Cast()
    site.preset(100, 102)
    id = site.accept(site.rita, 100, 102)
    site.reprice_slope(50)
    site.chief.send(Server.crew.record(id, [], notes()))
    expect site.result_of(id) == "RRR 60.00"
    expect site.result_of(site.stake(site.rita, 100, 100)) == "R 50.00"
  })
}

test "a record that can't be right is refused" {
  play(() => {
    site = Cast()
    wait(48h)
    (id, waiting) = (site.accept(site.rita, 100, 101), site.ask(site.abe, 100, 101).id)
    (chief, today) = (site.chief, notes(1, march(3)))
    expect chief.send(Server.crew.record(waiting, [], today)) fails e
      and e.message.starts_with("Accept this")
    expect chief.send(Server.crew.record(id, [102], today)) fails e
      and e.message.starts_with("Each skipped")
    expect chief.send(Server.crew.record(id, [100, 100], today)) fails e
      and e.message.starts_with("Each skipped")
    expect chief.send(Server.crew.record(id, [100, 101], today)) fails e
      and e.message.starts_with("No points")
    expect chief.send(Server.crew.record(id, [], notes(1, march(1)))) fails e
      and e.message.starts_with("That day is before")
    expect chief.send(Server.crew.record(id, [], notes(1, march(9)))) fails e
      and e.message.starts_with("That day hasn't")
    for someone in [site.rita, site.manager] {
      expect someone.send(Server.crew.record(id, [], today)) fails e and e.kind is :forbidden
    }
  })
}

test "stakes can't be dated before the change that asked for them" {
  play(() => {
    site = Cast()
    Asked { id, order: sent } = site.ask(site.rita, 200, 200)
    wait(96h)
    site.chief.send(Server.book.add(site.slope, run(100, 102), notes(1, march(5))))
    shown = all_repeats(run(100, 102), 20)
    order = site.rita.send(Server.requests.change(id, shown, Edit.of(sent, site.order(100, 102))))
    site.chief.send(Server.crew.accept(Seen.of(Asked { id, order })))
    expect site.chief.send(Server.crew.record(id, [], notes(1, march(3)))) fails e
      and e.message.starts_with("That day is before")
    site.chief.send(Server.crew.record(id, [], notes(1, march(5))))
  })
}

test "two chiefs record the same request at once, and it's charged once" {
  play(() => {
    site = Cast()
    site.preset(100, 100)
    (id, chiefs) =
      (site.accept(site.rita, 100, 102), [copy site.chief, invited("Cal", :crew_chief).0])
    replies = simulate(
      only: [],
      () => tasks.map_index(2, i => chiefs[i].post_call(Server.crew.record(id, [], notes()))),
    )
    expect replies.count(reply => reply.contains("has already been staked")) == 1
    expect site.result_of(id) == "RNN 20.00"
  })
}

test "the entry and the charge are saved together and once, even if the server or its disk fails" {
  set_time_limit(5m)
  play(() => {
    site = Cast()
    site.preset(100, 100)
    (id, chief) =
      (site.accept(site.rita, 100, 102), site.chief.with_header("idempotency-key", "k1"))
    _ = simulate(() => chief.post_call(Server.crew.record(id, [], notes())))
    chief.send(Server.crew.record(id, [], notes()))
    expect site.result_of(id) == "RNN 20.00" and site.chief.send(Server.book.list()).size == 2
  })
}

test "the chief marks what was set by tapping stakes and dragging the ends" with test_tabs {
  play(() => {
    site = Cast()
    site.preset(100, 102)
    tab = site.chief.open_tab("/requests/{site.accept(site.rita, 100, 105)}")
    tab.click("Record stakes")
    tab.click("Point 101")
    tab.type("Last point reached", "102")
    expect tab.is_visible("2 of 6 set")
    tab.click("Point 104")
    tab.click("Record")
    expect tab.texts(css(".stake")) == [
      "100 Repeat",
      "101 Repeat, not set",
      "102 Repeat",
      "103 New, not set",
      "104 New",
      "105 New, not set",
    ]
    expect tab.is_visible("The crew set 3 of 6 from Rev A on Mar 1, 2027.")
    expect tab.is_visible("Ridge Grading pays $40.00")
    expect site.chief.send(Server.book.list())[1].set_count == 3
  })
}

test "a revision that's issued while the chief is recording doesn't change their answer"
    with test_tabs {
  play(() => {
    site = Cast()
    tab = site.chief.open_tab("/requests/{site.accept(site.rita, 100, 100)}/record")
    site.issue_rev_b()
    expect becomes_true(15s, () => tab.has_text(css("form"), "The latest revision is Rev B."))
    tab.click("Record")
    expect tab.is_visible("The crew set 1 of 1 from Rev A on Mar 1, 2027.")
  })
}

test "a stake that's marked as not set is still so after a reload" with test_tabs {
  play(() => {
    site = Cast()
    site.preset(100, 102)
    tab = site.chief.open_tab("/requests/{site.accept(site.rita, 100, 102)}/record")
    tab.click("Point 101")
    tab.reload()
    tab.click("Record")
    expect tab.texts(css(".verdict")) == ["Ridge Grading pays $40.00"]
  })
}

test "all of a record that's half made is there when the chief comes back" with test_tabs {
  play(() => {
    site = Cast()
    site.issue_rev_b()
    address = "/requests/{site.accept(site.rita, 100, 105)}/record"
    wait(48h)
    var tab = site.chief.open_tab(address)
    tab.click("Point 101")
    tab.type("Last point reached", "103")
    tab.type("Revision used", "Rev A")
    tab.type("Set on", "2027-03-02")
    tab.type("Note", "A pond")
    match each("reloads", "looks at the book", "closes the tab") {
      "reloads" => tab.reload()
      "looks at the book" => {
        tab.click("Field book")
        tab.back()
      }
      else => {
        tab.close()
        tab = site.chief.open_tab(address)
      }
    }

    expect tab.value("Last point reached") == "103"
    tab.click("Record")
    expect tab.is_visible("The crew set 3 of 6 from Rev A on Mar 2, 2027.")
    expect tab.texts(css(".skipped"))
      == ["101 New, not set", "104 New, not set", "105 New, not set"]
    expect tab.texts(css(".timeline q")) == ["A pond"]
  })
}

test "a record that's canceled doesn't come back" with test_tabs {
  play(() => {
    site = Cast()
    tab = site.chief.open_tab("/requests/{site.accept(site.rita, 100, 105)}/record")
    tab.click("Point 101")
    tab.type("Last point reached", "103")
    tab.click("Cancel")
    tab.click("Record stakes")
    expect tab.is_visible("6 of 6 set")
  })
}

test "a record is saved once, whatever the network does, and leaves no draft" with test_tabs {
  play(() => {
    site = Cast()
    tab = site.chief.open_tab("/requests/{site.accept(site.rita, 100, 105)}/record")
    tab.click("Point 101")
    tab.type("Note", "By the culvert")
    tab.set_network(each(:lost_request(1), :lost_reply(1), :repeat(5s)))
    tab.click("Record")
    wait(45s)
    tab.set_network(:ok)
    expect site.chief.send(Server.book.list()).map(it => it.set_count) == [5]

    site.chief.send(Server.strikes.strike(1, "Wrong"))
    tab.reload()
    tab.click("Record stakes")

    // The skipped point comes from the struck entry. A draft would bring back the note too.
    expect tab.is_visible("5 of 6 set") and tab.value("Note") == ""
    expect not tab.screen().contains("By the culvert") and not tab.is_visible("Continue here")
  })
}
