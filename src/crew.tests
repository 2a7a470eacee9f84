import calls { Edit }
import tasks
import test_tabs { css }
import server/scenarios { becomes_true }
import ./board
import ./cast { Cast }
import ./main { play }

with scenarios

const locked = "The crew has accepted this request, so it can't be changed."

test "once the crew accepts a request, its foreman can't change or withdraw it" with test_tabs {
  play(() => {
    site = Cast()
    asked = site.ask(site.rita, 100, 110)
    address = "/requests/{asked.id}"
    (watching, editing) = (site.rita.open_tab(address), site.rita.open_tab("{address}/change"))
    expect watching.is_visible("Change") and not watching.is_visible("Accept")
    editing.type("To point", "120")

    site.chief.open_tab(address).click("Accept")
    expect becomes_true(15s, () => watching.is_visible("Cleo accepted the request"))
    expect not watching.is_visible("Change") and not watching.is_visible("Withdraw")
    editing.click("Save")
    expect editing.is_visible(locked)
    expect site.rita.send(Server.requests.withdraw(Seen.of(asked))) fails e and e.message == locked
  })
}

test "if a change and an acceptance cross, just one of them goes through" {
  play(() => {
    site = Cast()
    asked = site.ask(site.rita, 100, 110)
    longer = Server.requests.change(asked.id, 0, Edit.of(asked.order, site.order(100, 200)))
    replies = simulate(only: [], () => tasks.map_index(2, i => {
      if i == 0 {
        site.rita.post_call(longer)
      } else {
        site.chief.post_call(Server.crew.accept(Seen.of(asked)))
      }
    }))

    expect replies.count(reply => reply.status() == 200) == 1
    saved = site.chief.send(Server.board.detail(asked.id)).summary
    expect (saved.status is :accepted) == (saved.order == asked.order)
  })
}

test "the chief can't accept or decline a request that has changed since they saw it" {
  play(() => {
    site = Cast()
    asked = site.ask(site.rita, 100, 110)
    _ = site.rita.send(
      Server.requests.change(asked.id, 0, Edit.of(asked.order, site.order(100, 200)))
    )
    expect site.chief.send(Server.crew.accept(Seen.of(asked))) fails e and e.message == changed
    expect site.chief.send(Server.crew.decline(Seen.of(asked), "No")) fails e
      and e.message == changed
  })
}

test "the chief declines a request, and its foreman reads why" with test_tabs {
  play(() => {
    site = Cast()
    asked = site.ask(site.rita, 100, 110)
    if each(true, false) { site.chief.send(Server.crew.accept(Seen.of(asked))) }
    tab = site.chief.open_tab("/requests/{asked.id}")
    tab.click("Decline")
    tab.type("Why", "It isn't cleared yet.")
    tab.click("Decline it")
    expect site.rita.open_tab("/requests/{asked.id}").texts(css(".timeline q"))
      == ["It isn't cleared yet."]
    expect site.chief.send(Server.crew.accept(Seen.of(asked))) fails e
      and e.message == "This request has already been declined."
  })
}

test "nobody but a crew chief accepts or declines" {
  play(() => {
    site = Cast()
    seen = Seen.of(site.ask(site.rita, 100, 110))
    for someone in [site.rita, site.manager] {
      expect someone.send(Server.crew.accept(seen)) fails e and e.kind is :forbidden
      expect someone.send(Server.crew.decline(seen, "No")) fails e and e.kind is :forbidden
    }
  })
}
