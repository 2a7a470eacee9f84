import test_tabs { css }
import server/scenarios
import ../share/points { Run }
import ./account { signed_in }
import ./main { play }
import ./people { invited }

with scenarios

test "the manager describes the road, whose points have to be in order" with test_tabs {
  play(() => {
    manager = signed_in("admin")
    tab = manager.open_tab("/job")
    tab.type("Job name", "Route 9")
    tab.type("First point", "200")
    tab.type("Last point", "100")
    tab.click("Save the road")
    expect tab.is_visible("The last point can't come before the first.")
    tab.type("Last point", "300")
    tab.click("Save the road")
    expect manager.send(Server.job.setup()).road
      == Road { name: "Route 9", run: Run { first: 200, last: 300 } }
  })
}

test "the manager adds a kind of stake and changes its price" with test_tabs {
  play(() => {
    tab = signed_in("admin").open_tab("/job")
    for name in ["Slope", "SLOPE"] {
      tab.type("New kind of stake", name)
      tab.type("Its price to replace", "18.50")
      tab.click("Add kind")
    }

    expect tab.is_visible("There's already a kind of stake with that name.")
    expect tab.texts(css("#kinds .number")) == ["$18.50"]
    tab.click("Edit Slope")
    tab.type("Price to replace one, in dollars", "20")
    tab.click("Save")
    expect tab.texts(css("#kinds .number")) == ["$20.00"]
  })
}

test "the revision that was issued last is the current one" with test_tabs {
  play(() => {
    tab = signed_in("admin").open_tab("/job")
    for name in ["Rev 9", "Rev 10"] {
      tab.click("Issue a revision")
      tab.type("Name", name)
      tab.click("Issue it")
    }

    expect tab.texts(css("#revisions strong")) == ["Rev 10", "Rev 9"]
    expect tab.texts(css("#revisions li:first-child .badge")) == ["Current"]
    expect tab.count(css("#revisions .badge")) == 1
  })
}

test "of two managers who replace the same revision, the second is told" {
  play(() => {
    (first, (second, _)) = (signed_in("admin"), invited("bo", :manager))
    first.send(Server.job.issue_revision(Seen.of(0), "Rev A", ""))
    expect second.send(Server.job.issue_revision(Seen.of(0), "A", "")) fails e
      and e.message.starts_with("Another revision has just been issued.")
  })
}
