import test_tabs { css }
import server/scenarios
import ../share/points { Run }
import ./helpers/accounts { invited, signed_in }
import ./helpers/cast { Cast, fresh_job }
import ./helpers/values { every_kind, part, run }
import ./main { play }

with scenarios

test "the manager describes the road, whose points have to be in order" with test_tabs {
  play(() => {
    manager = signed_in("admin")
    tab = manager.open_tab("/job")
    tab.type("Job name", "Route 9")
    tab.type("First point", "200")
    tab.type("Last point", "100")
    tab.click("Save the road")
    expect tab.is_visible("The last point can't come before the first.")
    tab.type("Last point", "300")
    tab.click("Save the road")
    expect manager.send(Server.job.setup()).road
      == Road { name: "Route 9", run: Run { first: 200, last: 300 } }
  })
}

test "the manager adds a kind of stake and changes its price" with test_tabs {
  play(() => {
    tab = signed_in("admin").open_tab("/job")
    for name in ["Slope", "SLOPE"] {
      tab.type("New kind of stake", name)
      tab.type("Its price to replace", "18.50")
      tab.click("Add kind")
    }

    expect tab.is_visible("There's already a kind of stake with that name.")
    expect tab.texts(css("#kinds .number")) == ["$18.50"]
    tab.click("Edit Slope")
    tab.type("Price to replace one, in dollars", "20")
    tab.click("Save")
    expect tab.texts(css("#kinds .number")) == ["$20.00"]
  })
}

test "the revision that was issued last is marked as the latest" with test_tabs {
  play(() => {
    tab = signed_in("admin").open_tab("/job")
    for name in ["Rev 9", "Rev 10"] {
      tab.click("Issue a revision")
      tab.type("Name", name)
      tab.click("Issue it")
    }

    expect tab.texts(css("#revisions strong")) == ["Rev 10", "Rev 9"]
    expect tab.texts(css("#revisions li:first-child .badge")) == ["Latest"]
    expect tab.count(css("#revisions .badge")) == 1
  })
}

test "of two managers who replace the same revision, the second is told" {
  play(() => {
    (first, (second, _)) = (signed_in("admin"), invited("bo", :manager))
    first.send(Server.job.issue_revision(Seen.of(0), "Rev A", ""))
    expect second.send(Server.job.issue_revision(Seen.of(0), "A", "")) fails e
      and e.message.starts_with("Another revision has just been issued.")
  })
}

// ## What a revision may cover

fn refusal_of(site: Cast, parts: List<Part>) -> Text {
  site.issue_rev_b(coverage: :parts(parts)) catch refusal {
    expect site.manager.send(Server.job.setup()).revisions.size == 1
    return refusal.message
  }

  "issued"
}

test "a revision has 1 to 20 parts, each on the road and with a kind" {
  play(() => {
    site = fresh_job()
    good = part(site.slope, 0, 999)
    for count in [0, 21] {
      expect refusal_of(site, List.filled(count, good))
        == "A revision covers the whole job, or from 1 to 20 parts."
    }

    expect refusal_of(site, [good, Part { run: run(0, 10), kinds: :chosen([]) }])
      == "Choose at least one kind of stake for part 2."
    expect refusal_of(site, [every_kind(990, 1000), good])
      == "Part 1 has to be on the road, whose points are 0–999."
    for other in [site.slope, "paving"] {
      expect refusal_of(site, [Part { run: run(0, 10), kinds: :chosen([site.slope, other]) }])
        == "Each kind in part 1 has to be one of the job's, and be listed once."
    }

    for person in [site.rita, site.chief] {
      expect person.send(Server.job.issue_revision(Seen.of(1), "Rev B", "", :parts([good]))) fails e
        and e.kind is :forbidden
    }

    expect refusal_of(site, List.filled(20, good)) == "issued"
  })
}

test "the first revision covers the whole job, and a part needs a road" {
  play(() => {
    (manager, coverage) = (signed_in("admin"), Coverage.parts([every_kind(0, 10)]))
    if each(true, false) {
      _ = manager.send(Server.job.set_road(Edit.of(none, some(Road {
        name: "Route 9",
        run: run(0, 999),
      }))))

      expect manager.send(Server.job.issue_revision(Seen.of(0), "Rev A", "", coverage)) fails e
        and e.message == "The first revision has to cover the whole job."
      expect manager.send(Server.job.setup()).revisions.is_empty()
    } else {
      manager.send(Server.job.issue_revision(Seen.of(0), "Rev A", ""))
      expect manager.send(Server.job.issue_revision(Seen.of(1), "Rev B", "", coverage)) fails e
        and e.message == "Set up the road before a revision covers part of it."
    }
  })
}
