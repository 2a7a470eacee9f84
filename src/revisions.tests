import calls { Seen }
import test_tabs { css }
import server/scenarios { becomes_true, wait }
import ./book
import ./helpers/accounts { signed_in }
import ./helpers/cast { Cast, fresh_job }
import ./helpers/screens { figures, fill_in_part, start_revision }
import ./helpers/values { every_kind, notes, part, run }
import ./main { play }
import ./requests
import ./strikes

with scenarios

fn effect_of(site: Cast, coverage: Coverage) -> (Int, Int, Usd) {
  :would(effect) = site.manager.send(Server.revisions.forecast(coverage)) else panic("it's refused")
  (effect.outdated, effect.freed, effect.worth)
}

test "a forecast counts each stake once, and each request's repeats at its own price" {
  play(() => {
    site = Cast()
    site.preset(100, 109)
    site.preset(105, 109)
    site.chief.send(Server.book.add(site.curb, run(108, 111), notes()))
    _ = site.ask(site.rita, 100, 112)
    site.reprice_slope(7)
    _ = site.accept(site.abe, 108, 109)
    site.abe.send(Server.requests.withdraw(Seen.of(site.ask(site.abe, 100, 105))))
    expect effect_of(site, :whole_job) == (14, 12, 214)
    expect effect_of(site, :parts([part(site.slope, 107, 120), every_kind(109, 110)])) == (5, 5, 74)
    expect effect_of(site, :parts([part(site.curb, 100, 107)])) == (0, 0, 0)
  })
}

test "a forecast leaves out charges and reopened requests, which a revision doesn't free" {
  play(() => {
    site = Cast()
    site.preset(100, 109)
    _ = site.stake(site.rita, 100, 104)
    _ = site.stake(site.abe, 105, 109)
    site.chief.send(Server.strikes.strike(3, "A slip"))
    expect effect_of(site, :whole_job) == (10, 0, 0)
  })
}

test "a forecast counts the stakes that are on the map, and the repeats wherever they are" {
  play(() => {
    site = Cast()
    site.preset(100, 109)
    _ = site.ask(site.rita, 100, 109)
    site.set_road(106, 300)
    expect effect_of(site, :whole_job) == (4, 10, 200)
  })
}

test "a job with nothing in it has a forecast too" {
  play(() => {
    expect signed_in("admin").send(Server.revisions.forecast(some(:whole_job))) == :would(Effect {})
  })
}

// ## Through the page

test "the form follows what's typed and what's asked for, and issues what it shows" with test_tabs {
  play(() => {
    site = Cast()
    site.preset(100, 109)
    tab = start_revision(site, "Rev B")
    wait(1s)
    expect tab.has_text(css(".forecast"), "Give each part its first and last point")
    fill_in_part(tab, 1, 100, 101)
    fill_in_part(tab, 2, 109, 120, kinds: ["Curb", "Slope"])
    expect figures(tab) == [
      "3 current stakes would go out of date.",
      "0 repeats on open requests, worth $0.00, would be freed.",
    ]

    tab.click("Remove part 1")
    _ = site.ask(site.rita, 100, 109)
    expect becomes_true(
      15s,
      () => tab.is_visible("1 repeat on open requests, worth $20.00, would be freed."),
    )
    expect figures(tab)[0] == "1 current stake would go out of date."
    tab.click("Issue it")
    expect tab.texts(css("#revisions li p"))
      == ["Covers Slope, Curb at 109–120.", "Covers the whole job."]
  })
}

test "a coverage that's refused is kept on the form, and nothing is saved" with test_tabs {
  play(() => {
    site = fresh_job()
    tab = start_revision(site, "Rev B")
    fill_in_part(tab, 1, 990, 999)
    why = match each("no parts", "21 parts", "no kind", "off the road", "backwards") {
      "no parts" => {
        tab.click("Remove part 1")
        "A revision covers the whole job, or from 1 to 20 parts."
      }
      "21 parts" => {
        for number in 2..=21 { fill_in_part(tab, number, number, number) }
        "A revision covers the whole job, or from 1 to 20 parts."
      }
      "no kind" => {
        fill_in_part(tab, 2, 0, 10, kinds: [])
        "Choose at least one kind of stake for part 2."
      }
      "off the road" => {
        fill_in_part(tab, 1, 990, 1000)
        "Part 1 has to be on the road, whose points are 0–999."
      }
      else => {
        fill_in_part(tab, 1, 990, 980)
        "The last point can't come before the first."
      }
    }

    parts = tab.count(css(".part"))
    tab.click("Issue it")
    expect tab.texts(css(".form-error, .field-error")) == [why]
    expect site.manager.send(Server.job.setup()).revisions.size == 1
    expect tab.value("Name") == "Rev B" and tab.count(css(".part")) == parts
    expect parts == 0 or tab.value("From point, part 1") == "990"
  })
}

test "a revision can't be issued until its figures have come" with test_tabs {
  play(() => {
    site = Cast()
    tab = start_revision(site, "Rev B")
    fill_in_part(tab, 1, 100, 101)
    tab.set_network(:late_request(5s), only: `"last":200`)
    tab.type("To point, part 1", "200")
    expect tab.texts(css(".forecast p")) == ["Working out what this would do…"]
    expect tab.is_disabled("Issue it")
    wait(15s)
    expect tab.is_enabled("Issue it")
  })
}

test "a part that's half typed doesn't stop a revision of the whole job" with test_tabs {
  play(() => {
    site = Cast()
    site.preset(100, 109)
    tab = start_revision(site, "Rev B")
    tab.type("From point, part 1", "105")
    tab.type("Covers", "The whole job")
    wait(1s)
    expect figures(tab)[0] == "10 current stakes would go out of date."
    tab.click("Issue it")
    expect tab.texts(css("#revisions li p")) == ["Covers the whole job.", "Covers the whole job."]
  })
}
