import test_tabs { css }
import server/scenarios { becomes_true }
import ../share/coverage { Part }
import ./account { signed_in }
import ./cast { Cast, every_kind, part }
import ./main { play }
import ./sorting { run }

with scenarios, test_tabs

test "the map shows where each kind is staked, and follows the crew's work" {
  play(() => {
    site = Cast()
    site.preset(100, 149)
    site.issue_rev_b()
    tab = site.rita.open_tab("/road")
    site.preset(140, 159, revision: 2)
    expect becomes_true(15s, () => tab.count(css(".stretch")) == 4)
    expect tab.texts(css(".lane h2")) == ["Slope", "Curb"]
    expect tab.texts(css(".lane hgroup p")) == ["20 current, 40 out of date", "Not staked here"]
    expect tab.texts(css(".stretch")) == [
      "100–139: Set from older drawings",
      "140–159: Set from its current drawings",
      "160–300: Never set",
      "100–300: Never set",
    ]
  })
}

test "everyone can read on the map what each revision covers, and the manager under Job too" {
  play(() => {
    site = Cast()
    both = Part { run: run(300, 300), kinds: :chosen([site.curb, site.slope]) }
    site.issue_rev_b(coverage: :parts([part(site.curb, 105, 120), every_kind(110, 200), both]))
    site.set_road(100, 150)
    for (person, address) in [
      (site.rita, "/road"),
      (site.chief, "/road"),
      (site.manager, "/road"),
      (site.manager, "/job"),
    ] {
      expect person.open_tab(address).texts(css("#revisions li p")) == [
        "Covers Curb at 105–120; every kind at 110–200; Slope, Curb at 300.",
        "Covers the whole job.",
      ]
    }
  })
}

test "the map can be narrowed to part of the road" {
  play(() => {
    site = Cast()
    site.preset(100, 109)
    site.preset(140, 159)
    tab = site.chief.open_tab("/road")
    tab.type("First point shown", "150")
    tab.type("Last point shown", "170")
    expect tab.texts(css(".stretch"))
      == ["150–159: Set from its current drawings", "160–170: Never set", "150–170: Never set"]
    expect tab.texts(css(".ruler span")) == ["150", "155", "160", "165", "170"]
    expect tab.attribute(css(".stretch.is-repeat"), "style")?.contains("flex-grow: 10") == true
  })
}

test "the map says so if there's no road yet" {
  play(() => {
    expect signed_in("admin").open_tab("/road").is_visible("The job hasn't been set up yet.")
  })
}
