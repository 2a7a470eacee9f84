import test_tabs { css }
import server/scenarios
import ./helpers/cast { Cast }
import ./helpers/values { march, notes, run }
import ./main { play }

with scenarios

test "the chief records stakes that nobody asked for" with test_tabs {
  play(() => {
    site = Cast()
    site.issue_rev_b()
    tab = site.chief.open_tab("/book")
    expect tab.is_visible("No stakes have been recorded yet.")
    tab.click("Record other stakes")
    tab.type("Kind of stake", "Curb")
    tab.type("From point", "120")
    tab.type("To point", "129")
    tab.type("Revision used", "Rev A")
    tab.type("Note", "From the paper book")
    tab.click("Record")
    expect tab.texts(css("tbody td"))[..8]
      == ["1", "Mar 1, 2027", "Curb", "120–129", "10", "Rev A", "Cleo", "From the paper book"]
  })
}

test "an entry has to be of a real kind and revision, on the road, and not in the future" {
  play(() => {
    Cast { chief, slope, .. } = Cast()
    expect chief.send(Server.book.add("gravel", run(100, 101), notes())) fails e
      and e.kind is :not_found
    expect chief.send(Server.book.add(slope, run(100, 101), notes(2))) fails e
      and e.message == "Choose the revision that the stakes were set from."
    for off_road in [run(99, 101), run(300, 301)] {
      expect chief.send(Server.book.add(slope, off_road, notes())) fails e
        and e.message == "This road's points are 100–300."
    }

    expect chief.send(Server.book.add(slope, run(100, 101), notes(1, march(2)))) fails e
      and e.message.starts_with("That day hasn't come yet.")
    expect chief.send(Server.book.list()).is_empty()
  })
}

test "the manager reads the book but can't write in it, and a foreman can do neither" {
  play(() => {
    site = Cast()
    site.preset(100, 110)
    expect site.manager.send(Server.book.list()).size == 1
    expect site.rita.send(Server.book.list()) fails e and e.kind is :forbidden
    for someone in [site.manager, site.rita] {
      expect someone.send(Server.book.add(site.slope, run(100, 101), notes())) fails e
        and e.message == "Only a crew chief can do that."
    }
  })
}
