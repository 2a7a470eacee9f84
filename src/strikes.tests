import test_tabs { css }
import server/scenarios { wait }
import ./board
import ./book
import ./charges
import ./crew
import ./disputes
import ./helpers/cast { Cast, fresh_job, seen_bill }
import ./helpers/screens { column }
import ./helpers/values { march, notes, rests, run }
import ./main { play }

with scenarios

test "a struck entry no longer makes repeats, and stays in the book" with test_tabs {
  play(() => {
    site = Cast()
    site.preset(100, 102)
    id = site.accept(site.rita, 101, 103)
    expect not site.manager.open_tab("/book").is_visible("Strike entry 1")
    tab = site.chief.open_tab("/book")
    tab.click("Strike entry 1")
    tab.type("Why", "Wrong road")
    tab.click("Strike it")
    expect column(tab, 8) == ["Struck out by Cleo: Wrong road"]
    expect site.result_of(id) == "NNN 0.00"
    expect site.chief.send(Server.strikes.strike(1, "Again")) fails e
      and e.message == "That entry has already been struck out."
  })
}

test "a request whose entry is struck loses its charge, and is recorded again" with test_tabs {
  play(() => {
    site = Cast()
    site.preset(100, 102)
    id = site.stake(site.rita, 100, 102)
    site.rita.send(Server.disputes.dispute(seen_bill(site.rita, id), "102 isn't there"))
    site.chief.send(Server.strikes.strike(2, "We missed one"))
    expect site.manager.send(Server.charges.statement(none)).lines.is_empty()

    site.chief.send(Server.crew.record(id, [102], notes()))
    expect site.result_of(id) == "RRR 40.00"
    expect site.rita.open_tab("/requests/{id}").texts(css(".timeline q"))
      == ["102 isn't there", "We missed one"]
  })
}

test "an entry can't be struck while a charge rests on it alone" {
  play(() => {
    site = Cast()
    site.preset(100, 102)
    site.preset(102, 102)
    _ = site.stake(site.rita, 102, 105)
    site.preset(102, 102)
    site.chief.send(Server.strikes.strike(1, "Wrong"))
    expect site.chief.send(Server.strikes.strike(2, "Wrong")) fails e and e.message == rests(3)
    for number in [3, 2] { site.chief.send(Server.strikes.strike(number, "Wrong")) }
  })
}

test "only a crew chief strikes an entry" {
  play(() => {
    site = Cast()
    site.preset(100, 102)
    for someone in [site.rita, site.manager] {
      expect someone.send(Server.strikes.strike(1, "Wrong")) fails e and e.kind is :forbidden
    }
  })
}

test "a closed request says so if the basis of its repeats has been struck" with test_tabs {
  play(() => {
    site = Cast()
    site.preset(100, 102)
    id = site.accept(site.rita, 102, 103)
    site.chief.send(Server.crew.record(id, [102], notes()))
    site.chief.send(Server.strikes.strike(1, "Wrong"))
    expect site.rita.open_tab("/requests/{id}").texts(css(".why"))
      == ["The record that this rested on has since been struck out.", "First-time work."]
  })
}

// ## Stakes that are set after a request was sent

test "a firm doesn't pay for stakes that were first set after it asked" {
  play(() => {
    site = Cast()
    site.preset(100, 102)
    id = site.accept(site.rita, 100, 102)
    site.chief.send(Server.strikes.strike(1, "Those were never set"))
    _ = site.stake(site.abe, 100, 102)
    expect site.result_of(id) == "NNN 0.00"
    site.chief.send(Server.crew.record(id, [], notes()))
    expect site.result_of(id) == "NNN 0.00"
  })
}

test "a charge can't be left resting on stakes that were set after its firm asked" {
  play(() => {
    site = Cast()
    site.preset(100, 102)
    id = site.accept(site.rita, 100, 102)
    site.preset(100, 102)
    replaced = site.chief.send(Server.board.detail(id)).replaced
    site.chief.send(Server.crew.record(id, [], notes(), replaced))
    expect site.chief.send(Server.strikes.strike(1, "Those were never set")) fails e
      and e.message == rests(3)
  })
}

test "a request's own trip isn't given as the reason for its points" {
  play(() => {
    site = Cast()
    site.preset(100, 102)
    site.issue_rev_b()
    id = site.accept(site.rita, 100, 102)
    site.chief.send(Server.crew.record(id, [], notes(2)))
    site.chief.send(Server.strikes.strike(1, "Those were never set"))
    expect site.rita.send(Server.board.detail(id)).reasons.map(it => it.first_set) == [none]
  })
}

test "an entry that's struck and written again, for a day before the request, still makes repeats" {
  play(() => {
    site = Cast()
    site.preset(100, 103)
    wait(48h)
    id = site.accept(site.rita, 100, 103)
    site.chief.send(Server.strikes.strike(1, "We stopped at 102"))
    day = each(1, 2)
    wait(12h)
    site.chief.send(Server.book.add(site.slope, run(100, 102), notes(1, march(day))))
    site.chief.send(Server.crew.record(id, [], notes(1, march(3))))

    // When it was sent, it was still March 2 somewhere.
    expect site.result_of(id) == if day == 1 { "RRRN 60.00" } else { "NNNN 0.00" }
  })
}

test "an entry that's written again is a basis only for those who asked once its day had ended" {
  play(() => {
    site = fresh_job(last_point: 9_999)
    staked_before = Server.book.add(site.slope, run(100, 104), notes(1, march(2)))
    wait(24h)
    site.chief.send(staked_before)

    // March 2 ends in the last time zone at 12:00 UTC. Ridge asks at 11:58, and Apex at 12:01.
    wait(26h + 58m)
    ridge = site.ask(site.rita, 100, 104).id
    wait(3m)
    both = [ridge, site.ask(site.abe, 100, 104).id]
    expect both.map(id => site.result_of(id)) == ["RRRRR 100.00", "RRRRR 100.00"]
    site.chief.send(Server.strikes.strike(1, "Wrong"))
    expect both.map(id => site.result_of(id)) == ["NNNNN 0.00", "NNNNN 0.00"]
    site.chief.send(staked_before)
    expect both.map(id => site.result_of(id)) == ["NNNNN 0.00", "RRRRR 100.00"]
  })
}
