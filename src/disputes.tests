import test_tabs { BrowserTab, css }
import server/scenarios { becomes_true }
import ./helpers/cast { Cast, seen_bill }
import ./helpers/screens { cells, column }
import ./main { play }

with scenarios

fn explain(tab: BrowserTab, button: Str, why: Str) {
  tab.click(button)
  tab.type("Why", why)
  tab.click("{button} it")
}

test "a disputed charge is still owed, and a waived one isn't" with test_tabs {
  play(() => {
    site = Cast()
    address = "/requests/{site.run_up_charges()}"
    foreman = site.rita.open_tab(address)
    expect foreman.is_visible("The crew set 3 repeats at $20.00.")
    explain(foreman, "Dispute", "Apex's truck did it.")
    expect foreman.is_visible("Ridge Grading pays $60.00") and not foreman.is_visible("Dispute")
    expect site.manager.open_tab("/charges").texts(css(".stats dd"))
      == ["$200.00", "10", "$60.00", "$0.00"]

    manager = site.manager.open_tab(address)
    explain(manager, "Waive", "So it did.")
    manager.click("Charges")
    expect manager.texts(css(".stats dd")) == ["$140.00", "10", "$0.00", "$60.00"]
    expect cells(manager, "totals").ends_with("Ridge Grading | 40% | 4 | $0.00 | $60.00 | $20.00")

    expect becomes_true(15s, () => foreman.is_visible("The job pays"))
    expect foreman.texts(css(".timeline q")) == ["Apex's truck did it.", "So it did."]
    foreman.visit("/?open=false")
    expect column(foreman, 5) == ["$0.00", "$20.00"]
  })
}

test "a charge that's upheld can't be disputed again" with test_tabs {
  play(() => {
    site = Cast()
    id = site.run_up_charges()
    site.rita.send(Server.disputes.dispute(seen_bill(site.manager, id), "Not us."))
    explain(site.manager.open_tab("/requests/{id}"), "Uphold", "It was your scraper.")
    expect site.rita.send(
      Server.disputes.dispute(seen_bill(site.manager, id), "Still not us.")
    ) fails e and e.message == "This charge has already been upheld."
    expect site.rita.open_tab("/charges").texts(css(".stats dd"))
      == ["$80.00", "4", "$0.00", "$0.00"]
  })
}

test "a manager whose screen is behind doesn't undo a waiver unawares" {
  play(() => {
    site = Cast()
    id = site.run_up_charges()
    site.rita.send(Server.disputes.dispute(seen_bill(site.manager, id), "Not us."))
    disputed = seen_bill(site.manager, id)
    site.manager.send(Server.disputes.waive(disputed, "Fine."))
    expect site.manager.send(Server.disputes.uphold(disputed, "No.")) fails e
      and e.code == "changed_elsewhere"
    site.manager.send(Server.disputes.uphold(seen_bill(site.manager, id), "That was a slip."))
  })
}

test "only its own foremen dispute a charge, and only a manager decides" {
  play(() => {
    site = Cast()
    seen = seen_bill(site.manager, site.run_up_charges())
    expect site.abe.send(Server.disputes.dispute(seen, "Hm.")) fails e and e.kind is :not_found
    expect site.manager.send(Server.disputes.uphold(seen, "Hm.")) fails e
      and e.message == "Nobody has disputed this charge."
    for staff in [site.chief, site.manager] {
      expect staff.send(Server.disputes.dispute(seen, "Hm.")) fails e and e.kind is :forbidden
    }

    for someone in [site.rita, site.chief] {
      expect someone.send(Server.disputes.waive(seen, "Hm.")) fails e and e.kind is :forbidden
      expect someone.send(Server.disputes.uphold(seen, "Hm.")) fails e and e.kind is :forbidden
    }
  })
}

test "the manager's first screen says how many disputes are waiting" with test_tabs {
  play(() => {
    site = Cast()
    site.rita.send(Server.disputes.dispute(seen_bill(site.rita, site.run_up_charges()), "Not us."))
    expect site.manager.open_tab("/").is_visible("1 dispute is waiting for your decision.")
    expect site.rita.send(Server.disputes.waiting()) == 0
  })
}
