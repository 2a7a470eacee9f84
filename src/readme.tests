// Follows the example in README.md step by step, so change the two together.
import test_tabs { BrowserTab, css, open_tab }
import server/scenarios { checkpoint }
import ./helpers/accounts { mailed_code }
import ./helpers/screens { cells, fill_in, sign_in_by_form }
import ./main { play }

with scenarios, test_tabs

test "the README's example goes from an empty job to a charge in the manager's totals" {
  set_time_limit(2m)
  play(() => {
    tab = open_tab("/")
    sign_in_by_form(tab, "admin", "a-password")
    set_up(tab)
    cleo = invite(tab, "cleo", "Crew chief", none)
    rita = invite(tab, "rita", "Foreman", "Ridge Grading")

    accept_invitation(tab, "cleo", cleo)
    tab.click("Field book")
    tab.click("Record other stakes")
    fill_in(tab, 100, 104)
    tab.click("Record")

    accept_invitation(tab, "rita", rita)
    tab.click("Ask for stakes")
    fill_in(tab, 100, 107)
    expect tab.texts(css(".tally li")) == ["3 new", "0 redesigned", "5 repeat"]
    expect tab.is_visible("Your firm pays up to $100.00")
    tab.click("Send request")

    switch_to(tab, "cleo")
    for control in ["Slope 100–107", "Accept", "Record stakes", "Point 104"] { tab.click(control) }
    expect tab.is_visible("7 of 8 set")
    tab.click("Record")
    expect tab.is_visible("Ridge Grading pays $80.00")

    switch_to(tab, "admin")
    tab.click("Charges")
    expect cells(tab, "totals") == "Ridge Grading | 100% | 4 | $0.00 | $0.00 | $80.00"
  })
}

fn set_up(tab: BrowserTab) {
  tab.click("Job")
  tab.type("Job name", "Route 9")
  tab.type("First point", "0")
  tab.type("Last point", "999")
  tab.click("Save the road")
  tab.click("Issue a revision")
  tab.type("Name", "Rev A")
  tab.click("Issue it")
  tab.type("New kind of stake", "Slope")
  tab.type("Its price to replace", "20")
  tab.click("Add kind")
  tab.type("New subcontractor", "Ridge Grading")
  tab.click("Add subcontractor")
  tab.click("Invite people")
}

// Returns the code in the invitation's link.
fn invite(tab: BrowserTab, name: Str, role: Str, firm: Str?) -> Text {
  since = checkpoint()
  tab.click("Invite someone")
  tab.type("Their name", name)
  tab.type("Their email", "{name}@example.com")
  tab.type("Their role", role)
  if firm is some(chosen) { tab.type("Their firm", chosen) }
  tab.click("Invite")
  mailed_code(name, since)
}

fn accept_invitation(tab: BrowserTab, name: Str, code: Str) {
  tab.visit("/reset#{code}")
  tab.type("Password", "a-long-password")
  tab.click("Set password")
  tab.click("Sign in with it")
  sign_in_by_form(tab, name, "a-long-password")
}

fn switch_to(tab: BrowserTab, name: Str) {
  tab.click("Account")
  tab.click("Sign out")
  sign_in_by_form(tab, name, if name == "admin" { "a-password" } else { "a-long-password" })
}
