// Fills in the page's forms, and reads back what it shows.
import test_tabs { BrowserTab, css }
import server/scenarios { wait }
import ./cast { Cast }

pub fn sign_in_by_form(tab: BrowserTab, name: Str, password: Str) {
  tab.type("Email", "{name}@example.com")
  tab.type("Password", password)
  tab.click("Sign in")
}

// The cells in one column of the page's table, counting from 1.
pub fn column(tab: BrowserTab, number: Int) -> List<Text> {
  tab.texts(css("tbody td:nth-child({number})"))
}

// All the cells of one table on the Charges screen.
pub fn cells(tab: BrowserTab, section: Str) -> Text {
  tab.texts(css("#{section} tbody td")).filter(it => not it.is_empty()).join(" | ")
}

// Presses a button, and has `meanwhile` happen before that reaches the server.
pub fn press_late(tab: BrowserTab, button: Str, meanwhile: fn()) {
  tab.set_network(:late_request(2s))
  tab.click(button)
  meanwhile()
  wait(15s)
  tab.set_network(:ok)
}

// ## The request form and the Record screen

pub fn fill_in(tab: BrowserTab, first: Int, last: Int, kind: Str = "Slope") {
  tab.type("Kind of stake", kind)
  tab.type("From point", "{first}")
  tab.type("To point", "{last}")
  wait(1s)
}

pub fn marked_not_set(tab: BrowserTab) -> List<Text> {
  tab.texts(css(".skipped .point")).map(label => Text(label.cut(' ').0))
}

// ## A revision's form

pub fn start_revision(site: Cast, name: Str) -> BrowserTab {
  tab = site.manager.open_tab("/job")
  tab.click("Issue a revision")
  tab.type("Name", name)
  tab.type("Covers", "Parts of the job")
  tab
}

// With no list of kinds, the part is for every kind.
pub fn fill_in_part(
  tab: BrowserTab,
  number: Int,
  first: Int,
  last: Int,
  kinds: List<Text>? = none,
) {
  if number > tab.count(css(".part")) { tab.click("Add a part") }
  tab.type("From point, part {number}", "{first}")
  tab.type("To point, part {number}", "{last}")
  if kinds is some(names) {
    tab.type("Stakes, part {number}", "Chosen kinds")
    for name in names {
      tab.type("Kinds, part {number}", name)
      tab.click(css("[role=option]", text: name))
    }
  }

  wait(1s)
}

pub fn figures(tab: BrowserTab) -> List<Text> { tab.texts(css(".forecast p"))[..2] }
