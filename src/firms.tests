import test_tabs { css }
import server/scenarios
import ./helpers/accounts { invited, signed_in }
import ./main { play }

test "the manager adds and renames subcontractors, each under its own name"
    with scenarios, test_tabs {
  play(() => {
    tab = signed_in("admin").open_tab("/job")
    for name in ["Ridge Grading", "Apex Curb", "ridge grading"] {
      tab.type("New subcontractor", name)
      tab.click("Add subcontractor")
    }

    expect tab.is_visible("There's already a subcontractor with that name.")
    tab.click("Rename Apex Curb")
    tab.type("Name", "Summit Curb")
    tab.click("Save")
    expect tab.texts(css("#firms li > div")) == ["Ridge Grading", "Summit Curb"]
  })
}

test "nobody else can add a subcontractor" with scenarios {
  play(() => {
    (someone, _) = invited("ann", each(:foreman, :crew_chief))
    expect someone.send(Server.firms.add("Apex Curb")) fails e
      and e.message == "Only a project manager can do that."
  })
}
