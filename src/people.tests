import tasks
import test_tabs { css }
import server/scenarios { anonymous, checkpoint }
import ./helpers/accounts { firm_named, id_of, invited, mailed_code, signed_in }
import ./helpers/cast { Cast }
import ./main { play }
import ./people
import ./reset

test "a manager invites another, demotes them, and disables them" with scenarios, test_tabs {
  play(() => {
    (office, since) = (signed_in("admin").open_tab("/people"), checkpoint())
    office.click("Invite someone")
    office.type("Their name", "ann")
    office.type("Their email", "ann@example.com")
    office.type("Their role", "Project manager")
    office.click("Invite")
    anonymous().send(Server.reset.set_password(mailed_code("ann", since), "a-password"))

    ann = signed_in("ann")
    expect ann.send(Server.people.list()).size == 2
    office.click("Actions for ann@example.com")
    office.click("Change role or firm")
    office.type("Their role", "Crew chief")
    office.click("Save")
    expect ann.send(Server.people.list()) fails e and e.kind is :forbidden
    office.click("Actions for ann@example.com")
    office.click("Disable")
    expect ann.send(Server.people.list()) fails e and e.kind is :signed_out
  })
}

test "a crew chief can't invite, promote or disable anyone" with scenarios {
  play(() => {
    ((ann, ann_id), (_, bo_id)) = (invited("ann", :crew_chief), invited("bo"))
    inviting = Server.people.invite("cy", "cy@example.com", Position { role: :crew_chief })
    expect ann.send(inviting) fails e and e.kind is :forbidden
    promotion = Edit.of(Position { role: :crew_chief }, Position { role: :manager })
    expect ann.send(Server.people.set_position(ann_id, promotion)) fails e and e.kind is :forbidden
    expect ann.send(Server.people.set_disabled(bo_id, true)) fails e and e.kind is :forbidden
  })
}

test "a manager can disable another, even the first, but not themselves" with scenarios {
  play(() => {
    ((ann, ann_id), first) = (invited("ann", :manager), signed_in("admin"))
    ann.send(Server.people.set_disabled(id_of(ann, "admin"), true))
    expect first.send(Server.people.list()) fails e and e.kind is :signed_out
    expect ann.send(Server.people.set_disabled(ann_id, true)) fails e and e.kind is :forbidden
  })
}

test "of two managers who demote each other at once, one is left" with scenarios {
  play(() => {
    managers = [invited("ann", :manager), invited("bo", :manager)]
    demotion = Edit.of(Position { role: :manager }, Position { role: :crew_chief })
    replies = simulate(only: [], () => tasks.map_index(2, i => {
      managers[i].0.post_call(Server.people.set_position(managers[1 - i].1, demotion))
    }))

    expect replies.count(reply => reply.status() == 200) == 1
  })
}

test "a foreman has to be given a firm" with scenarios, test_tabs {
  play(() => {
    manager = signed_in("admin")
    _ = firm_named(manager, "Apex Curb")
    office = manager.open_tab("/people")
    office.click("Invite someone")
    office.type("Their name", "Ann")
    office.type("Their email", "ann@example.com")
    office.click("Invite")
    expect office.is_visible("Choose the subcontractor that this foreman works for.")
    office.type("Their firm", "Apex Curb")
    office.click("Invite")
    expect office.texts(css("tbody td"))[1..4] == ["Foreman", "Apex Curb", "ann@example.com"]
  })
}

test "only a manager renames someone, and histories show the new name" with scenarios, test_tabs {
  play(() => {
    site = Cast()
    id = site.ask(site.rita, 100, 100).id
    for someone in [site.rita, site.chief] {
      for name in ["Rita", "Cleo"] {
        renaming = Server.people.rename(id_of(site.manager, name), Edit.of(UserName(name), "Abe"))
        expect someone.send(renaming) fails e and e.kind is :forbidden
      }
    }

    expect site.manager.send(Server.people.rename("nobody", Edit.of("Someone", "Abe"))) fails e
      and e.kind is :not_found

    office = site.manager.open_tab("/people")
    office.click("Actions for rita@example.com")
    office.click("Change name")
    office.type("Name", "Rita Ortiz")
    office.click("Save")
    expect site.rita.open_tab("/requests/{id}").texts(css(".timeline p"))
      == ["Rita Ortiz asked for the stakes"]
  })
}

test "the first manager gives their name" with scenarios, test_tabs {
  play(() => {
    manager = signed_in("admin")
    office = manager.open_tab("/people")
    office.click("Actions for admin@example.com")
    expect not office.is_visible("Disable") and not office.is_visible("Change role or firm")
    office.click("Change name")
    office.type("Name", "Pat Okafor")
    office.click("Save")
    expect manager.send(Server.account.me()).name == "Pat Okafor"
  })
}
