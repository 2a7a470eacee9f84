import calls { Edit, Seen }
import server/access_test { Customer }
import server/scenarios { TestClient, anonymous }
import server/two_worlds
import ../share/classes { Class }
import ../share/orders { Order }
import ./book
import ./crew
import ./disputes
import ./helpers/accounts { invited, joined, signed_in }
import ./helpers/cast { Cast, seen_bill, set_up_job }
import ./helpers/values { all_in, all_repeats, march, notes, run }
import ./job
import ./main { play }
import ./people { Position }
import ./requests { Asked }
import ./strikes

with scenarios

// This fails if a foreman can see or change what's another firm's, or if anyone can use what's for
// another role. It finds each export by itself, so list here only what's meant to be shared.
test "each route keeps firms and roles apart" {
  set_time_limit(5m)
  access_test.run(play_with_job, set_up_firm, [
    :shared("/_calls/account/join"),
    :shared("/_calls/reset/*"),
    :shared("/_calls/job/setup"),
    :shared("/_calls/road/lanes"),
    :shared("/_calls/requests/choices"),
  ])
}

// The test above lets a `:shared` route send anything. This one plays a scene twice, changing only
// a secret, and fails if any route then sends an outsider something different.
test "only a manager can tell what someone's email address is" {
  set_time_limit(5m)
  two_worlds.run(play, worlds => {
    (site, chief) = (Cast(), Position { role: :crew_chief })
    _ = worlds.secretly_either(
      owner: site.manager,
      outsiders: [site.abe, anonymous()],
      () => site.manager.post_call(Server.people.invite("Ann", "ann@example.com", chief)),
      () => site.manager.post_call(Server.people.invite("Ann", "amy@example.com", chief)),
    )
    _ = site.ask(site.abe, 100, 110)
  })
}

// What a role may use comes after `except`, so that a route that's added later is refused too.
const not_for_chiefs = """
  /_calls/people/* /_calls/firms/* /_calls/job/* /_calls/requests/* /_calls/disputes/*
  /_calls/revisions/*
  except /_calls/job/setup /_calls/disputes/waiting
  """

const not_for_managers = """
  /_calls/book/* /_calls/crew/* /_calls/strikes/* /_calls/requests/* /_calls/disputes/*
  except /_calls/book/list /_calls/disputes/uphold /_calls/disputes/waive /_calls/disputes/waiting
  """

fn play_with_job(scene: fn()) {
  play(() => {
    _ = set_up_job(signed_in("admin"))
    scene()
  })
}

// This is called for each of two firms, on one server.
fn set_up_firm(name: Str) -> Customer {
  (foreman, signed_out, manager) = (joined(name), joined("old-{name}"), signed_in("admin"))
  expect signed_out.post("/_calls/sign_out", "").status() == 204
  ((chief, _), (leaver, leaver_id)) =
    (invited("chief-{name}", :crew_chief), invited("left-{name}", :manager))

  // A call that only works once is only tried as someone whom the set-up has finished with.
  (idle_manager, _) = invited("idle-{name}", :manager)
  (idle_chief, _) = invited("idle-chief-{name}", :crew_chief)
  make_requests(name, foreman, chief, manager)
  current = manager.send(Server.job.setup()).revisions.size
  manager.send(Server.job.issue_revision(Seen.of(current), "Rev {current + 1}", ""))
  Customer {
    people: [foreman],
    staff: [copy manager, copy chief],  // They may see every firm's data.
    staff_only: [
      "/_calls/people/*", "/_calls/firms/*", "/_calls/book/*", "/_calls/crew/*",
      "/_calls/strikes/*", "/_calls/disputes/uphold", "/_calls/disputes/waive",
      "/_calls/job/set_road", "/_calls/job/add_kind", "/_calls/job/change_kind",
      "/_calls/job/issue_revision", "/_calls/revisions/*",
    ],
    refused: [
      (signed_out, "/_calls/account/me"),
      (idle_chief, not_for_chiefs),
      (idle_manager, not_for_managers),
    ],
    leavers: [(leaver, manager.new_call(Server.people.set_disabled(leaver_id, true)))],
  }
}

// Takes a request down each path. The test recognizes a leak by the firm's name in the notes.
fn make_requests(name: Str, foreman: TestClient, chief: TestClient, manager: TestClient) {
  setup = foreman.send(Server.job.setup())
  kind_id = copy setup.kinds[0].id
  order = Order { kind_id, run: run(100, 105), needed_by: march(9), note: "For {name}" }
  foreman.send(Server.requests.withdraw(ask(foreman, order, shown_as: :new)))
  chief.send(Server.crew.decline(ask(foreman, order, shown_as: :redesigned), "Not yet, {name}"))

  chief.send(Server.book.add(order.kind_id, order.run, notes(setup.revisions.size)))
  repeated = ask(foreman, order)
  chief.send(Server.crew.accept(repeated))
  chief.send(Server.crew.record(repeated.value.id, [], notes(setup.revisions.size)))
  id = repeated.value.id
  foreman.send(Server.disputes.dispute(seen_bill(foreman, id), "Not {name}"))
  manager.send(Server.disputes.uphold(seen_bill(foreman, id), "It was {name}"))
  manager.send(Server.disputes.waive(seen_bill(foreman, id), "It wasn't {name}"))
  chief.send(Server.strikes.strike(chief.send(Server.book.list()).size, "Wrong, {name}"))
  chief.send(Server.crew.record(id, [], notes(setup.revisions.size)))

  longer = Edit.of(order, Order { ..order, run: run(100, 106) })
  _ = foreman.send(
    Server.requests.change(ask(foreman, order).value.id, all_repeats(order.run, 20), longer)
  )
}

fn ask(foreman: TestClient, order: Order, shown_as: Class = :repeat) -> Seen<Asked> {
  id = foreman.send(Server.requests.send(all_in(shown_as, order.run, 20), order))
  Seen.of(Asked { id, order })
}
