// Each of these plays a job twice, changing only something of Ridge Grading's, and fails if any
// reply to Abe or to a visitor differs.
import calls { Edit, Seen }
import server/scenarios { Reply, anonymous }
import server/two_worlds
import ./board
import ./crew
import ./disputes
import ./helpers/cast { Cast, seen_bill }
import ./helpers/values { all_repeats, march, notes, part, run }
import ./main { play }
import ./requests { Asked }
import ./strikes

with scenarios

// Points 100 to 109 have been set. `prepare` runs in both worlds and `secret` in one, which is
// given the id that `prepare` returned.
fn expect_hidden(prepare: concurrent fn(Cast) -> Text, secret: concurrent fn(Cast, Str) -> Reply) {
  two_worlds.run(play, worlds => {
    site = Cast()
    site.preset(100, 109)
    id = prepare(site)
    early = site.ask(site.abe, 100, 110)
    _ = worlds.secretly(
      owner: site.rita,
      outsiders: [site.abe, anonymous()],
      () => secret(site, id),
    )
    _ = site.abe.send(Server.board.detail(early.id))
    change_and_withdraw(site, early)
    own = seen_bill(site.abe, site.stake(site.abe, 100, 109))
    site.abe.send(Server.disputes.dispute(own, "No"))
  })
}

fn change_and_withdraw(site: Cast, asked: Asked) {
  shown = all_repeats(asked.order.run)
  _ = site.abe.send(Server.requests.change(asked.id, shown, Edit.of(asked.order, asked.order)))
  site.abe.send(Server.requests.withdraw(Seen.of(asked)))
}

fn charged(site: Cast) -> Text { site.stake(site.rita, 100, 105) }

test "a foreman can't tell whether another firm has a request" {
  set_time_limit(10m)
  expect_hidden(
    _ => "",
    (site, _) => site.rita.post_call(
      Server.requests.send(all_repeats(run(105, 115)), site.order(105, 115))
    ),
  )
}

test "a foreman can't tell whether another firm has a charge" {
  set_time_limit(10m)
  expect_hidden(
    _ => "",
    (site, _) => {
      // A day of its own would show if a reason named this trip.
      day_before = march(1).plus_days(-1) else panic("that's a date")
      site.chief.post_call(
        Server.crew.record(site.accept(site.rita, 100, 105), [], notes(1, day_before))
      )
    },
  )
}

test "a foreman can't tell whether another firm has a trouble spot" {
  set_time_limit(10m)
  expect_hidden(
    site => {
      _ = charged(site)
      site.accept(site.rita, 100, 105)
    },
    (site, id) => site.chief.post_call(Server.crew.record(id, [], notes())),
  )
}

test "a foreman can't tell that another firm's repeats were set under a later revision" {
  set_time_limit(10m)
  expect_hidden(
    site => {
      site.issue_rev_b(coverage: :parts([part(site.slope, 108, 120)]))
      site.accept(site.rita, 100, 105)
    },
    (site, id) => site.chief.post_call(Server.crew.record(id, [], notes(2))),
  )
}

test "a foreman can't tell whether their repeats were also replaced for another firm" {
  set_time_limit(10m)
  two_worlds.run(play, worlds => {
    site = Cast()
    site.preset(100, 109)
    (ridge, apex) = (site.accept(site.rita, 100, 105), site.accept(site.abe, 103, 110))
    _ = worlds.secretly(
      owner: site.rita,
      outsiders: [site.abe, anonymous()],
      () => site.chief.post_call(Server.crew.record(ridge, [], notes())),
    )
    _ = site.abe.send(Server.board.detail(apex))
    replaced = site.chief.send(Server.board.detail(apex)).replaced
    site.chief.send(Server.crew.record(apex, [], notes(), replaced))
    _ = site.abe.send(Server.board.detail(apex))
    change_and_withdraw(site, site.ask(site.abe, 100, 110))
  })
}

test "a foreman can't tell whether another firm's charge is disputed" {
  set_time_limit(10m)
  expect_hidden(
    site => charged(site),
    (site, id) => {
      site.rita.post_call(Server.disputes.dispute(seen_bill(site.rita, id), "Not us"))
    },
  )
}

test "a foreman can't tell whether another firm's charge is upheld" {
  set_time_limit(10m)
  expect_hidden(
    site => charged(site),
    (site, id) => {
      site.dispute(site.rita, id)
      site.manager.post_call(Server.disputes.uphold(seen_bill(site.rita, id), "It was"))
    },
  )
}

test "a foreman can't tell whether another firm's charge is waived" {
  set_time_limit(10m)
  expect_hidden(
    site => charged(site),
    (site, id) => {
      site.manager.post_call(Server.disputes.waive(seen_bill(site.rita, id), "Storm"))
    },
  )
}

test "a foreman can't tell whether another firm's charge is struck out" {
  set_time_limit(10m)
  expect_hidden(
    site => charged(site),
    (site, _) => site.chief.post_call(Server.strikes.strike(2, "Wrong")),
  )
}
