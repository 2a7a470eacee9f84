import calls { Edit, Seen }
import server/scenarios
import ./account { signed_in }
import ./cast { Cast, all_repeats, every_kind, notes, part }
import ./main { play }
import ./requests { reprice_slope }
import ./sorting { run }
import ./strikes
import ./book

with scenarios

fn effect_of(site: Cast, coverage: Coverage) -> (Int, Int, Usd) {
  :would(effect) = site.manager.send(Server.revisions.forecast(coverage)) else panic("it's refused")
  (effect.outdated, effect.freed, effect.worth)
}

test "a forecast counts each stake once, and each request's repeats at its own price" {
  play(() => {
    site = Cast()
    site.preset(100, 109)
    site.preset(105, 109)
    site.chief.send(Server.book.add(site.curb, run(108, 111), notes()))
    _ = site.ask(site.rita, 100, 112)
    reprice_slope(site, 7)
    _ = site.accept(site.abe, 108, 109)
    site.abe.send(Server.requests.withdraw(Seen.of(site.ask(site.abe, 100, 105))))
    expect effect_of(site, :whole_job) == (14, 12, 214)
    expect effect_of(site, :parts([part(site.slope, 107, 120), every_kind(109, 110)])) == (5, 5, 74)
    expect effect_of(site, :parts([part(site.curb, 100, 107)])) == (0, 0, 0)
  })
}

test "a forecast leaves out charges and reopened requests, which a revision doesn't free" {
  play(() => {
    site = Cast()
    site.preset(100, 109)
    _ = site.stake(site.rita, 100, 104)
    _ = site.stake(site.abe, 105, 109)
    site.chief.send(Server.strikes.strike(3, "A slip"))
    expect effect_of(site, :whole_job) == (10, 0, 0)
  })
}

test "a forecast counts the stakes that are on the map, and the repeats wherever they are" {
  play(() => {
    site = Cast()
    site.preset(100, 109)
    _ = site.ask(site.rita, 100, 109)
    site.set_road(106, 300)
    expect effect_of(site, :whole_job) == (4, 10, 200)
  })
}

test "a job with nothing in it has a forecast too" {
  play(() => {
    expect signed_in("admin").send(Server.revisions.forecast(some(:whole_job))) == :would(Effect {})
  })
}
