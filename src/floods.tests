// One foreman mustn't be able to swamp the crew's list, or the server's disk.
import calls { Edit, Seen }
import server/scenarios { wait }
import ../share/points { Point }
import ./helpers/accounts { invited }
import ./helpers/cast { Cast, fresh_job }
import ./main { play }
import ./requests { Asked }

with scenarios

const enough = "You've sent or changed 500 requests in the last 24 hours. Try again later."

type Flood = sends | sends_and_withdraws | changes

// `first` is for point 0, and nobody has asked for `point`.
fn add_to(flood: Flood, site: Cast, first: Asked, point: Point) {
  match flood {
    :sends => _ = site.ask(site.rita, point, point)
    :sends_and_withdraws =>
      site.rita.send(Server.requests.withdraw(Seen.of(site.ask(site.rita, point, point))))
    :changes =>
      _ = site.rita.send(Server.requests.change(first.id, none, Edit.of(first.order, first.order)))
  }
}

test "in any mix, a foreman can send or change 500 requests in a day, and no more" {
  set_time_limit(5m)
  play(() => {
    site = fresh_job()
    mix: List<Flood> = if each(true, false) { Flood.all } else { [:changes] }
    first = site.ask(site.rita, 0, 0)
    for point in 1..500 { add_to(mix[point % mix.size], site, first, point) }
    wait(23h)
    for flood in Flood.all {
      expect add_to(flood, site, first, 500) fails e and e.message == enough
    }

    // That doesn't stop the rest of their firm, and it wears off.
    _ = site.ask(invited("Ray", firm: "Ridge Grading").0, 500, 500)
    wait(2h)
    for at, flood in Flood.all { add_to(flood, site, first, 501 + at) }
  })
}
