// One foreman mustn't be able to swamp the crew's list, or the server's disk.
import calls { Edit, Seen }
import server/scenarios { wait }
import ../share/orders { Order }
import ./cast { Cast }
import ./main { play }
import ./people { invited }
import ./requests

with scenarios

const enough = "You've sent or changed 500 requests in the last 24 hours. Try again later."

test "a foreman can't change a request without end" {
  set_time_limit(5m)
  play(() => {
    site = Cast()
    asked = site.ask(site.rita, 100, 100)
    saving = Server.requests.change(asked.id, 0, Edit.of(asked.order, asked.order))
    for _ in 1..500 { _ = site.rita.send(saving) }
    expect site.rita.send(saving) fails e and e.message == enough
  })
}
