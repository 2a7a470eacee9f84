// What happens today in the cases that NOTES.md puts to the owner. An answer may change any of
// them.
import calls { Edit }
import server/scenarios
import ./account
import ./board
import ./cast { Cast, notes }
import ./crew { result_of }
import ./main { play }
import ./requests
import ./sorting { letters, run }
import ./strikes

with scenarios

test "a request from a stale form can have other repeats than it showed, at no more cost" {
  play(() => {
    site = Cast()
    site.preset(100, 100)
    :sorted(shown, _) = site.rita.send(Server.requests.preview(none, site.slope, run(100, 101)))
      else panic("it's on the road")
    site.chief.send(Server.strikes.strike(1, "It was 101"))
    site.preset(101, 101)
    id = site.rita.send(Server.requests.send(shown.cost(), site.order(100, 101)))
    expect letters(shown.strip) == "RN" and result_of(site, id) == "NR 20.00"
  })
}

test "a request's history goes by today's names, and anyone can take another's" {
  play(() => {
    site = Cast()
    id = site.ask(site.rita, 100, 100).id
    _ = site.rita.send(Server.account.rename(Edit.of("Rita", "Cleo")))
    expect site.manager.send(Server.board.detail(id)).events[0].person == "Cleo"
  })
}
