// What happens today in the cases that NOTES.md puts to the owner. An answer may change any of
// them.
import calls { Edit }
import server/scenarios
import ./account
import ./board
import ./cast { Cast, notes }
import ./crew { result_of }
import ./main { play }
import ./requests
import ./sorting { letters, run }
import ./strikes

with scenarios

test "a request's history goes by today's names, and anyone can take another's" {
  play(() => {
    site = Cast()
    id = site.ask(site.rita, 100, 100).id
    _ = site.rita.send(Server.account.rename(Edit.of("Rita", "Cleo")))
    expect site.manager.send(Server.board.detail(id)).events[0].person == "Cleo"
  })
}
