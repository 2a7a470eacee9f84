// Proves that a request is only saved with repeats that the page reports having shown on its form,
// and at no higher price.
import calls { Edit }
import server/backend { Tx, User }
import /share/orders { Order, Quote }
import ../requests
import ../state { State }

pub fn send_keeps_to_form(
  user: User,
  edit db: State,
  edit tx: Tx,
  shown: Quote?,
  order: Order,
) -> ProofOnly<Bool> {
  claim result

  id = requests.send(user, edit db, edit tx, shown, order) catch _ { return proof_only(true) }
  proof_only(is_saved_as_shown(db, id, order, shown))
}

pub fn change_keeps_to_form(
  user: User,
  edit db: State,
  edit tx: Tx,
  id: Text,
  shown: Quote?,
  edited: Edit<Order>,
) -> ProofOnly<Bool> {
  claim result

  order = requests.change(user, edit db, edit tx, id, shown, edited) catch _ {
    return proof_only(true)
  }

  proof_only(is_saved_as_shown(db, id, order, shown))
}

spec fn is_saved_as_shown(db: State, id: Str, order: Order, shown: Quote?) -> Bool {
  db.saved_request(id) is some(request)
    and request.order == order
    and requests.is_agreed(request.quote, shown)
}
