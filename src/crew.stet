// What the crew chief does with a request.
import calls { Seen }
import server/backend { Tx, User }
import server/private_rows { Private }
import ../share/orders { Explanation, Status }
import ./access
import ./requests { Asked }
import ./state { State }

const changed = "The foreman has just changed this request. Look it over, and try again."

export mutation accept(user: User, edit db: State, edit tx: Tx, seen: Seen<Asked>) {
  id = seen.value.id
  var (firm_id, request) = access.permit(db, user, :stake).request(db, id)
  if request.status is not :waiting { fail too_late(request.status) }
  seen.check_unchanged(Asked { id, order: request.order }, changed)
  request.status = :accepted
  request.log(:accepted, tx)
  db.requests.put(id, Private(firm_id, request))
}

// The crew can also decline a request that it has accepted, which is how one is called off.
export mutation decline(
  user: User,
  edit db: State,
  edit tx: Tx,
  seen: Seen<Asked>,
  why: Explanation,
) {
  id = seen.value.id
  var (firm_id, request) = access.permit(db, user, :stake).request(db, id)
  if not request.status.is_open { fail too_late(request.status) }
  seen.check_unchanged(Asked { id, order: request.order }, changed)
  request.status = :declined
  request.log(:declined, tx, why)
  db.requests.put(id, Private(firm_id, request))
}

fn too_late(status: Status) -> calls.CallError {
  calls.invalid("This request has already been {status.name}.")
}
