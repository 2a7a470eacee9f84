// The requests, as each person may see them.
import server/backend { User }
import ../share/classes { Stretch }
import ../share/money { Usd }
import ../share/orders { Order, Status }
import ./access
import ./state { Request, State }

pub data Summary {
  key id: Text,
  firm: Text,
  number: Int,
  kind: Text,
  order: Order,
  status: Status,
  stretches: List<Stretch>,
  cost: Usd,
}

export query list(user: User, db: State, is_open: Bool) -> List<Summary> {
  visible = access.permit(db, user, :see_job).requests(db)
  visible.filter_map(((id, firm_id, request)) => {
    if request.status.is_open == is_open { some(summary(db, id, firm_id, request)) } else { none }
  })
}

fn summary(db: State, id: Str, firm_id: Str, request: Request) -> Summary {
  strip = db.strip_of(request)
  Summary {
    id,
    firm: db.firm_name(firm_id),
    number: request.number,
    kind: db.kind_name(request.order.kind_id),
    order: request.order,
    status: request.status,
    stretches: strip.stretches(),
    cost: if request.status.is_open { request.quote.price * strip.count(:repeat) } else { 0 },
  }
}
