// What a foreman does: asks for stakes, and changes or withdraws a request while it's waiting.
import calls { Edit, Seen }
import server/backend { Tx, User }
import server/private_rows { Private }
import ../share/orders { Order, Quote }
import ../share/points { Run, label_all }
import ./access { Viewer }
import ./dates
import ./job
import ./reasons { Reason }
import ./sorting
import ./state { Request, State }

// This is several days' work for a crew, and as much as a strip can show.
const max_points = 500

// This is enough to ask for the longest road in 25 kinds of stake. Requests and their histories are
// never deleted, so without it one foreman could swamp the crew's list.
const max_daily_askings = 500

// A request as someone saw it when they decided on it.
pub data Asked { id: Text, order: Order }

pub type Preview = unfinished | refused(why: Text) | sorted(quote: Quote, reasons: List<Reason>)

// What the form offers. Only a foreman gets this, so nobody else is shown the form.
export query choices(user: User, db: State) -> job.Setup {
  _ = access.permit(db, user, :ask)
  job.setup(user, db)
}

// What would come of asking for these stakes. `run` is none until the foreman has typed one.
export query preview(user: User, db: State, own_id: Text?, kind_id: Text, run: Run?) -> Preview {
  claim if succeeds and result is :sorted(shown, _) {
    run is some(asked) and db.quote(kind_id, asked) == shown
  }

  viewer = access.permit(db, user, :ask)
  points = run else return :unfinished
  if kind_id.is_empty() { return :unfinished }
  quote = checked_quote(db, viewer, own_id, kind_id, points) catch refusal {
    return :refused(refusal.message)
  }

  entries = db.entries(kind_id)
  :sorted(
    copy quote,
    reasons.explain(db, kind_id, quote.strip, entries, quote.revision, names_current: true),
  )
}

// `shown` is the quote on the foreman's form, if one had come. Returns the request's id.
export mutation send(user: User, edit db: State, edit tx: Tx, shown: Quote?, order: Order) -> Text {
  viewer = access.permit(db, user, :ask)
  check_date(order, tx.now)
  quote = checked_quote(db, viewer, none, order.kind_id, order.run)
  check_is_agreed(quote, shown)
  check_pace(db, viewer, user.id, tx.now)

  firm_id = viewer.firm_id else panic("a foreman has a firm")
  number = db.requests.count_by(it => it.firm, firm_id) + 1
  var request = Request { number, order, quote, cutoff: db.cutoff(tx.now) }
  request.log(:asked, tx)
  id = tx.new_id()
  db.requests.insert(id, Private(firm_id, request))
  id
}

export mutation change(
  user: User,
  edit db: State,
  edit tx: Tx,
  id: Text,
  shown: Quote?,
  edited: Edit<Order>,
) -> Order {
  viewer = access.permit(db, user, :ask)
  var (firm_id, request) = viewer.request(db, id)
  check_is_waiting(request)
  order = edited.over(request.order)
  if order.needed_by != request.order.needed_by { check_date(order, tx.now) }

  quote = checked_quote(db, viewer, id, order.kind_id, order.run)
  check_is_agreed(quote, shown)
  check_pace(db, viewer, user.id, tx.now)
  request = Request { ..request, order, quote, cutoff: db.cutoff(tx.now) }
  request.log(:changed, tx)
  db.put_request(id, firm_id, request)
  order
}

export mutation withdraw(user: User, edit db: State, edit tx: Tx, seen: Seen<Asked>) {
  id = seen.value.id
  var (firm_id, request) = access.permit(db, user, :ask).request(db, id)
  check_is_waiting(request)
  seen.check_unchanged(Asked { id, order: request.order })
  request.status = :withdrawn
  request.log(:withdrew, tx)
  db.put_request(id, firm_id, request)
}

// `own_id` is the request that's being changed, if there is one.
fn checked_quote(db: State, viewer: Viewer, own_id: Str?, kind_id: Str, run: Run) -> Quote {
  claim if succeeds { db.quote(kind_id, run) == result }

  job.check_can_stake(db, kind_id, run)
  if run.size() > max_points {
    fail calls.invalid("Ask for up to {max_points} points at a time.")
  }

  // Otherwise two of a firm's foremen could ask for the same lost stake, and it would pay twice.
  for (id, _, other) in viewer.requests(db) {
    if id == own_id or not other.status.is_open or other.order.kind_id != kind_id { continue }
    both = other.order.run.shared_with(run) else continue
    fail calls.invalid(
      "Your firm's request #{other.number} already asks for these at {both.label()}."
    )
  }

  db.quote(kind_id, run) else panic("the kind has been checked")
}

fn check_is_agreed(quote: Quote, shown: Quote?) {
  claim succeeds == is_agreed(quote, shown)

  repeats = sorting.repeats_set(quote.strip, [])
  unseen = repeats.filter(point => shown?.strip.class_at(point) != :repeat)
  if not unseen.is_empty() {
    fail calls.invalid(
      "This now has a repeat at {label_all(unseen)}, which you weren't shown. Check it, and send it again."
    )
  }

  if not repeats.is_empty() and shown is some(form) and quote.price > form.price {
    fail calls.invalid(
      "Each repeat now costs ${quote.price}, which is more than you were shown. Check it, and send it again."
    )
  }
}

fn check_pace(db: State, viewer: Viewer, user_id: Str, now: Moment) {
  askings = viewer.requests(db).sum(((_, _, request)) => request.events.count(event => {
    event.step is :asked | :changed and event.user_id == user_id and event.at > now - 24h
  }))

  if askings >= max_daily_askings {
    fail calls.invalid(
      "You've sent or changed {max_daily_askings} requests in the last 24 hours. Try again later."
    )
  }
}

fn check_date(order: Order, now: Moment) {
  if order.needed_by < dates.earliest_today(now) {
    fail calls.invalid("That day has passed. Choose today or a later one.")
  }
}

fn check_is_waiting(request: Request) {
  match request.status {
    :waiting => {}
    :accepted | :staked =>
      fail calls.invalid("The crew has accepted this request, so it can't be changed.")
    :declined | :withdrawn => fail calls.invalid("This request has been {request.status.name}.")
  }
}

// ## What the claims mean

// Whether the form showed each of the quote's repeats, at that price or more.
pub spec fn is_agreed(quote: Quote, shown: Quote?) -> Bool {
  opaque

  every point: Int {
    if quote.strip.class_at(point) == :repeat {
      shown is some(form) and form.strip.class_at(point) == :repeat and quote.price <= form.price
    }
  }
}
