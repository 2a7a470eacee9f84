// The requests, as each person may see them.
import time
import server/backend { User }
import ../share/classes { PackedStrip, Strip }
import ../share/money { Usd }
import ../share/orders { Order, Status, Step }
import ../share/points { Point }
import ./access { Offer, Viewer }
import ./disputes { Bill }
import ./drawings
import ./reasons { Reason }
import ./replacements { Replacement }
import ./roles
import ./sorting
import ./state { Entry, Request, State }

// An open request's cost is the most that it can come to, and a closed one's is what's owed.
pub data Summary {
  key id: Text,
  firm: Text,
  number: Int,
  kind: Text,
  order: Order,
  status: Status,
  strip: PackedStrip,
  cost: Usd,
}

pub data LoggedEvent { step: Step, person: Text, at: Moment, note: Text }

// What the crew did for a staked request.
pub data Outcome { set_on: time.Date, revision: Text, skipped: List<Point> }

// What a reopened request's last entry said, which is where its correction starts from.
pub data StruckEntry { revision: Int, set_on: time.Date, skipped: List<Point> }

// `revision` is the one that the request is sorted under.
pub data Detail {
  summary: Summary,
  strip: Strip,
  reasons: List<Reason>,
  revision: Int,
  price: Usd,
  outcome: Outcome?,
  struck: StruckEntry?,
  bill: Bill?,
  set_meanwhile: Int,
  replaced: List<Replacement>,
  events: List<LoggedEvent>,
  offers: List<Offer>,
}

export query list(user: User, db: State, is_open: Bool) -> List<Summary> {
  viewer = access.permit(db, user, :see_job)
  by_kind = db.records_by_kind()
  viewer.requests(db)
    .filter(((_, _, request)) => request.status.is_open == is_open)
    .map(((id, firm_id, request)) => {
      records = by_kind.get(request.order.kind_id) else panic("kinds aren't removed")
      summary(db, viewer, id, firm_id, request, db.strip_from(records, request))
    })
}

export query detail(user: User, db: State, id: Text) -> Detail {
  claim if succeeds {
    db.saved_request(id) is some(saved)
      and result.strip == db.strip_of(saved)
      and result.price == saved.quote.price
  }

  // The history has each saved line once, in order, with its person's name as it is today.
  claim if succeeds and db.is_valid() {
    lines = (db.saved_request(id)?.events else []) + (db.saved_charge(id)?.events else [])
    result.events.size == lines.size and every i, line in lines {
      LoggedEvent { step, person, at, note } = result.events[i]
      (step, at, note) == (line.step, line.at, line.note) and person == db.name_of(line.user_id)
    }
  }

  claim if succeeds and roles.with_rank(user.role) is :foreman { result.replaced.is_empty() }

  viewer = access.permit(db, user, :see_job)
  (firm_id, request) = viewer.request(db, id)
  charge = viewer.charge(db, id)
  strip = db.strip_of(request)
  entries = db.entries_within(request.order.kind_id, request.cutoff)
  is_told = request.status.is_open and viewer.allowed().has(:see_every_firm)
  replaced: List<Replacement> = if is_told { replacements.since_asked(db, request) } else { [] }
  Detail {
    summary: summary(db, viewer, id, firm_id, request, strip),
    reasons: reasons.explain(db, request.order.kind_id, strip, entries, request.quote.revision),
    set_meanwhile: count_set_meanwhile(db, request, strip, replaced),
    replaced,
    strip,
    revision: db.revision_for(request),
    price: request.quote.price,
    outcome: outcome(db, request),
    struck: if request.status is :accepted { struck_entry(db, id) } else { none },
    bill: charge.map(it => disputes.bill_for(id, it)),
    events: (request.events + (charge?.events else [])).map(event => {
      LoggedEvent {
        step: event.step,
        person: db.name_of(event.user_id),
        at: event.at,
        note: event.note,
      }
    }),
    offers: viewer.offers(request.status, charge?.standing),
  }
}

fn summary(
  db: State,
  viewer: Viewer,
  id: Str,
  firm_id: Str,
  request: Request,
  strip: Strip,
) -> Summary {
  Summary {
    id,
    firm: db.firm_name(firm_id),
    number: request.number,
    kind: db.kind_name(request.order.kind_id),
    order: request.order,
    status: request.status,
    strip: strip.pack(),
    cost: if request.status.is_open {
      request.quote.price * strip.count(:repeat)
    } else {
      viewer.charge(db, id)?.owed() else 0
    },
  }
}

fn outcome(db: State, request: Request) -> Outcome? {
  entry = try db.entry_for(request)
  Outcome {
    set_on: entry.set_on,
    revision: db.revision_name(entry.staking.revision),
    skipped: entry.staking.skipped,
  }
}

// The last entry that was written for this request.
pub fn struck_entry(db: State, id: Str) -> StruckEntry? {
  claim every number: Int {
    if is_last_entry(db, id, number) and db.book.row(number) is some(entry) {
      result == StruckEntry {
        revision: entry.staking.revision,
        set_on: entry.set_on,
        skipped: entry.staking.skipped,
      }
    }
  }

  last = try db.book.all().keys().last_where(number => db.book.get(number)?.request_id == id)
  Entry { staking, set_on, .. } = try db.book.get(last)
  StruckEntry { revision: staking.revision, set_on, skipped: staking.skipped }
}

pub spec fn is_last_entry(db: State, id: Str, number: Int) -> Bool {
  db.book.row(number)?.request_id == id
    and every later: Int { later <= number or db.book.row(later)?.request_id != id }
}

// How many of an open request's points have been set, from the current drawings, since it was sent.
// Of those that were set again, it counts just the `replaced` ones that the viewer is told of.
fn count_set_meanwhile(db: State, request: Request, strip: Strip, replaced: [Replacement]) -> Int {
  if not request.status.is_open { return 0 }
  afresh = db.quote(request.order.kind_id, request.order.run) else panic("kinds aren't removed")

  // A reopened request's repeats can be from older drawings than these.
  changes = db.changes(request.order.kind_id)
  first_set = sorting.repeats_set(afresh.strip, []).filter(point => {
    is_current = drawings.at(changes, point, afresh.revision).has(request.quote.revision)
    not (is_current and strip.class_at(point) == :repeat)
  })

  Set.of(first_set + replaced.map(it => it.point)).size
}
