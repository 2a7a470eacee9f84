// Gathers the saved charges that someone may see, for the totals and for the trouble spots.
import time
import ../share/points { Run }
import ./access { Viewer }
import ./state { Charge, Request, State }

// The stakes that were replaced for one request, and the charge for them. `id`, `number` and `run`
// are the request's.
pub data Loss {
  id: Text,
  firm_id: Text,
  number: Int,
  kind_id: Text,
  run: Run,
  set_on: time.Date,
  charge: Charge,
}

// The oldest request's comes first.
pub fn losses_for(db: State, viewer: Viewer) -> List<Loss> {
  claim every loss in result { loss.is_as_saved(db) and viewer.may_see(loss.firm_id) }
  claim result.all_distinct(loss => loss.id)
  claim if db.is_valid() {
    every (id, stored) in db.charges.entries() {
      if viewer.may_see(stored.owner) {
        any loss in result { loss.id == id }
      }
    }
  }

  // proofs/privacy.stet can follow a charge that's read in `map`, but not in `filter_map`.
  asked = viewer.requests(db)
  found = asked.map(((id, firm_id, request)) => loss_for(db, viewer, id, firm_id, request))
  without_gaps(found)
}

fn loss_for(db: State, viewer: Viewer, id: Str, firm_id: Str, request: Request) -> Loss? {
  charge = try viewer.charge(db, id)
  entry = db.entry_for(request) else panic("only a staked request is charged")
  Loss {
    id,
    firm_id,
    number: request.number,
    kind_id: request.order.kind_id,
    run: request.order.run,
    set_on: entry.set_on,
    charge,
  }
}

// `filter_map` would copy every charge's points, and this moves them.
fn without_gaps(take found: List<Loss?>) -> List<Loss> {
  claim identical(result, (old found).filter_map(loss => loss))
  claim if have_distinct_ids(old found) { result.all_distinct(loss => loss.id) }

  var losses = List<Loss>()
  for done, maybe in take found {
    invariant identical(losses, (old found)[..done].filter_map(loss => loss))
    invariant every loss in losses {
      any i in 0..done { (old found)[i]?.id == loss.id }
    }

    invariant if have_distinct_ids(old found) { losses.all_distinct(loss => loss.id) }

    if take maybe is some(loss) { losses.push(loss) }
  }

  losses
}

// ## What the claims mean

pub spec fn Loss.is_as_saved(self, db: State) -> Bool {
  db.requests.row(@id)?.owner == @firm_id
    and db.saved_request(@id)?.order.kind_id == @kind_id
    and db.day_set(@id) == @set_on
    and identical(db.saved_charge(@id), some(@charge))
}

spec fn have_distinct_ids(found: [Loss?]) -> Bool {
  every i in 0..found.size {
    every j in 0..i { found[i] is none or found[i]?.id != found[j]?.id }
  }
}
