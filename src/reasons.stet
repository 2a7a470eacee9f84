// Says why each point is in its class, so that a foreman can check a charge. A repeat's reason
// names only its first basis, since the later ones are some firm's repeats.
import time
import ../share/classes { Class, Strip }
import ../share/points { Run }
import ./drawings { Span }
import ./state { Entry, State }

pub data FirstSet { revision: Text, on: time.Date }

// Neighboring points that are in one class for the same reason.
pub data Reason { run: Run, class: Class, first_set: FirstSet?, current_revision: Text? }

// `entries` and `revision` are those that the strip was sorted by. A design change only
// `names_current` on the form, since later on it may be one because the crew used other drawings.
pub fn explain(
  db: State,
  kind_id: Str,
  strip: Strip,
  entries: [(Int, Entry)],
  revision: Int,
  names_current: Bool = false,
) -> List<Reason> {
  in_order = entries
    .map(((number, entry)) => (entry.place(db.book, number), entry))
    .sorted_by(((place, _)) => place)
    .map(((_, entry)) => entry)
  changes = db.changes(kind_id)
  var reasons = List<Reason>()
  for i, class in strip.classes {
    point = strip.run.first + i
    current = drawings.at(changes, point, revision)
    first_set = first_entry(in_order, kind_id, point, class, current).map(entry => FirstSet {
      revision: db.revision_name(entry.staking.revision),
      on: entry.set_on,
    })

    is_named = names_current and class is :redesigned
    current_revision: Text? = if is_named { db.revision_name(current.first) } else { none }
    reason = Reason { run: Run { first: point, last: point }, class, first_set, current_revision }
    if reasons.last() is some(last) and last == Reason { ..reason, run: last.run } {
      reasons[reasons.size - 1].run.last = point
    } else {
      reasons.push(reason)
    }
  }

  reasons
}

fn first_entry(entries: [Entry], kind_id: Str, point: Int, class: Class, current: Span) -> Entry? {
  if class is :new { return none }
  entries.first_where(entry => {
    entry.staking.did_set(kind_id, point)
      and (class is :redesigned or current.has(entry.staking.revision))
  })
}
