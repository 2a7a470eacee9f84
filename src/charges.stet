// The repeats that each firm has been charged for, and their totals.
import time
import server/backend { User }
import ../share/money { Standing, Usd }
import ../share/points { Run }
import ./access { Viewer }
import ./state { Request, State }

// One request's charge. `id` and `number` are the request's.
pub data Line {
  key id: Text,
  firm_id: Text,
  firm: Text,
  number: Int,
  kind: Text,
  run: Run,
  set_on: time.Date,
  repeats: Int,
  amount: Usd,
  standing: Standing,
  owed: Usd,
}

// `owed` includes what's disputed. `repeats` counts the waived ones too.
pub data Total {
  key firm_id: Text,
  firm: Text,
  repeats: Int,
  owed: Usd,
  disputed: Usd,
  waived: Usd,
}

// `months` has each month in which there's a charge, and `totals` begins with who owes most.
pub data Statement { months: List<time.YearMonth>, totals: List<Total>, lines: List<Line> }

// A charge belongs to the month in which its stakes were set. With no month, this covers the job.
export query statement(user: User, db: State, month: time.YearMonth?) -> Statement {
  viewer = access.permit(db, user, :see_job)
  all_lines = viewer.requests(db)
    .filter_map(((id, firm_id, request)) => line_for(db, viewer, id, firm_id, request))
  lines = all_lines.filter(line => month is none or line.set_on.year_month() == month)
  totals = viewer.firm_ids(db).map(id => total_for(id, db.firm_name(id), lines))
  Statement {
    months: Set.of(all_lines.map(line => line.set_on.year_month())).into_list().sorted(),
    totals: totals.sorted_by(total => (-total.owed.units, total.firm[..])),
    lines,
  }
}

fn line_for(db: State, viewer: Viewer, id: Str, firm_id: Str, request: Request) -> Line? {
  charge = try viewer.charge(db, id)
  entry = db.entry_for(request) else panic("only a staked request is charged")
  Line {
    id,
    firm_id,
    firm: db.firm_name(firm_id),
    number: request.number,
    kind: db.kind_name(request.order.kind_id),
    run: request.order.run,
    set_on: entry.set_on,
    repeats: charge.points.size,
    amount: charge.amount(),
    standing: charge.standing,
    owed: charge.owed(),
  }
}

fn total_for(firm_id: Str, firm: Str, lines: [Line]) -> Total {
  own = lines.filter(line => line.firm_id == firm_id)
  Total {
    firm_id,
    firm,
    repeats: own.sum(line => line.repeats),
    owed: own.sum(line => line.owed),
    disputed: own.filter(line => line.standing is :disputed).sum(line => line.amount),
    waived: own.filter(line => line.standing is :waived).sum(line => line.amount),
  }
}
