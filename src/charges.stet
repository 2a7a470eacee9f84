// The repeats that each firm has been charged for, and their totals.
part proofs/charges

import time
import server/backend { User }
import ../share/money { Standing, Usd }
import ../share/points { Run }
import ./access
import ./losses { Loss, losses_for }
import ./proofs/sums
import ./state { State }

// One request's charge. `id` and `number` are the request's.
pub data Line {
  key id: Text,
  firm_id: Text,
  firm: Text,
  number: Int,
  kind: Text,
  run: Run,
  set_on: time.Date,
  repeats: Int,
  amount: Usd,
  standing: Standing,
  owed: Usd,
}

// `owed` includes what's disputed. `repeats` counts the waived ones too.
pub data Total {
  key firm_id: Text,
  firm: Text,
  repeats: Int,
  owed: Usd,
  disputed: Usd,
  waived: Usd,
}

// `months` has each month in which there's a charge, and `totals` begins with who owes most.
pub data Statement { months: List<time.YearMonth>, totals: List<Total>, lines: List<Line> }

// A charge belongs to the month in which its stakes were set. With no month, this covers the job.
export query statement(user: User, db: State, month: time.YearMonth?) -> Statement {
  // Each charge of that month which the user may see is listed once, as it's saved. No other is.
  claim if succeeds and db.is_valid() {
    every id: Text {
      (any line in result.lines { line.id == id })
        == (db.charges.row(id) is some(stored)
          and access.sees(db, user, stored.owner)
          and is_in(db, id, month))
    }
  }

  claim if succeeds { result.lines.all_distinct(line => line.id) }
  claim if succeeds {
    every line in result.lines { is_as_saved(db, line) }
  }

  // Each firm that the user may see has one total, which is the sum of that firm's own charges.
  claim if succeeds {
    result.totals.all_distinct(total => total.firm_id) and every id: Text {
      (any total in result.totals { total.firm_id == id })
        == (db.firms.has(id) and access.sees(db, user, id))
    }
  }

  claim if succeeds and db.is_valid() {
    every total in result.totals { adds_up(db, total, month) }
  }

  // The months that are offered add up to the whole job, for each firm and in each column.
  claim if succeeds and db.is_valid() {
    every total in result.totals { months_add_up(db, total.firm_id, result.months) }
  }

  viewer = access.permit(db, user, :see_job)
  all_lines = losses_for(db, viewer).map(loss => line_for(db, loss))
  months = months_of(all_lines)
  lines = all_lines.into_filtered(line => month is none or line.set_on.year_month() == month)
  totals = totals_for(db, viewer.firm_ids(db), lines)
  prove every total in totals {
    if db.is_valid() {
      adds_up(db, total, month) and months_add_up(db, total.firm_id, months)
    }
  } by {
    prove viewer.may_see(total.firm_id)
    lines_add_up(db, lines, total, month)
    months_cover(db, total.firm_id, months)
  }

  Statement { months, totals, lines }
}

fn line_for(db: State, loss: Loss) -> Line {
  Line {
    id: loss.id,
    firm_id: loss.firm_id,
    firm: db.firm_name(loss.firm_id),
    number: loss.number,
    kind: db.kind_name(loss.kind_id),
    run: loss.run,
    set_on: loss.set_on,
    repeats: loss.charge.points.size,
    amount: loss.charge.amount(),
    standing: loss.charge.standing,
    owed: loss.charge.owed(),
  }
}

fn months_of(lines: [Line]) -> List<time.YearMonth> {
  claim result.all_distinct(month => month)
  claim every line in lines { result.has(line.set_on.year_month()) }

  Set.of(lines.map(line => line.set_on.year_month())).into_list().sorted()
}

fn totals_for(db: State, firm_ids: [Text], lines: [Line]) -> List<Total> {
  claim if firm_ids.all_distinct(id => id) { result.all_distinct(total => total.firm_id) }
  claim every id in firm_ids {
    any total in result { total.firm_id == id }
  }

  claim every total in result {
    firm_ids.has(total.firm_id)
      and db.firms.row(total.firm_id) == total.firm
      and is_sum_of(total, lines)
  }

  totals = firm_ids.map(id => total_for(id, db.firm_name(id), lines))
  totals.sorted_by(total => (-total.owed.units, total.firm[..]))
}

fn total_for(firm_id: Str, firm: Str, lines: [Line]) -> Total {
  claim result.firm_id == firm_id and result.firm == firm and is_sum_of(result, lines)

  own = lines.filter(line => line.firm_id == firm_id)
  Total {
    firm_id,
    firm,
    repeats: own.sum(line => line.repeats),
    owed: own.sum(line => line.owed),
    disputed: own.filter(line => line.standing is :disputed).sum(line => line.amount),
    waived: own.filter(line => line.standing is :waived).sum(line => line.amount),
  }
}

// ## What the claims mean
// These work from the saved rows, and share no arithmetic with the code above.

type Column = repeats | amount | owed | disputed | waived

// What one charge adds to a column, in stakes or in cents.
spec fn figure(db: State, id: Str, column: Column) -> Int {
  charge = db.saved_charge(id) else return 0
  cents = charge.price.units * charge.points.size
  match (column, charge.standing) {
    (:repeats, _) => charge.points.size
    (:amount, _)
      | (:owed, :charged | :disputed | :upheld)
      | (:disputed, :disputed)
      | (:waived, :waived) => cents
    else => 0
  }
}

spec fn is_in(db: State, id: Str, month: time.YearMonth?) -> Bool {
  month is none or db.day_set(id)?.year_month() == month
}

spec fn is_as_saved(db: State, line: Line) -> Bool {
  db.requests.row(line.id)?.owner == line.firm_id
    and db.firms.row(line.firm_id) == line.firm
    and db.saved_charge(line.id)?.standing == line.standing
    and db.day_set(line.id) == line.set_on
    and line.repeats == figure(db, line.id, :repeats)
    and line.amount.units == figure(db, line.id, :amount)
    and line.owed.units == figure(db, line.id, :owed)
}

// One column of a firm's total, added up over every charge that's saved.
spec fn firm_total(db: State, firm_id: Str, month: time.YearMonth?, column: Column) -> Int {
  db.charges.entries().sum(((id, _)) => firm_figure(db, id, firm_id, month, column))
}

spec fn firm_figure(
  db: State,
  id: Str,
  firm_id: Str,
  month: time.YearMonth?,
  column: Column,
) -> Int {
  if db.charges.row(id)?.owner == firm_id and is_in(db, id, month) {
    figure(db, id, column)
  } else {
    0
  }
}

spec fn adds_up(db: State, total: Total, month: time.YearMonth?) -> Bool {
  opaque

  db.firms.row(total.firm_id) == total.firm
    and total.repeats == firm_total(db, total.firm_id, month, :repeats)
    and total.owed.units == firm_total(db, total.firm_id, month, :owed)
    and total.disputed.units == firm_total(db, total.firm_id, month, :disputed)
    and total.waived.units == firm_total(db, total.firm_id, month, :waived)
}

spec fn months_add_up(db: State, firm_id: Str, months: [time.YearMonth]) -> Bool {
  opaque

  every column: Column {
    months.sum(month => firm_total(db, firm_id, month, column))
      == firm_total(db, firm_id, none, column)
  }
}
