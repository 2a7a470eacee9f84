// The lemmas that get from a statement's lines to sums over the saved charges.
part of charges

spec fn is_sum_of(total: Total, lines: [Line]) -> Bool {
  opaque

  own = lines.filter(line => line.firm_id == total.firm_id)
  total.repeats == own.sum(line => line.repeats)
    and total.owed.units == own.sum(line => line.owed.units)
    and total.disputed.units
      == own.filter(line => line.standing is :disputed).sum(line => line.amount.units)
    and total.waived.units
      == own.filter(line => line.standing is :waived).sum(line => line.amount.units)
}

// Whether `lines` are all of that month, and have each of a firm's charges for it just once.
spec fn lists_firm(db: State, lines: [Line], firm_id: Str, month: time.YearMonth?) -> Bool {
  lines.all_distinct(line => line.id)
    and (every line in lines { is_as_saved(db, line) and is_in(db, line.id, month) })
    and every (id, stored) in db.charges.entries() {
      if stored.owner == firm_id and is_in(db, id, month) {
        any line in lines { line.id == id }
      }
    }
}

proof fn lines_add_up(db: State, lines: [Line], total: Total, month: time.YearMonth?) {
  require db.is_valid(), lists_firm(db, lines, total.firm_id, month)
  require is_sum_of(total, lines), db.firms.row(total.firm_id) == total.firm
  claim adds_up(db, total, month)

  own = lines.filter(line => line.firm_id == total.firm_id)
  column_adds_up(db, lines, total.firm_id, month, :repeats)
  column_adds_up(db, lines, total.firm_id, month, :owed)
  column_adds_up(db, lines, total.firm_id, month, :disputed)
  column_adds_up(db, lines, total.firm_id, month, :waived)
  prove total.repeats == own.sum(line => figure(db, line.id, :repeats))
  prove total.owed.units == own.sum(line => figure(db, line.id, :owed))
  standing_adds_up(db, own, :disputed, :disputed)
  standing_adds_up(db, own, :waived, :waived)
}

proof fn standing_adds_up(db: State, lines: [Line], standing: Standing, column: Column) {
  require (standing, column) is (:disputed, :disputed) | (:waived, :waived)
  require every line in lines { is_as_saved(db, line) }
  claim lines.filter(line => line.standing == standing).sum(line => line.amount.units)
    == lines.sum(line => figure(db, line.id, column))

  sum_same(
    lines,
    line => if line.standing == standing { line.amount.units } else { 0 },
    line => figure(db, line.id, column),
  )
}

proof fn column_adds_up(
  db: State,
  lines: [Line],
  firm_id: Str,
  month: time.YearMonth?,
  column: Column,
) {
  require db.is_valid(), lists_firm(db, lines, firm_id, month)
  claim lines.filter(line => line.firm_id == firm_id).sum(line => figure(db, line.id, column))
    == firm_total(db, firm_id, month, column)

  sums.same_sum(
    lines.map(line => line.id),
    db.charges.entries().map(row => row.0),
    id => firm_figure(db, id, firm_id, month, column),
  )
}

proof fn months_cover(db: State, firm_id: Str, months: [time.YearMonth]) {
  require months.all_distinct(it => it)
  require every (id, stored) in db.charges.entries() {
    if stored.owner == firm_id { db.day_set(id) is some(day) and months.has(day.year_month()) }
  }

  claim months_add_up(db, firm_id, months)

  prove every column: Column {
    months.sum(month => firm_total(db, firm_id, month, column))
      == firm_total(db, firm_id, none, column)
  } by {
    sum_by_rows_or_columns(
      months,
      db.charges.entries(),
      (month, row) => firm_figure(db, row.0, firm_id, month, column),
      month => firm_total(db, firm_id, month, column),
      row => firm_figure(db, row.0, firm_id, none, column),
    )
  }
}
