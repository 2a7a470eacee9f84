// The two tables of charges.
import fields
import locale
import time
import extra/data_table
import /share/money { Standing, Usd }
import /src/charges { Line, Total }
import ../badges { StandingBadge }
import ../format { dollars }

data TotalRow { firm_id: Text, firm: Text, repeats: Int, disputed: Usd, waived: Usd, owed: Usd }
TotalRow is fields.Fields

fn total_row(total: Total) -> TotalRow {
  Total { firm_id, firm, repeats, disputed, waived, owed } = total
  TotalRow { firm_id, firm, repeats, disputed, waived, owed }
}

pub view TotalTable(totals: List<Total>) {
  live columns = [
    data_table.column("firm", "Subcontractor", width: 240),
    data_table.column(
      "share",
      "Share of repeats",
      width: 300,
      cell_class: "wide-only",
      has_data: false,
    ),
    data_table.column("repeats", "Repeats"),
    data_table.column("disputed", "In dispute"),
    data_table.column("waived", "Waived"),
    data_table.column("owed", "Owed"),
  ]
  live rows = totals.map(total => total_row(total))
  live table = data_table.table(@rows, row => row.firm_id, @columns, is_paged: false)
  live all_repeats = max(1, totals.sum(total => total.repeats))

  <data_table.Table
    table={@table}
    label="Totals by subcontractor"
    empty="There are no subcontractors yet."
  >
    view cell(row, field) {
      match field {
        "share" => <Share fraction={F64(row.repeats) / F64(@all_repeats)}/>
        "disputed" => <span class.muted={row.disputed == 0}>{dollars(row.disputed)}</span>
        "waived" => <span class.muted={row.waived == 0}>{dollars(row.waived)}</span>
        "owed" => <strong>{dollars(row.owed)}</strong>
        else => "{@table.cell_text(row, field)}"
      }
    }
  </data_table.Table>
}

view Share(fraction: F64) {
  <div class="share">
    <div class="track"><div class="is-repeat" style.width="{100.0 * fraction}%"></div></div>
    <span class="muted">{locale.percent(fraction)}</span>
  </div>
}

data LineRow {
  id: Text,
  title: Text,
  firm: Text,
  set_on: time.Date,
  repeats: Int,
  amount: Usd,
  standing: Standing,
}

LineRow is fields.Fields

fn line_row(line: Line) -> LineRow {
  Line { id, firm, set_on, repeats, amount, standing, .. } = line
  title: Text = "{line.kind} {line.run.label()} #{line.number}"
  LineRow { id, title, firm, set_on, repeats, amount, standing }
}

fn standings() -> List<data_table.FilterOption> {
  Standing.all.map(it => data_table.FilterOption { value: it.name, label: it.label })
}

pub view LineTable(lines: List<Line>, shows_firms: Bool) {
  live columns = [
    data_table.column("title", "Request"),
    data_table.column("firm", "Firm", filter: shows_firms, hidden: not shows_firms),
    data_table.column("set_on", "Set on"),
    data_table.column("standing", "Status", options: standings(), cell_class: "card-top"),
    data_table.column("repeats", "Repeats"),
    data_table.column("amount", "Amount"),
  ]
  live rows = lines.map(line => line_row(line))
  live table = data_table.table(@rows, row => row.id, @columns, default_sort: "-set_on")

  <data_table.DataTable table={@table} label="Charges" empty="No repeats have been charged.">
    view cell(row, field) {
      match field {
        "title" => <a class="row-link" href="/requests/{row.id}">{row.title}</a>
        "set_on" => "{locale.date(row.set_on)}"
        "standing" => <StandingBadge standing={row.standing}/>
        "amount" if row.standing is :waived => <del class="muted">{dollars(row.amount)}</del>
        "amount" => "{dollars(row.amount)}"
        else => "{@table.cell_text(row, field)}"
      }
    }
  </data_table.DataTable>
}
