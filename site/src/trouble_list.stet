// The runs of stakes that keep getting lost, worst first.
import fields
import locale
import time
import extra/data_table
import /share/money { Usd }
import /src/trouble { Spot, TroubleSpots }
import ./format { dollars }

data SpotRow { id: Text, stakes: Text, times: Int, last_on: time.Date, owed: Usd }
SpotRow is fields.Fields

fn spot_row(spot: Spot) -> SpotRow {
  Spot { kind_id, kind, run, times, last_on, owed } = spot
  SpotRow { id: "{kind_id} {run.first}", stakes: "{kind} {run.label()}", times, last_on, owed }
}

// `firm` is a foreman's, whose charges are the only ones counted.
pub view TroubleList(spots: TroubleSpots, firm: Text?) {
  <section id="trouble" class="card stack">
    <hgroup>
      <h2>"Trouble spots"</h2>
      <p>
        if firm is some(name) {
          "Stakes that were replaced at least twice for {name}, anywhere on the job. Other firms' charges aren't counted."
        } else {
          "Stakes that were replaced at least twice, anywhere on the job."
        }
      </p>
    </hgroup>
    if spots.worst.is_empty() {
      <p class="empty">"There are no trouble spots."</p>
    } else {
      <SpotTable spots={spots.worst}/>
    }
    if spots.more > 0 {
      <p class="muted">
        if spots.more == 1 {
          "There is 1 more."
        } else {
          "There are {spots.more.with_commas()} more."
        }
      </p>
    }
  </section>
}

// Sorting just these ten by another column would suggest that they lead in that one too.
view SpotTable(spots: List<Spot>) {
  live columns = [
    data_table.column("stakes", "Stakes", sortable: false, cell_class: "wrap"),
    data_table.column("times", "Replaced", sortable: false, cell_class: "card-top"),
    data_table.column("last_on", "Last replaced", sortable: false),
    data_table.column("owed", "Owed", sortable: false),
  ]
  live rows = spots.map(spot => spot_row(spot))
  live table = data_table.table(@rows, row => row.id, @columns)

  <data_table.Table table={@table} label="Trouble spots">
    view cell(row, field) {
      match field {
        "times" => <strong>"{row.times.with_commas()} times"</strong>
        "last_on" => "{locale.date(row.last_on)}"
        "owed" => "{dollars(row.owed)}"
        else => "{@table.cell_text(row, field)}"
      }
    }
  </data_table.Table>
}
