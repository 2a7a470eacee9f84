// The field book, for the crew and the manager.
import fields
import locale
import time
import extra/data_table
import /src/account
import /src/book { ListedEntry }
import /src/job
import /src/strikes
import ./book_forms { EntryForm }
import ./explained_button { ExplainedButton }
import ./layout { Shell }

data Row {
  number: Int,
  set_on: time.Date,
  kind: Text,
  points: Text,
  set_count: Int,
  revision: Text,
  chief: Text,
  note: Text,
  request_id: Text?,
  is_struck: Bool,
}

Row is fields.Fields

fn row_for(entry: ListedEntry) -> Row {
  ListedEntry {
    number,
    set_on,
    kind,
    run,
    set_count,
    revision,
    chief,
    note,
    request_id,
    is_struck,
  } = entry

  Row {
    number,
    set_on,
    kind,
    points: run.label(),
    set_count,
    revision,
    chief,
    note,
    request_id,
    is_struck,
  }
}

view BookScreen() at "/book" in Shell {
  live me = await Server.account.me()
  live setup = await Server.job.setup()
  live entries = await Server.book.list()
  var is_adding = false

  <title>"Field book"</title>
  <header>
    <hgroup>
      <h1>"Field book"</h1>
      <p>"Every stake that the crew has set. Each new request is compared with this."</p>
    </hgroup>
    if @me.allowed.has(:stake) {
      <button on.click={@is_adding = true}>"Record other stakes"</button>
    }
  </header>
  <BookTable rows={@entries.map(entry => row_for(entry))} may_strike={@me.allowed.has(:stake)}/>
  if @is_adding {
    <EntryForm setup={@setup} on.close={@is_adding = false}/>
  }
}

view BookTable(rows: List<Row>, may_strike: Bool) {
  live columns = [
    data_table.column("number", "Entry"),
    data_table.column("set_on", "Set on"),
    data_table.column("kind", "Kind", filter: true),
    data_table.column("points", "Points"),
    data_table.column("set_count", "Stakes set"),
    data_table.column("revision", "Revision", filter: true),
    data_table.column("chief", "Crew chief"),
    data_table.column("note", "Note", sortable: false, cell_class: "wrap"),
    data_table.actions_column("Actions", width: 88),
  ]
  live table = data_table.table(rows, row => "{row.number}", @columns, default_sort: "-number")

  <data_table.DataTable table={@table} label="Field book" empty="No stakes have been recorded yet.">
    view cell(row, field) {
      match field {
        "set_on" => "{locale.date(row.set_on)}"
        "actions" => if may_strike and not row.is_struck { <StrikeButton row={row}/> }
        "kind" | "points" | "set_count" | "revision" if row.is_struck => <del class="muted">
          "{@table.cell_text(row, field)}"
        </del>
        "points" if row.request_id is some(id) => <a href="/requests/{id}">{row.points}</a>
        else => "{@table.cell_text(row, field)}"
      }
    }
  </data_table.DataTable>
}

view StrikeButton(row: Row) {
  <ExplainedButton
    class="ghost small"
    aria-label="Strike entry {row.number}"
    label="Strike"
    title="Strike out {row.kind} {row.points}"
    on.explain={await Server.strikes.strike(row.number, value)}
  >
    "It stays in the book, but its stakes no longer count as set."
    if row.request_id is not none {
      " Its request is reopened for you to record again, and has no charge until you do. Any dispute or ruling carries over."
    }
  </ExplainedButton>
}
