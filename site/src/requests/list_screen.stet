// The first screen: a firm's requests for its foremen, and everyone's for the crew and the manager.
import fields
import icons { Icon }
import locale
import time
import extra/data_table
import widgets/tabs
import /share/classes { Class }
import /share/money { Usd }
import /src/account
import /src/board { Summary }
import /src/disputes
import /src/job
import ../badges { StatusBadge }
import ../bar_part { BarPart }
import ../format { dollars, is_past }
import ../layout { Shell }

view ListScreen(edit open: Bool = true) at "/" in Shell {
  live me = await Server.account.me()
  live setup = await Server.job.setup()
  live dispute_count = await Server.disputes.waiting()
  live listed = await Server.board.list(@open)

  <title>"Requests"</title>
  <header>
    <hgroup>
      <h1>"Requests"</h1>
      <p>"What {@me.firm else "each subcontractor"} has asked the survey crew for."</p>
    </hgroup>
    if @me.allowed.has(:ask) and @setup.is_ready {
      <a class="button primary" href="/requests/new"><Icon name={icons.plus}/>"Ask for stakes"</a>
    }
  </header>
  if not @setup.is_ready {
    <p class="alert warning">
      "Stakes can't be asked for until the job has a road, a revision and a kind of stake. "
      if @me.allowed.has(:manage) { <a href="/job">"Set up the job"</a> }
    </p>
  }
  if @dispute_count > 0 {
    <p class="alert warning">
      <a href="/charges">
        "{@dispute_count.with_noun("dispute is", "disputes are")} waiting for your decision."
      </a>
    </p>
  }
  <tabs.Tabs
    id="requests"
    aria-label="Requests"
    items={[true, false]}
    selected={@open}
    on.select={@open = value}
  >
    view label(is_open) {
      if is_open { "Open" } else { "Closed" }
    }
  </tabs.Tabs>
  <tabs.Panel id="requests" class="stack">
    if @open { <Workload listed={@listed}/> }
    <RequestTable key={@open} listed={@listed} is_open={@open} shows_firms={@me.firm is none}/>
  </tabs.Panel>
}

view Workload(listed: List<Summary>) {
  <dl class="stats wide-only">
    <div><dt>"Waiting for the crew"</dt><dd>"{listed.count(it => it.status is :waiting)}"</dd></div>
    for class in Class.all key class {
      <div>
        <dt><span class="swatch is-{class.name}"></span>" {class.label} points"</dt>
        <dd>"{listed.sum(it => it.strip.count(class))}"</dd>
      </div>
    }
  </dl>
}

// What the table sorts and searches by. `position` is the request's place in the list.
data Row {
  position: Int,
  id: Text,
  title: Text,
  firm: Text,
  needed_by: time.Date,
  status: Text,
  cost: Usd,
}

Row is fields.Fields

fn rows_for(listed: [Summary]) -> List<Row> {
  List.filled_by(listed.size, position => {
    Summary { id, firm, number, kind, order, status, cost, .. } = listed[position]
    title: Text = "{kind} {order.run.label()} #{number}"
    Row { position, id, title, firm, needed_by: order.needed_by, status: status.label, cost }
  })
}

view RequestTable(listed: List<Summary>, is_open: Bool, shows_firms: Bool) {
  live columns = [
    data_table.column("title", "Stakes", cell_class: "wrap"),
    data_table.column("firm", "Firm", filter: shows_firms, hidden: not shows_firms),
    data_table.column("strip", "Points", has_data: false),
    data_table.column("needed_by", "Needed by"),
    data_table.column("status", "Status", filter: true, cell_class: "card-top"),
    data_table.column("cost", if is_open { "Max cost" } else { "Owed" }),
  ]
  live rows = rows_for(listed)
  live table = data_table.table(
    @rows,
    row => row.id,
    @columns,
    default_sort: if is_open { "needed_by" } else { "-needed_by" },
  )

  <data_table.DataTable
    table={@table}
    label="Requests"
    empty={if is_open { "There are no open requests." } else { "No request has been closed yet." }}
  >
    view cell(row, field) {
      if listed.get(row.position) is some(request) { <Cell request={request} field={field}/> }
    }
  </data_table.DataTable>
}

view Cell(request: Summary, field: Str) {
  var now = Clock.now()

  match field {
    "title" => <span>
      <a class="row-link" href="/requests/{request.id}">
        "{request.kind} {request.order.run.label()}"
      </a>
      <span class="muted">" #{request.number}"</span>
    </span>
    "firm" => "{request.firm}"
    "strip" => <SmallStrip request={request}/>
    "needed_by" => if request.status.is_open and is_past(request.order.needed_by, @now) {
      <strong class="danger">"{locale.date(request.order.needed_by)}, overdue"</strong>
    } else {
      "{locale.date(request.order.needed_by)}"
    }
    "status" => <StatusBadge status={request.status}/>
    else => <span class.muted={request.cost == 0}>{dollars(request.cost)}</span>
  }
}

view SmallStrip(request: Summary) {
  <div class="bar small-strip">
    for stretch in request.strip.unpack().stretches() key stretch.run.first {
      // The thinner go on top, so that one repeat among hundreds of points still shows.
      <BarPart
        run={stretch.run}
        whole={request.strip.run}
        words="{stretch.run.label()}: {stretch.class.label}"
        class="stretch is-{stretch.class.name}"
        style.z-index={request.strip.run.size() - stretch.run.size()}
      />
    }
  </div>
}
