// Where a foreman asks for stakes or changes a request. The strip is drawn as they type.
import calls
import editing { Draft }
import locale
import router
import time
import /share/orders { Order, Quote }
import /share/points { Point, Run }
import /src/board
import /src/job { Setup }
import /src/requests { Preview }
import ../layout { Field, FormButtons, Shell }
import ./cost { Cost }
import ./strip { Reasons, StakeStrip, Tally }

// The parameters fill in the form, for asking again for an earlier request's stakes.
view NewRequest(
  kind: Text? = none,
  first: Point? = none,
  last: Point? = none,
) at "/requests/new" in Shell {
  live setup = await Server.requests.choices()
  var tomorrow: time.Date? = locale.local_date(Clock.now() + 24h)
  var draft = Draft<Order>.blank().preset((edit new) => {
    if kind is some(id) { new.kind_id.set(id) }
    if first is some(point) { new.run.first.set(point) }
    if last is some(point) { new.run.last.set(point) }
    if @tomorrow is some(day) { new.needed_by.set(day) }
  })

  live preview = Server.requests.preview(none, @draft.kind_id.text(), @draft.run.value())

  <title>"Ask for stakes"</title>
  <h1>"Ask for stakes"</h1>
  <form
    class="order"
    edits={edit @draft}
    key={1}
    on.submit={
      id = await Server.requests.send(shown_quote(@preview), form)
      router.push("/requests/{id}")
    }
  >
    <OrderBody order={edit @draft} setup={@setup} preview={@preview}>
      <FormButtons submit="Send request" on.cancel={router.push("/")}/>
    </OrderBody>
  </form>
}

view ChangeRequest(id: Text) at "/requests/{id}/change" in Shell {
  live setup = await Server.requests.choices()
  live detail = await Server.board.detail(id)
  var draft = Draft.of(@detail.summary.order)
  live preview = Server.requests.preview(id, @draft.kind_id.text(), @draft.run.value())

  <title>"Change a request"</title>
  <h1>"Change request #{@detail.summary.number}"</h1>
  <form
    class="order"
    edits={edit @draft}
    key={id}
    on.submit={
      await Server.requests.change(id, shown_quote(@preview), form)
      router.push("/requests/{id}")
    }
  >
    <OrderBody order={edit @draft} setup={@setup} preview={@preview}>
      <FormButtons on.cancel={router.push("/requests/{id}")}/>
    </OrderBody>
  </form>
}

// The server refuses a request that has any repeats but these, or has them at a higher price.
fn shown_quote(preview: Preview?) -> Quote? {
  if preview is some(:sorted(quote, _)) { quote } else { none }
}

// `children` are the form's buttons, which stay in view with the cost.
view OrderBody(edit order: Draft<Order>, setup: Setup, preview: Preview?, children: view()) {
  live latest = calls.keep_previous(preview)

  <div class="order-cards">
    <OrderFields order={edit @order} setup={setup}/>
    <div class="card stack" aria-busy={@latest.is_stale}><Answer preview={@latest.value}/></div>
  </div>
  <div class="card send-bar">
    <div aria-busy={@latest.is_stale}>
      if shown_quote(@latest.value) is some(quote) {
        <Cost firm="Your firm" repeats={quote.strip.count(:repeat)} price={quote.price}/>
      }
    </div>
    children()
  </div>
}

view OrderFields(edit order: Draft<Order>, setup: Setup) {
  <div class="card stack">
    <label>
      "Kind of stake"
      <select value={edit @order.kind_id} required>
        <option value="">"Choose a kind"</option>
        for listed in setup.kinds { <option value={listed.id}>{listed.kind.name}</option> }
      </select>
    </label>
    <div class="fields">
      <Field label="From point" inputmode="numeric" value={edit @order.run.first} required/>
      <Field label="To point" inputmode="numeric" value={edit @order.run.last} required/>
    </div>
    if setup.road is some(road) {
      <small class="muted">"{road.name} has points {road.run.label()}."</small>
    }
    <Field label="Needed by" type="date" value={edit @order.needed_by} required/>
    <label>
      "Note for the crew"
      <textarea value={edit @order.note} placeholder="Offsets, access, or what happened"></textarea>
    </label>
  </div>
}

view Answer(preview: Preview?) {
  match preview {
    some(:sorted(quote, reasons)) => {
      <Tally strip={quote.strip}/>
      <StakeStrip strip={quote.strip}/>
      <Reasons all={reasons}/>
    }
    some(:refused(why)) => <p class="alert warning" role="status">{why}</p>
    else => <p class="empty">
      "Choose a kind and its points, and you'll see which are new, redesigned or repeats before you send it."
    </p>
  }
}
