// The kinds of stake, and what it costs to replace each.
import editing { Draft }
import /src/job { ListedKind }
import ../format { dollars }
import ../layout { Field, FormButtons, FormDialog }

pub view Kinds(all: List<ListedKind>) {
  <section id="kinds" class="card stack">
    <hgroup>
      <h2>"Kinds of stake"</h2><p>"The price is what a firm pays for each repeat."</p>
    </hgroup>
    if all.is_empty() {
      <p class="empty">"Add the kinds that the crew sets, such as slope stakes."</p>
    }
    <ul class="list">
      for listed in all { <KindRow listed={listed}/> }
    </ul>
    <form
      class="row"
      on.submit={
        _ = await Server.job.add_kind(form)
        form.reset()
      }
    >
      <div><input name="name" aria-label="New kind of stake" placeholder="Kind" required/></div>
      <div>
        <input
          name="price"
          aria-label="Its price to replace"
          placeholder="$ each"
          inputmode="decimal"
          required
        />
      </div>
      <button>"Add kind"</button>
    </form>
  </section>
}

view KindRow(listed: ListedKind) {
  var is_editing = false

  <li>
    <div>{listed.kind.name}</div>
    <span class="number">{dollars(listed.kind.price)}</span>
    <button class="ghost small" aria-label="Edit {listed.kind.name}" on.click={@is_editing = true}>
      "Edit"
    </button>
    if @is_editing {
      <KindEditor listed={listed} on.close={@is_editing = false}/>
    }
  </li>
}

view KindEditor(listed: ListedKind, on.close) {
  var draft = Draft.of(listed.kind)

  <FormDialog title="Edit a kind of stake" on.close={on.close()}>
    <form
      edits={edit @draft}
      key={listed.id}
      on.submit={
        await Server.job.change_kind(listed.id, form)
        on.close()
      }
    >
      <Field label="Name" value={edit @draft.name} required/>
      <Field
        label="Price to replace one, in dollars"
        inputmode="decimal"
        value={edit @draft.price}
        required
      />
      <p class="muted">"Requests that have already been sent keep their price."</p>
      <FormButtons on.cancel={on.close()}/>
    </form>
  </FormDialog>
}
