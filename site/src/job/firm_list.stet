// The manager's list of subcontractors.
import editing { Draft }
import /src/firms { Firm }
import ../layout { Field, FormButtons, FormDialog }

pub view Firms(all: List<Firm>) {
  <section id="firms" class="card stack">
    <hgroup><h2>"Subcontractors"</h2><p>"Repeats are totaled for each of these."</p></hgroup>
    if all.is_empty() {
      <p class="empty">"Add the firms whose foremen will ask for stakes."</p>
    }
    <ul class="list">
      for firm in all { <FirmRow firm={firm}/> }
    </ul>
    <form
      class="row"
      on.submit={
        _ = await Server.firms.add(form)
        form.reset()
      }
    >
      <div>
        <input name="name" aria-label="New subcontractor" placeholder="Firm's name" required/>
      </div>
      <button>"Add subcontractor"</button>
    </form>
  </section>
}

view FirmRow(firm: Firm) {
  var is_editing = false

  <li>
    <div>{firm.name}</div>
    <button class="ghost small" aria-label="Rename {firm.name}" on.click={@is_editing = true}>
      "Rename"
    </button>
    if @is_editing { <FirmEditor firm={firm} on.close={@is_editing = false}/> }
  </li>
}

view FirmEditor(firm: Firm, on.close) {
  var draft = Draft.of(firm.name)

  <FormDialog title="Rename a subcontractor" on.close={on.close()}>
    <form
      edits={edit @draft}
      key={firm.id}
      on.submit={
        await Server.firms.rename(firm.id, form)
        on.close()
      }
    >
      <Field label="Name" value={edit @draft} required/>
      <FormButtons on.cancel={on.close()}/>
    </form>
  </FormDialog>
}
