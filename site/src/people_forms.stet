// The forms that invite someone, and that change their name or their place on the job.
import editing { Draft }
import /src/firms { Firm }
import /src/people { Person, Position }
import /src/roles { Role }
import ./layout { Field, FormButtons, FormDialog, role_label }

pub view InviteForm(all_firms: List<Firm>, on.close) {
  var draft = Draft.of(Position { role: :foreman })

  <FormDialog title="New invitation" on.close={on.close()}>
    <form
      edits={edit @draft}
      key={1}
      on.submit={
        await Server.people.invite(form)
        on.close()
      }
    >
      <Field label="Their name" name="name" required autocomplete="off"/>
      <Field label="Their email" name="email" type="email" required autocomplete="off"/>
      <PositionFields position={edit @draft} all_firms={all_firms}/>
      <FormButtons submit="Invite" on.cancel={on.close()}/>
    </form>
  </FormDialog>
}

pub view NameEditor(person: Person, on.close) {
  var draft = Draft.of(person.name)

  <FormDialog title="Rename {person.name}" on.close={on.close()}>
    <form
      edits={edit @draft}
      key={person.id}
      on.submit={
        await Server.people.rename(person.id, form)
        on.close()
      }
    >
      <Field label="Name" value={edit @draft} required autocomplete="off"/>
      <FormButtons on.cancel={on.close()}/>
    </form>
  </FormDialog>
}

pub view PositionEditor(person: Person, all_firms: List<Firm>, on.close) {
  var draft = Draft.of(person.position)

  <FormDialog title={person.name} on.close={on.close()}>
    <form
      edits={edit @draft}
      key={person.id}
      on.submit={
        await Server.people.set_position(person.id, form)
        on.close()
      }
    >
      <PositionFields position={edit @draft} all_firms={all_firms}/>
      <FormButtons on.cancel={on.close()}/>
    </form>
  </FormDialog>
}

view PositionFields(edit position: Draft<Position>, all_firms: List<Firm>) {
  <label>
    "Their role"
    <select value={edit @position.role}>
      for role in Role.all key role { <option value={role}>{role_label(role)}</option> }
    </select>
  </label>
  if @position.role.value() is some(:foreman) {
    <label>
      "Their firm"
      <select value={edit @position.firm_id}>
        <option value="">"Choose a subcontractor"</option>
        for firm in all_firms { <option value={firm.id}>{firm.name}</option> }
      </select>
    </label>
  } else if @position.role.value() is some(:manager) {
    <p class="muted">"A project manager can demote or disable any other, including you."</p>
  }
}
