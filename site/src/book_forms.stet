// The forms that write in the field book.
import locale
import /src/book
import /src/job { ListedRevision, Setup }
import ./layout { Field, FormButtons, FormDialog }

pub view EntryForm(setup: Setup, on.close) {
  <FormDialog title="Stakes that nobody asked for" on.close={on.close()}>
    // allow(unchecked-edit): It only adds an entry, and suggests today and the current revision.
    <form
      on.submit={
        await Server.book.add(form)
        on.close()
      }
    >
      <p class="muted">
        "Nobody is charged for these, but asking for them again will be a repeat."
      </p>
      <label>
        "Kind of stake"
        <select name="kind_id" required>
          for listed in setup.kinds { <option value={listed.id}>{listed.kind.name}</option> }
        </select>
      </label>
      <div class="fields">
        <Field label="From point" name="first" inputmode="numeric" required/>
        <Field label="To point" name="last" inputmode="numeric" required/>
      </div>
      <NotesFields revisions={setup.revisions}/>
      <FormButtons submit="Record" on.cancel={on.close()}/>
    </form>
  </FormDialog>
}

// The fields of a book.FieldNotes.
pub view NotesFields(revisions: List<ListedRevision>) {
  // This is a var so that the choice stays put if a revision is issued while the form is open.
  var used: Int = revisions.size
  var today = locale.local_date(Clock.now())

  <div class="fields">
    <label>
      "Revision used"
      <select name="revision" value={edit @used} required>
        for revision in revisions { <option value={revision.number}>{revision.name}</option> }
      </select>
    </label>
    <Field label="Set on" name="set_on" type="date" value={@today} required/>
  </div>
  if revisions.first() is some(current) and current.number != @used {
    <p class="alert warning">
      "The current revision is {current.name}. Nobody is charged for stakes from an older one."
    </p>
  }
  <Field label="Note" name="note"/>
}
