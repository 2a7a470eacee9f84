// The forms that write in the field book.
import editing { Draft }
import locale
import time
import /share/points { Run }
import /src/book { FieldNotes }
import /src/job { ListedRevision, Setup }
import ./layout { Field, FormButtons, FormDialog }

pub view EntryForm(setup: Setup, on.close) {
  var suggested = suggested_notes(setup.revisions.size, Clock.now())
  var draft = Draft<FieldNotes>.blank().preset((edit new) => new.set(@suggested))

  // The draft goes to the first parameter, and the named fields to the rest.
  fn add(notes: FieldNotes, kind_id: Text, run: Run) { await Server.book.add(kind_id, run, notes) }

  <FormDialog title="Stakes that nobody asked for" on.close={on.close()}>
    <form
      edits={edit @draft}
      key={1}
      on.submit={
        await add(form)
        on.close()
      }
    >
      <p class="muted">
        "Nobody is charged for these, but asking for them again will be a repeat."
      </p>
      <label>
        "Kind of stake"
        <select name="kind_id" required>
          for listed in setup.kinds { <option value={listed.id}>{listed.kind.name}</option> }
        </select>
      </label>
      <div class="fields">
        <Field label="From point" name="first" inputmode="numeric" required/>
        <Field label="To point" name="last" inputmode="numeric" required/>
      </div>
      <NotesFields notes={edit @draft} revisions={setup.revisions}/>
      <FormButtons submit="Record" on.cancel={on.close()}/>
    </form>
  </FormDialog>
}

// Keep this in a var, so that the choice stays put if a revision is issued while the form is open.
pub fn suggested_notes(revision: Int, now: Moment) -> FieldNotes {
  today = locale.local_date(now) else time.date(now)
  FieldNotes { revision, set_on: today, note: "" }
}

// `sorted_under` is the revision that a request's repeats go by, if these notes are for a request.
pub view NotesFields(
  edit notes: Draft<FieldNotes>,
  revisions: List<ListedRevision>,
  sorted_under: Int? = none,
) {
  <div class="fields">
    <label>
      "Revision used"
      <select value={edit @notes.revision} required>
        for revision in revisions { <option value={revision.number}>{revision.name}</option> }
      </select>
    </label>
    <Field label="Set on" type="date" value={edit @notes.set_on} required/>
  </div>
  if revisions.first_where(it => it.number == sorted_under) is some(own)
      and own.number < revisions.size {
    <p class="alert warning">
      "This was first recorded while {own.name} was the latest revision. If you choose another, nobody is charged for the stakes whose drawings differ in it."
    </p>
  } else if revisions.first() is some(latest) and @notes.revision.value() != latest.number {
    <p class="alert warning">
      "The latest revision is {latest.name}. With an older one, nobody is charged for the stakes whose drawings have changed since."
    </p>
  }
  <Field label="Note" value={edit @notes.note}/>
}
