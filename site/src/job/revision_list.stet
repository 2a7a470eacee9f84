// The revisions of the drawings.
import calls
import locale
import /src/job { ListedRevision }
import ../layout { Field, FormButtons, FormDialog }

pub view Revisions(all: List<ListedRevision>) {
  var is_issuing = false

  <section id="revisions" class="card stack">
    <hgroup>
      <h2>"Drawing revisions"</h2><p>"Only stakes set from the current one can be repeats."</p>
    </hgroup>
    if all.is_empty() {
      <p class="empty">"Issue the drawings that the job starts with."</p>
    }
    <ul class="list">
      for revision in all {
        <li>
          <div><strong>{revision.name}</strong><small>{revision.summary}</small></div>
          if revision.number == all.size { <span class="badge success">"Current"</span> }
          <span class="muted">{locale.moment_date(revision.issued_at)}</span>
        </li>
      }
    </ul>
    <div><button on.click={@is_issuing = true}>"Issue a revision"</button></div>
    if @is_issuing {
      <IssueForm current={all.size} on.close={@is_issuing = false}/>
    }
  </section>
}

view IssueForm(current: Int, on.close) {
  live decision = calls.deciding_on(current)

  <FormDialog title="New revision" on.close={on.close()}>
    <form
      on.submit={
        await Server.job.issue_revision(@decision.seen, form)
        on.close()
      }
    >
      <Field label="Name" name="name" placeholder="Rev A" required/>
      <Field label="What changed" name="summary"/>
      if current > 0 {
        <p class="alert warning">
          "This can't be undone. The next request for any stake that's already set counts as a design change, and is free."
        </p>
      }
      <FormButtons submit="Issue it" on.cancel={on.close()}/>
    </form>
  </FormDialog>
}
