// The revisions of the drawings.
import calls
import /src/job { Setup }
import ../layout { Field, FormButtons, FormDialog }
import ../revision_items { RevisionItems }

pub view Revisions(setup: Setup) {
  var is_issuing = false

  <section id="revisions" class="card stack">
    <hgroup>
      <h2>"Drawing revisions"</h2><p>"A stake's current revision is the latest that covers it, and only one that was set from that can be a repeat."</p>
    </hgroup>
    if setup.revisions.is_empty() {
      <p class="empty">"Issue the drawings that the job starts with."</p>
    }
    <RevisionItems setup={setup}/>
    <div><button on.click={@is_issuing = true}>"Issue a revision"</button></div>
    if @is_issuing {
      <IssueForm current={setup.revisions.size} on.close={@is_issuing = false}/>
    }
  </section>
}

view IssueForm(current: Int, on.close) {
  live decision = calls.deciding_on(current)

  <FormDialog title="New revision" on.close={on.close()}>
    <form
      on.submit={
        await Server.job.issue_revision(@decision.seen, form)
        on.close()
      }
    >
      <Field label="Name" name="name" placeholder="Rev A" required/>
      <Field label="What changed" name="summary"/>
      if current > 0 {
        <p class="alert warning">
          "This can't be undone. If a stake that it covers is already set, the next request for that counts as a design change, and is free."
        </p>
      }
      <FormButtons submit="Issue it" on.cancel={on.close()}/>
    </form>
  </FormDialog>
}
