// The revisions of the drawings.
import /src/job { Setup }
import ../revision_items { RevisionItems }
import ./issue_form { IssueForm }

pub view Revisions(setup: Setup) {
  var is_issuing = false

  <section id="revisions" class="card stack">
    <hgroup>
      <h2>"Drawing revisions"</h2>
      <p>
        "A stake's current revision is the latest that covers it, and only one that was set from that can be a repeat."
      </p>
    </hgroup>
    if setup.revisions.is_empty() {
      <p class="empty">"Issue the drawings that the job starts with."</p>
    }
    <RevisionItems setup={setup}/>
    <div><button on.click={@is_issuing = true}>"Issue a revision"</button></div>
    if @is_issuing {
      <IssueForm setup={setup} on.close={@is_issuing = false}/>
    }
  </section>
}
