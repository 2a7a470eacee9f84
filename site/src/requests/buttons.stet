// What each person can do with a request. The server says which of these to offer.
import calls
import widgets/dialog
import /src/board { Detail }
import /src/crew
import /src/requests { Asked }
import ../explained_button { ExplainedButton }

pub view Buttons(detail: Detail) {
  live asked = Asked { id: detail.summary.id, order: detail.summary.order }

  if detail.offers.has(:change) { <ForemanButtons asked={@asked}/> }
  if detail.offers.has(:decline) {
    <CrewButtons asked={@asked} may_accept={detail.offers.has(:accept)}/>
  }
  if detail.offers.has(:record) {
    <a class="button primary" href="/requests/{@asked.id}/record">"Record stakes"</a>
  }
  if detail.offers.has(:ask_again) {
    (kind_id, run) = (@asked.order.kind_id, @asked.order.run)
    <a class="button" href="/requests/new?kind={kind_id}&first={run.first}&last={run.last}">
      "Ask again"
    </a>
  }
}

view ForemanButtons(asked: Asked) {
  live decision = calls.deciding_on(asked)

  <button
    on.click={
      if await dialog.confirm(
        "Withdraw this request?",
        accept: "Withdraw it",
        is_destructive: true,
      ) {
        await Server.requests.withdraw(@decision.seen)
      }
    }
  >
    "Withdraw"
  </button>
  <a class="button" href="/requests/{asked.id}/change">"Change"</a>
}

view CrewButtons(asked: Asked, may_accept: Bool) {
  live decision = calls.deciding_on(asked)

  <ExplainedButton
    label="Decline"
    title="Decline this request"
    on.explain={await Server.crew.decline(@decision.seen, value)}
  >
    "The foreman will see your reason, and can ask again."
  </ExplainedButton>
  if may_accept {
    <button class="primary" on.click={await Server.crew.accept(@decision.seen)}>"Accept"</button>
  }
}
