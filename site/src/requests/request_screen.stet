// One request: its strip, what it costs, and what has happened to it.
import locale
import /share/orders { Step }
import /src/board { Detail, LoggedEvent }
import ../badges { StatusBadge }
import ../layout { Shell }
import ./buttons { Buttons }
import ./strip { Reasons, StakeStrip, Tally }
import ./who_pays { WhoPays }

view RequestScreen(id: Text) at "/requests/{id}" in Shell {
  live detail = await Server.board.detail(id)
  live request = @detail.summary

  <title>"{@request.firm} #{@request.number}"</title>
  <header>
    <hgroup>
      <div class="row">
        <h1>"{@request.kind} {@request.order.run.label()}"</h1>
        <StatusBadge status={@request.status}/>
      </div>
      <p>"{@request.firm} #{@request.number}, needed by {locale.date(@request.order.needed_by)}"</p>
    </hgroup>
    <Buttons detail={@detail}/>
  </header>
  if not @request.order.note.is_blank() {
    <p class="note"><strong>"Note for the crew: "</strong><span>{@request.order.note}</span></p>
  }
  if @detail.set_meanwhile > 0 {
    <p class="alert warning">
      "Since this was sent, the crew has set {@detail.set_meanwhile} of these stakes. Check whether they're still needed."
    </p>
  }
  <section class="card stack">
    <Tally strip={@detail.strip}/>
    <StakeStrip strip={@detail.strip} skipped={@detail.outcome?.skipped else []}/>
    if @detail.outcome is some(outcome) {
      size = @detail.strip.run.size()
      <p>
        "The crew set {size - outcome.skipped.size} of {size} from {outcome.revision} on {locale.date(outcome.set_on)}."
      </p>
    }
    <Reasons all={@detail.reasons}/>
  </section>
  <div class="panels">
    <WhoPays detail={@detail}/>
    <Timeline events={@detail.events}/>
  </div>
}

table deed(step: Step) -> Str {
  :asked    => "asked for the stakes"
  :changed  => "changed the request"
  :withdrew => "withdrew the request"
  :accepted => "accepted the request"
  :declined => "declined the request"
  :staked   => "recorded the stakes"
  :struck   => "struck out that record"
  :disputed => "disputed the charge"
  :upheld   => "upheld the charge"
  :waived   => "waived the charge"
}

view Timeline(events: List<LoggedEvent>) {
  <section class="card stack">
    <h2>"History"</h2>
    <ol class="timeline">
      for i, logged in events key i {
        <li>
          <p>"{logged.person} {deed(logged.step)}"</p>
          if not logged.note.is_blank() { <q>{logged.note}</q> }
          <small>{locale.date_time(logged.at)}</small>
        </li>
      }
    </ol>
  </section>
}
