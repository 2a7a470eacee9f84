// The repeats, totaled by subcontractor. A foreman gets just their own firm's.
import icons { Icon }
import locale
import time
import /src/account
import /src/charges { Total }
import ../format { dollars }
import ../layout { Shell }
import ./sheet
import ./tables { LineTable, TotalTable }

view ChargesScreen(edit month: time.YearMonth? = none) at "/charges" in Shell {
  live me = await Server.account.me()
  live statement = await Server.charges.statement(@month)

  <title>"Charges"</title>
  <header>
    <hgroup>
      <h1>"Charges"</h1>
      <p>
        "Stakes that were set again, from the same drawings, for {@me.firm else "each subcontractor"}."
      </p>
    </hgroup>
    <select aria-label="Month" value={edit @month}>
      <option value="">"The whole job"</option>
      for choice in months_to_offer(@statement.months, @month) key "{choice}" {
        <option value="{choice}">"{locale.month_name(choice.month)} {choice.year}"</option>
      }
    </select>
    <button
      disabled={@statement.lines.is_empty()}
      on.click={sheet.download(@statement.lines, @month)}
    >
      <Icon name={icons.download}/>"Download"
    </button>
  </header>
  <Figures totals={@statement.totals}/>
  if @me.allowed.has(:see_every_firm) {
    <section id="totals">
      <h2>"By subcontractor"</h2><TotalTable totals={@statement.totals}/>
    </section>
  }
  <section id="lines">
    <h2>"Each charge"</h2>
    <LineTable lines={@statement.lines} shows_firms={@me.firm is none}/>
  </section>
}

// The chosen month may have no charges.
fn months_to_offer(charged: [time.YearMonth], chosen: time.YearMonth?) -> List<time.YearMonth> {
  month = chosen else return charged
  (charged.filter(other => other != month) + [month]).sorted()
}

view Figures(totals: List<Total>) {
  <dl class="stats">
    <div><dt>"Owed"</dt><dd>{dollars(totals.sum(it => it.owed))}</dd></div>
    <div><dt>"Repeated stakes"</dt><dd>{totals.sum(it => it.repeats).with_commas()}</dd></div>
    <div><dt>"In dispute"</dt><dd>{dollars(totals.sum(it => it.disputed))}</dd></div>
    <div><dt>"Waived"</dt><dd>{dollars(totals.sum(it => it.waived))}</dd></div>
  </dl>
}
