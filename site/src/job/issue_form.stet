// Where the manager says what a revision covers, and sees what it would do before issuing it.
import calls
import editing { Draft }
import icons { Icon }
import text_search
import widgets/combobox { Option }
import /share/coverage { Coverage, Kinds, Part }
import /share/orders { Note }
import /share/points { Run }
import /src/job { ListedKind, RevisionName, Setup }
import /src/revisions { Effect, Forecast }
import ../format { dollars }
import ../layout { Field, FormButtons, FormDialog }

// A coverage as it's typed, where each row needs a key so that it can be removed.
data Row { key id: Int, run: Run, kinds: Kinds = :every_kind }
type Scope = whole_job | parts(rows: List<Row>)
data Typed { name: RevisionName, summary: Note = "", scope: Scope = :whole_job }

fn Scope.coverage(self) -> Coverage {
  :parts(rows) = self else return :whole_job
  :parts(rows.map(row => Part { run: row.run, kinds: row.kinds }))
}

pub view IssueForm(setup: Setup, on.close) {
  var draft = Draft<Typed>.blank()
  live decision = calls.deciding_on(Int(setup.revisions.size))
  live forecast = Server.revisions.forecast(@draft.scope.value()?.coverage())

  fn add_part() { @draft.scope.parts.add().id.set(Random.below(1 << 50)) }

  fn choose_kinds(row_id: Int?, kind_ids: List<Text>) {
    at = @draft.scope.parts.find_where(row => row.id.value() == row_id) else return
    @draft.scope.parts[at].kinds.chosen.set(kind_ids)
  }

  fn issue(typed: Typed) {
    await Server.job.issue_revision(
      @decision.seen,
      typed.name,
      typed.summary,
      typed.scope.coverage(),
    )
  }

  <FormDialog title="New revision" on.close={on.close()}>
    <form
      class="issue"
      edits={edit @draft}
      key={1}
      on.submit={
        await issue(form)
        on.close()
      }
    >
      <Field label="Name" value={edit @draft.name} placeholder="Rev A" required/>
      <Field label="What changed" value={edit @draft.summary}/>
      if setup.revisions.is_empty() {
        <p class="muted">"The first revision covers the whole job."</p>
      } else {
        <label>
          "Covers"
          <select
            value={edit @draft.scope}
            on.change={if @draft.scope.parts.is_empty() { add_part() }}
          >
            <option value="whole_job">"The whole job"</option>
            <option value="parts">"Parts of the job"</option>
          </select>
        </label>
        if @draft.scope.parts.is_on() {
          for i, row in @draft.scope.parts {
            <PartFields
              row={edit @draft.scope.parts[i]}
              number={i + 1}
              on.remove={@draft.scope.parts.retain(other => other.id.value() != row.id.value())}
            >
              if row.kinds.chosen.is_on() {
                <KindPicker
                  label="Kinds, part {i + 1}"
                  kinds={setup.kinds}
                  chosen={row.kinds.chosen.filter_map(id => id.value())}
                  on.change={choose_kinds(row.id.value(), value)}
                />
              }
            </PartFields>
          }
          <div>
            <button type="button" on.click={add_part()}>
              <Icon name={icons.plus}/>"Add a part"
            </button>
          </div>
        }
        <div class="alert warning forecast" role="status">
          <WhatItWouldDo forecast={@forecast}/>
        </div>
      }
      <FormButtons submit="Issue it" is_ready={@forecast is not none} on.cancel={on.close()}/>
    </form>
  </FormDialog>
}

view PartFields(edit row: Draft<Row>, number: Int, on.remove, children: view()) {
  <div class="part stack" role="group" aria-label="Part {number}">
    <div class="row">
      <strong>"Part {number}"</strong>
      <button
        type="button"
        class="ghost small end"
        aria-label="Remove part {number}"
        on.click={on.remove()}
      >
        "Remove"
      </button>
    </div>
    <div class="fields">
      <Field
        label="From point"
        aria-label="From point, part {number}"
        inputmode="numeric"
        value={edit @row.run.first}
        required
      />
      <Field
        label="To point"
        aria-label="To point, part {number}"
        inputmode="numeric"
        value={edit @row.run.last}
        required
      />
      <div>
        <label>
          "Stakes"
          <select aria-label="Stakes, part {number}" value={edit @row.kinds}>
            <option value="every_kind">"Every kind"</option>
            <option value="chosen">"Chosen kinds"</option>
          </select>
        </label>
      </div>
    </div>
    children()
  </div>
}

view KindPicker(label: Str, kinds: List<ListedKind>, chosen: List<Text>, on.change: List<Text>) {
  var search = ""
  live options = kinds.map(it => Option { value: it.id, label: it.kind.name })

  <combobox.MultiSelect
    aria-label={label}
    placeholder="Choose a kind"
    chosen={chosen.filter_map(id => @options.first_where(it => it.value == id))}
    options={@options.filter(it => text_search.contains(it.label, @search))}
    on.search={@search = value}
    on.change={on.change(value.map(it => copy it.value))}
  />
}

// This never keeps the last figures while it waits, since they're for another coverage.
view WhatItWouldDo(forecast: Forecast?) {
  match forecast {
    some(:would(Effect { outdated, freed, worth })) => {
      <p>"{outdated.with_noun("current stake", "current stakes")} would go out of date."</p>
      <p>
        "{freed.with_noun("repeat", "repeats")} on open requests, worth {dollars(worth)}, would be freed."
      </p>
      <p><strong>"This can't be undone."</strong></p>
    }
    some(:refused(why)) => <p>{why}</p>
    some(:unfinished) => <p>
      "Give each part its first and last point, in order, to see what this would do."
    </p>
    none => <p>"Working out what this would do…"</p>
  }
}
