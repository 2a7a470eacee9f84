// Where the crew chief says which of a request's points were really set.
import drafts
import editing { Draft }
import router
import widgets/range_slider { Range }
import /share/classes { Strip }
import /share/points { Point, Run, label_all }
import /src/board { StruckEntry }
import /src/book { FieldNotes }
import /src/crew
import /src/job { ListedRevision }
import /src/replacements { Replacement }
import ../book_forms { NotesFields, suggested_notes }
import ../layout { Shell }
import ./strip { StakePicker }

view RecordScreen(id: Text) at "/requests/{id}/record" in Shell {
  live detail = await Server.board.detail(id)
  live setup = await Server.job.setup()
  live request = @detail.summary
  live strikes = @detail.events.count(event => event.step is :struck)

  <title>"Record stakes"</title>
  <hgroup>
    <h1>"Record stakes"</h1>
    <p>"{@request.kind} {@request.order.run.label()}, for {@request.firm} #{@request.number}"</p>
  </hgroup>
  if @detail.offers.has(:record) {
    // The form starts over at each strike, even if this tab never saw the request staked.
    <RecordForm
      key={@strikes}
      id={id}
      strikes={@strikes}
      strip={@detail.strip}
      revision={@detail.revision}
      struck={@detail.struck}
      replaced={@detail.replaced}
      revisions={@setup.revisions}
    />
  } else {
    <p class="alert">
      "This request is {@request.status.name}. A crew chief records one after accepting it. "
      <a href="/requests/{id}">"Open the request"</a>
    </p>
  }
}

// All that the chief enters, so that it's kept if their phone reloads the page.
data Trip {
  reached: Run,
  tapped: List<Point>,
  confirmed: List<Replacement> = [],
  notes: FieldNotes,
}

// Points that were skipped at either end go on the slider, so that one drag brings them all back.
fn trip_for(run: Run, struck: StruckEntry) -> Trip {
  StruckEntry { revision, set_on, skipped } = struck
  var first = run.first, last = run.last
  while first < last and skipped.has(first) { first += 1 }
  while first < last and skipped.has(last) { last -= 1 }
  reached = Run { first, last }
  Trip {
    reached,
    tapped: skipped.filter(point => reached.has(point)),
    notes: FieldNotes { revision, set_on, note: "" },
  }
}

view RecordForm(
  id: Text,
  strikes: Int,
  strip: Strip,
  revision: Int,
  struck: StruckEntry?,
  replaced: List<Replacement>,
  revisions: List<ListedRevision>,
) {
  var suggested = if struck is some(entry) {
    trip_for(strip.run, entry)
  } else {
    Trip { reached: strip.run, tapped: [], notes: suggested_notes(revision, Clock.now()) }
  }

  var draft = Draft<Trip>.blank().preset((edit new) => new.set(@suggested))
  live reached = @draft.reached.value() else panic("only whole runs are put there")
  live tapped = @draft.tapped.filter_map(it => it.value())
  live skipped = skipped_points(strip.run, @reached, @tapped)

  // A tap changes just its own point, even if the ends have to move out to reach it. Earlier taps
  // are kept beyond the ends too, in case those are dragged back.
  fn toggle(point: Point) {
    unset = if @skipped.has(point) {
      @skipped.filter(it => it != point)
    } else {
      @skipped + [point]
    }

    wider = Run { first: min(@reached.first, point), last: max(@reached.last, point) }
    @draft.reached.set(wider)
    @draft.tapped.set(unset.filter(it => wider.has(it) or @tapped.has(it)))
  }

  fn record(trip: Trip) {
    unset = skipped_points(strip.run, trip.reached, trip.tapped)
    await Server.crew.record(id, unset, trip.notes, trip.confirmed, strikes)
  }

  <form
    class="card record"
    edits={edit @draft}
    key={id}
    on.submit={
      await record(form)
      form.reset()
      router.push("/requests/{id}")
    }
  >
    <hgroup>
      <h2 role="status">"{strip.run.size() - @skipped.size} of {strip.run.size()} set"</h2>
      <p>
        "Tap each stake that you didn't set. If you only got part of the way, drag the ends in."
      </p>
      if struck is not none {
        <p>"The points, the revision and the day start as they were in the struck entry."</p>
      }
    </hgroup>
    <StakePicker strip={strip} skipped={@skipped} on.toggle={toggle(value)}/>
    <Ends run={strip.run} reached={@reached} on.move={@draft.reached.set(value)}/>
    if not replaced.is_empty() {
      <Replaced
        all={replaced}
        skipped={@skipped}
        confirmed={@draft.confirmed.filter_map(it => it.value())}
        on.confirm={@draft.confirmed.set(value)}
      />
    }
    <NotesFields notes={edit @draft.notes} revisions={revisions} sorted_under={revision}/>
    <drafts.Autosave name="record"/>
    <footer>
      <button
        type="button"
        on.click={
          form.reset()
          router.push("/requests/{id}")
        }
      >
        "Cancel"
      </button>
      <button class="primary">"Record"</button>
    </footer>
  </form>
}

// The box confirms the stakes that it names, so it clears if another is added to those.
view Replaced(
  all: List<Replacement>,
  skipped: List<Point>,
  confirmed: List<Replacement>,
  on.confirm: List<Replacement>,
) {
  live marked_set = all.filter(it => not skipped.has(it.point))

  <div class="alert warning replaced">
    <p role="status">
      "Since this was sent or last changed, the crew has already replaced {label_all(all.map(it => it.point))}. Mark each as not set, unless it really was set a separate time."
    </p>
    if not @marked_set.is_empty() {
      <label>
        <input
          type="checkbox"
          data-never-store=""
          checked={@marked_set.all(it => confirmed.has(it))}
          on.change={on.confirm(if checked { @marked_set } else { [] })}
        />
        "We set {label_all(@marked_set.map(it => it.point))} a separate time"
      </label>
    }
  </div>
}

// The slider can only be tied to a var, so this keeps one in step with the draft.
view Ends(run: Run, reached: Run, on.move: Run) {
  live given = Range { low: reached.first, high: reached.last }
  var ends = @given

  task follow {
    restart on @given

    @ends = @given
  }

  <range_slider.Slider
    aria-label="Points reached"
    low_label="First point reached"
    high_label="Last point reached"
    min={run.first}
    max={run.last}
    value={edit @ends}
    on.input={on.move(Run { first: @ends.low, last: @ends.high })}
  />
}

fn skipped_points(run: Run, reached: Run, tapped: [Point]) -> List<Point> {
  var skipped = List<Point>()
  for point in run.first..=run.last {
    if tapped.has(point) or not reached.has(point) { skipped.push(point) }
  }

  skipped
}
