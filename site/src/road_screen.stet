// A map of the road, with a lane for each kind of stake, and its trouble spots.
import widgets/range_slider
import /share/classes { Class, Stretch }
import /share/points { Run }
import /src/account
import /src/job
import /src/road { Lane }
import /src/trouble
import ./layout { Shell }
import ./revision_items { RevisionItems }
import ./trouble_list { TroubleList }

table meaning(class: Class) -> Str {
  :new        => "Never set"
  :redesigned => "Set from older drawings"
  :repeat     => "Set from its current drawings"
}

view RoadScreen() at "/road" in Shell {
  live me = await Server.account.me()
  live setup = await Server.job.setup()
  live lanes = await Server.road.lanes()
  live spots = await Server.trouble.spots()

  <title>"The road"</title>
  if @setup.road is some(whole) and @setup.revisions.first() is some(latest) {
    <hgroup>
      <h1>{whole.name}</h1>
      <p>"Points {whole.run.label()}. The latest revision is {latest.name}."</p>
    </hgroup>
    <RoadMap key={whole.run.label()} whole={whole.run} lanes={@lanes}/>
    <TroubleList spots={@spots} firm={@me.firm}/>
    <section id="revisions" class="card stack">
      <hgroup>
        <h2>"What each revision covers"</h2>
        <p>"A stake's current revision is the latest that covers it."</p>
      </hgroup>
      <RevisionItems setup={@setup}/>
    </section>
  } else {
    <h1>"The road"</h1>
    <p class="empty">"The job hasn't been set up yet."</p>
  }
}

view RoadMap(whole: Run, lanes: List<Lane>) {
  var range = range_slider.Range { low: whole.first, high: whole.last }
  live shown = Run { first: @range.low, last: @range.high }

  <ul class="legend">
    for class in Class.all key class {
      <li>
        <span class="swatch paved is-{class.name}"></span>
        <div>
          {meaning(class)} <small>"Counts as {class.label.lower_ascii()} if it's asked for"</small>
        </div>
      </li>
    }
  </ul>
  <div class="card stack">
    <div class="lane"><span></span><Ruler shown={@shown}/></div>
    for lane in lanes {
      <LaneRow kind={lane.kind} stretches={within(lane.stretches, @shown)}/>
    }
    <div class="lane">
      <span class="muted">"Showing {@shown.label()}"</span>
      <range_slider.Slider
        aria-label="Points shown"
        low_label="First point shown"
        high_label="Last point shown"
        min={whole.first}
        max={whole.last}
        value={edit @range}
      />
    </div>
  </div>
}

view LaneRow(kind: Str, stretches: List<Stretch>) {
  <div class="lane">
    <hgroup><h2>{kind}</h2><p>{summary(stretches)}</p></hgroup>
    <div class="bar">
      for stretch in stretches key stretch.run.first {
        words = "{stretch.run.label()}: {meaning(stretch.class)}"
        <span
          class="stretch paved is-{stretch.class.name}"
          style.flex-grow={stretch.run.size()}
          data-tip={words}
          tabindex="0"
        >
          <span class="sr-only">{words}</span>
        </span>
      }
    </div>
  </div>
}

view Ruler(shown: Run) {
  live step = tick_step(shown.size())

  <div class="ruler" aria-hidden="true">
    for point in shown.first..=shown.last if point % @step == 0 {
      percent = 100.0 * (F64(point - shown.first) + 0.5) / F64(shown.size())
      <span style.left="{percent}%">"{point}"</span>
    }
  </div>
}

// A round number of points, far enough apart for their labels to fit on a phone.
fn tick_step(size: Int) -> Int {
  [1, 2, 5, 10, 25, 50, 100, 250, 500, 1_000].first_where(step => size / step <= 8) else 2_500
}

fn within(stretches: [Stretch], shown: Run) -> List<Stretch> {
  stretches.filter_map(stretch => Stretch { ..stretch, run: try stretch.run.shared_with(shown) })
}

fn summary(stretches: [Stretch]) -> Text {
  current = stretches.filter(it => it.class == :repeat).sum(it => it.run.size())
  outdated = stretches.filter(it => it.class == :redesigned).sum(it => it.run.size())
  if current + outdated == 0 {
    "Not staked here"
  } else {
    "{current} current, {outdated} out of date"
  }
}
