// A map of the road, with a lane for each kind of stake, and its trouble spots.
import widgets/range_slider
import /share/classes { Class, Stretch }
import /share/points { Run }
import /src/account
import /src/job
import /src/road { Lane }
import /src/trouble
import ./bar_part { BarPart }
import ./layout { Shell }
import ./patches { Patch }
import ./revision_items { RevisionItems }
import ./trouble_list { TroubleList }

table meaning(class: Class) -> Str {
  :new        => "Never set"
  :redesigned => "Set from older drawings"
  :repeat     => "Set from its current drawings"
}

view RoadScreen() at "/road" in Shell {
  live me = await Server.account.me()
  live setup = await Server.job.setup()
  live lanes = await Server.road.lanes()
  live spots = await Server.trouble.spots()

  <title>"The road"</title>
  if @setup.road is some(whole) and @setup.revisions.first() is some(latest) {
    <hgroup>
      <h1>{whole.name}</h1>
      <p>"Points {whole.run.label()}. The latest revision is {latest.name}."</p>
    </hgroup>
    <RoadMap key={whole.run.label()} whole={whole.run} lanes={@lanes}/>
    <TroubleList spots={@spots} firm={@me.firm}/>
    <section id="revisions" class="card stack">
      <hgroup>
        <h2>"What each revision covers"</h2>
        <p>"A stake's current revision is the latest that covers it."</p>
      </hgroup>
      <RevisionItems setup={@setup}/>
    </section>
  } else {
    <h1>"The road"</h1>
    <p class="empty">"The job hasn't been set up yet."</p>
  }
}

view RoadMap(whole: Run, lanes: List<Lane>) {
  var range = range_slider.Range { low: whole.first, high: whole.last }
  live shown = Run { first: @range.low, last: @range.high }

  <ul class="legend">
    for class in Class.all key class {
      <li>
        <span class="swatch paved is-{class.name}"></span>
        <div>
          {meaning(class)} <small>"Counts as {class.label.lower_ascii()} if it's asked for"</small>
        </div>
      </li>
    }
  </ul>
  <div class="card stack">
    <div class="lane"><span></span><Ruler shown={@shown}/></div>
    for lane in lanes {
      <LaneRow lane={lane} shown={@shown}/>
    }
    <div class="lane">
      <span class="muted">"Showing {@shown.label()}"</span>
      <range_slider.Slider
        aria-label="Points shown"
        low_label="First point shown"
        high_label="Last point shown"
        min={whole.first}
        max={whole.last}
        value={edit @range}
      />
    </div>
    <small class="muted">
      "A dim mark is only partly staked. Narrow the map to see each point."
    </small>
  </div>
}

view LaneRow(lane: Lane, shown: Run) {
  live drawn = patches.merge(within(lane.stretches, shown), shown)

  <div class="lane">
    <hgroup><h2>{lane.kind}</h2><p>{summary(@drawn)}</p></hgroup>
    <div class="bar paved is-new">
      for patch in @drawn key patch.run.first {
        if patch.is_left_to_lane(shown) { continue }
        words: Text = if patch.is_mixed() { summary([patch]) } else { meaning(patch.class()) }
        <BarPart
          run={patch.run}
          whole={shown}
          words="{patch.run.label()}: {words}"
          class="stretch is-{patch.class().name}"
          style.box-shadow="inset 0 0 0 2rem rgb(68 64 60 / {dimming(patch, shown)})"
          tabindex="0"
        />
      }
    </div>
  </div>
}

// The fewer stakes that a mark has, the more of the road's color is laid over it.
fn dimming(patch: Patch, shown: Run) -> F64 {
  if patch.class() is :new { 0.0 } else { 0.5 * (1.0 - patch.share_staked(shown)) }
}

view Ruler(shown: Run) {
  live step = tick_step(shown.size())

  <div class="ruler" aria-hidden="true">
    for point in shown.first..=shown.last if point % @step == 0 {
      percent = 100.0 * (F64(point - shown.first) + 0.5) / F64(shown.size())
      <span style.left="{percent}%">"{point}"</span>
    }
  </div>
}

// A round number of points, far enough apart for their labels to fit on a phone.
fn tick_step(size: Int) -> Int {
  [1, 2, 5, 10, 25, 50, 100, 250, 500, 1_000].first_where(step => size / step <= 8) else 2_500
}

fn within(stretches: [Stretch], shown: Run) -> List<Stretch> {
  stretches.filter_map(stretch => Stretch { ..stretch, run: try stretch.run.shared_with(shown) })
}

fn summary(drawn: [Patch]) -> Text {
  (current, outdated) = (drawn.sum(it => it.current), drawn.sum(it => it.outdated))
  if current + outdated == 0 {
    "Not staked here"
  } else {
    "{current} current, {outdated} out of date"
  }
}
