// Where the crew chief says which of a request's points were really set.
import router
import widgets/range_slider
import /share/classes { Strip }
import /share/points { Point, Run }
import /src/board
import /src/crew
import /src/job { ListedRevision }
import ../book_forms { NotesFields }
import ../layout { FormButtons, Shell }
import ./strip { StakePicker }

view RecordScreen(id: Text) at "/requests/{id}/record" in Shell {
  live detail = await Server.board.detail(id)
  live setup = await Server.job.setup()
  live request = @detail.summary

  <title>"Record stakes"</title>
  <hgroup>
    <h1>"Record stakes"</h1>
    <p>"{@request.kind} {@request.order.run.label()}, for {@request.firm} #{@request.number}"</p>
  </hgroup>
  if @detail.offers.has(:record) {
    <RecordForm id={id} strip={@detail.strip} revisions={@setup.revisions}/>
  } else {
    <p class="alert">
      "This request is {@request.status.name}. A crew chief records one after accepting it. "
      <a href="/requests/{id}">"Open the request"</a>
    </p>
  }
}

view RecordForm(id: Text, strip: Strip, revisions: List<ListedRevision>) {
  var reached = range_slider.Range { low: strip.run.first, high: strip.run.last }
  var tapped = Set<Point>()
  live skipped = skipped_points(strip.run, @reached, @tapped)

  // A tap changes just its own point, even if the ends have to move out to reach it.
  fn toggle(point: Point) {
    var unset = Set.of(@skipped)
    if unset.has(point) { _ = unset.swap_remove(point) } else { _ = unset.add(point) }
    @reached = range_slider.Range { low: min(@reached.low, point), high: max(@reached.high, point) }
    unset.retain(it => @reached.low <= it <= @reached.high)
    @tapped = unset
  }

  // allow(unchecked-edit): It only adds an entry, and suggests today and the current revision.
  <form
    class="card record"
    on.submit={
      await Server.crew.record(id, @skipped, form)
      router.push("/requests/{id}")
    }
  >
    <hgroup>
      <h2 role="status">"{strip.run.size() - @skipped.size} of {strip.run.size()} set"</h2>
      <p>
        "Tap each stake that you didn't set. If you only got part of the way, drag the ends in."
      </p>
    </hgroup>
    <StakePicker strip={strip} skipped={@skipped} on.toggle={toggle(value)}/>
    <range_slider.Slider
      aria-label="Points reached"
      low_label="First point reached"
      high_label="Last point reached"
      min={strip.run.first}
      max={strip.run.last}
      value={edit @reached}
    />
    <NotesFields revisions={revisions}/>
    <FormButtons submit="Record" on.cancel={router.push("/requests/{id}")}/>
  </form>
}

fn skipped_points(run: Run, reached: range_slider.Range, tapped: Set<Point>) -> List<Point> {
  var skipped = List<Point>()
  for point in run.first..=run.last {
    if tapped.has(point) or point < reached.low or point > reached.high { skipped.push(point) }
  }

  skipped
}
