// The Record screen saves just the marks that the chief made, or that it rightly suggested.
import calls { Seen }
import random
import test_tabs { BoundingBox, BrowserTab, css }
import server/scenarios { wait }
import ../share/points { Point }
import ./board
import ./book { FieldNotes }
import ./crew
import ./helpers/cast { Cast, seen_bill }
import ./helpers/screens { marked_not_set }
import ./helpers/values { notes, part, run }
import ./job
import ./main { play }

with scenarios, test_tabs

// Apex has asked for these stakes, which are all repeats. Returns the request's id.
fn accept_repeats(site: Cast, first: Int, last: Int) -> Text {
  site.set_road(first, last)
  site.preset(first, last)
  site.accept(site.abe, first, last)
}

// ## Long requests

// Scrolls to a stake's number, and puts a finger on whatever is there.
fn tap_number(tab: BrowserTab, point: Int) { tab.tap(css("[aria-label='Point {point}'] .point")) }

test "a tap on a number marks that stake alone, on a long request" {
  set_time_limit(5m)
  (width, last, tapped, amount): (Int, Int, List<Int>, Int) =
    each((390, 199, [103], 1_980), (390, 599, [103, 599], 9_960), (1_280, 599, [103, 599], 9_960))
  play(() => {
    site = Cast()
    id = accept_repeats(site, 100, last)
    tab = site.chief.open_tab("/requests/{id}/record")
    tab.resize(width, 800)
    for point in tapped { tap_number(tab, point) }
    expect marked_not_set(tab) == tapped.map(point => Text("{point}"))
    expect tab.is_visible("{last - 99 - tapped.size} of {last - 99} set")

    tab.click("Record")
    bill = seen_bill(site.manager, id).value
    expect bill.amount.units == amount * 100 and not bill.points.any(point => tapped.has(point))
  })
}

// Edges may be out by a rounding.
fn is_inside(part: BoundingBox, whole: BoundingBox) -> Bool {
  whole.x - 0.1 <= part.x
    and whole.y - 0.1 <= part.y
    and part.x + part.width <= whole.x + whole.width + 0.1
    and part.y + part.height <= whole.y + whole.height + 0.1
}

// `holder` is the element that a stake's flag and number should be in, with no other's.
fn expect_stakes_apart(tab: BrowserTab, holder: Str, count: Int) {
  holders = tab.bounding_boxes(css(".strip > {holder}"))
  for part in [".flag", ".point"] {
    boxes = tab.bounding_boxes(css(".strip {part}"))
    expect boxes.size == count
    for i, box in boxes { expect is_inside(box, holders[i]) }
  }

  for i, box in holders[1..] {
    left = holders[i]
    expect box.x >= left.x + left.width - 0.1 or box.y >= left.y + left.height - 0.1
  }

  expect not tab.overflows_horizontally(css("html, .strip"))
}

test "each stake has a place of its own, in a long or short strip and in any window" {
  set_time_limit(5m)
  length = each(1, 7, 43, 50, 100, 150, 333, 500)
  play(() => {
    site = Cast()

    // These have the widest numbers.
    id = accept_repeats(site, 100_000 - length, 99_999)
    for (screen, holder) in [("/record", "button"), ("", "li")] {
      tab = site.chief.open_tab("/requests/{id}{screen}")
      for width in [320, 390, 768, 1_280] {
        tab.resize(width, 800)
        expect_stakes_apart(tab, holder, length)
      }
    }
  })
}

// ## Taps and drags

// One of the ten points from 100.
type Offset = Int where 0 <= it <= 9

test "a stake that's tapped as not set stays so when an end is dragged over it and back" {
  play(() => {
    site = Cast()
    id = accept_repeats(site, 100, 109)
    tab = site.chief.open_tab("/requests/{id}/record")
    tab.click("Point 108")
    tab.type("Last point reached", "105")
    tab.click("Point 102")
    tab.type("Last point reached", "109")
    expect tab.is_visible("8 of 10 set") and marked_not_set(tab) == ["102", "108"]

    is_tapped_again = each(false, true)
    if is_tapped_again { tab.click("Point 108") }
    tab.click("Record")
    expect seen_bill(site.manager, id).value.amount == if is_tapped_again { 180 } else { 160 }
  })
}

fn unset_points(tab: BrowserTab) -> List<Int> {
  marked_not_set(tab).map(label => label.to_int() else panic("a label is a number"))
}

fn end_of(tab: BrowserTab, slider: Str) -> Int {
  tab.value(slider).to_int() else panic("a slider has a number")
}

test "any taps and drags change just what they should, and those marks are saved" (seed: u64) {
  set_time_limit(5m)
  play(() => {
    var rng = random.new(seed), tapped_off = List<Int>()
    (site, all) = (Cast(), List.filled_by(10, i => 100 + i))
    id = accept_repeats(site, 100, 109)
    tab = site.chief.open_tab("/requests/{id}/record")
    for _ in 0..20 {
      (point, was) = (all[rng.below(10)], unset_points(tab))
      (first, last) = (end_of(tab, "First point reached"), end_of(tab, "Last point reached"))
      match rng.below(9) {
        0..=3 => {
          tab.click("Point {point}")
          expect unset_points(tab) == all.filter(it => was.has(it) != (it == point))
          if was.has(point) { tapped_off.retain(it => it != point) } else { tapped_off.push(point) }
        }
        4 | 5 => tab.type("First point reached", "{min(point, last)}")
        6 | 7 => tab.type("Last point reached", "{max(point, first)}")
        else => {
          tab.reload()
          expect unset_points(tab) == was
        }
      }

      now = unset_points(tab)
      reached = run(end_of(tab, "First point reached"), end_of(tab, "Last point reached"))
      expect all.all(it => now.has(it) or (reached.has(it) and not tapped_off.has(it)))
      expect all.all(
        it => was.has(it) or not now.has(it) or tapped_off.has(it) or not reached.has(it)
      )
    }

    shown = all.filter(it => not unset_points(tab).has(it))
    tab.click("Record")
    expect (site.manager.send(Server.board.detail(id)).bill?.points.map(it => Int(it)) else [])
      == shown
  })
}

// ## A screen that was already open

type Absence = in_background | offline

// Nothing that happens `meanwhile` reaches the tab until afterward.
fn while_away(tab: BrowserTab, absence: Absence, meanwhile: fn()) {
  if absence is :offline { tab.set_network(:offline) } else { tab.hide() }
  wait(2m)
  meanwhile()
  if absence is :offline { tab.set_network(:ok) } else { tab.show() }
  wait(30s)
}

// Rev B covers 105 to 109, and Apex asks for 100 to 109, which were set under it.
fn accept_under_rev_b(site: Cast) -> Text {
  site.issue_rev_b(coverage: :parts([part(site.slope, 105, 109)]))
  site.preset(100, 109, revision: 2)
  site.accept(site.abe, 100, 109)
}

fn record_and_strike(site: Cast, id: Str, skipped: List<Point>, used: FieldNotes) {
  site.chief.send(Server.crew.record(id, skipped, used))
  wait(5s)
  site.strike_last()
  wait(5s)
}

test "a screen that missed a recording and its strike starts from the struck entry" {
  play(() => {
    site = Cast()
    id = accept_under_rev_b(site)
    tab = site.chief.open_tab("/requests/{id}/record")
    while_away(tab, each(Absence.all), () => record_and_strike(site, id, [100], notes(1)))
    expect tab.value("Revision used") == "1" and marked_not_set(tab) == ["100"]

    tab.type("Note", "By the culvert")
    tab.click("Record")
    bill = seen_bill(site.manager, id).value
    expect bill.amount == 80 and bill.points == [101, 102, 103, 104]
  })
}

test "a record that's sent before its screen has heard of a strike isn't saved" {
  play(() => {
    site = Cast()
    id = accept_under_rev_b(site)
    tab = site.chief.open_tab("/requests/{id}/record")
    tab.set_network(:offline)
    record_and_strike(site, id, [100], notes(1))
    tab.click("Record")
    tab.set_network(:ok)
    wait(30s)
    expect site.chief.send(Server.book.list()).size == 2
    expect tab.value("Revision used") == "1" and marked_not_set(tab) == ["100"]

    tab.click("Record")
    expect seen_bill(site.manager, id).value.amount == 80
  })
}

type Happening = corrected(skipped: Offset?, is_old_revision: Bool) | revised
type Happenings = List<Happening> where it.size <= 3

fn bring_about(site: Cast, id: Str, happenings: [Happening]) {
  for happening in happenings {
    latest = site.manager.send(Server.job.setup()).revisions.size
    match happening {
      :corrected(offset, is_old_revision) => {
        skipped: List<Point> = if offset is some(it) { [100 + it] } else { [] }
        record_and_strike(site, id, skipped, notes(if is_old_revision { 1 } else { latest }))
      }
      :revised => site.manager.send(Server.job.issue_revision(Seen.of(latest), "R{latest}", ""))
    }
  }
}

test "a screen that has caught up is just like one that stayed in view" (
  earlier: Happenings,
  tapped: Offset?,
  missed: Happenings,
  absence: Absence,
) {
  set_time_limit(5m)
  play(() => {
    site = Cast()
    id = accept_under_rev_b(site)
    bring_about(site, id, earlier)
    tabs = ["desk", "truck"].map(it => site.chief.open_tab("/requests/{id}/record", browser: it))
    if tapped is some(offset) {
      for tab in tabs { tab.click("Point {100 + offset}") }
    }

    while_away(tabs[1], absence, () => bring_about(site, id, missed))
    expect tabs[1].screen() == tabs[0].screen()
  })
}
