import random
import test_tabs { BoundingBox, BrowserTab, css }
import server/scenarios { becomes_true }
import ../share/classes { Class, Strip }
import ../share/coverage { Part }
import ../share/points { Point, Run }
import ./board
import ./helpers/accounts { signed_in }
import ./helpers/cast { Cast, fresh_job }
import ./helpers/values { every_kind, part, run }
import ./main { play }

with scenarios, test_tabs

test "the map shows where each kind is staked, and follows the crew's work" {
  play(() => {
    site = Cast()
    site.preset(100, 149)
    site.issue_rev_b()
    tab = site.rita.open_tab("/road")
    site.preset(140, 159, revision: 2)
    expect becomes_true(15s, () => tab.count(css(".stretch")) == 4)
    expect tab.texts(css(".lane h2")) == ["Slope", "Curb"]
    expect tab.texts(css(".lane hgroup p")) == ["20 current, 40 out of date", "Not staked here"]
    expect tab.texts(css(".stretch")) == [
      "100–139: Set from older drawings",
      "140–159: Set from its current drawings",
      "160–300: Never set",
      "100–300: Never set",
    ]
  })
}

test "everyone can read on the map what each revision covers, and the manager under Job too" {
  play(() => {
    site = Cast()
    both = Part { run: run(300, 300), kinds: :chosen([site.curb, site.slope]) }
    site.issue_rev_b(coverage: :parts([part(site.curb, 105, 120), every_kind(110, 200), both]))
    site.set_road(100, 150)
    for (person, address) in [
      (site.rita, "/road"),
      (site.chief, "/road"),
      (site.manager, "/road"),
      (site.manager, "/job"),
    ] {
      expect person.open_tab(address).texts(css("#revisions li p")) == [
        "Covers Curb at 105–120; every kind at 110–200; Slope, Curb at 300.",
        "Covers the whole job.",
      ]
    }
  })
}

test "the map can be narrowed to part of the road" {
  play(() => {
    site = Cast()
    site.preset(100, 109)
    site.preset(140, 159)
    tab = site.chief.open_tab("/road")
    tab.type("First point shown", "150")
    tab.type("Last point shown", "170")
    expect tab.texts(css(".stretch"))
      == ["150–159: Set from its current drawings", "160–170: Never set", "150–170: Never set"]
    expect tab.texts(css(".ruler span")) == ["150", "155", "160", "165", "170"]
    expect_under_ruler(tab, strip_where(150, 170, it => it < 160))
  })
}

test "the map says so if there's no road yet" {
  play(() => {
    expect signed_in("admin").open_tab("/road").is_visible("The job hasn't been set up yet.")
  })
}

// ## Where each stake is drawn

const slope_lane = ".lane:nth-child(2)"

fn points_where(first: Point, last: Point, is_chosen: fn(Point) -> Bool) -> List<Point> {
  List.filled_by(last - first + 1, i => Point(first + i)).filter(point => is_chosen(point))
}

fn boxes_in(tab: BrowserTab, holder: Str, class: Class) -> List<BoundingBox> {
  target = css("{holder} .stretch.is-{class.name}")
  if tab.count(target) == 0 { [] } else { tab.bounding_boxes(target) }
}

// Each point is under something that's drawn for it, and nothing is drawn more than two pixels from
// a point of its class. Bare road may be covered by a stake, and a stake by another.
fn expect_in_place(tab: BrowserTab, holder: Str, scale: BoundingBox, strip: Strip) {
  var is_shown = strip.classes.map(class => class is :new)
  for class in Class.all {
    for box in boxes_in(tab, holder, class) {
      expect scale.x - 0.1 <= box.x and box.x + box.width <= scale.x + scale.width + 0.1
      for pixel in 0..=box.width.to_int_clamped(0, 2_000) {
        x = box.x + F64(pixel)
        expect strip.classes[index_at(x - 2.0, scale, strip)..=index_at(x + 2.0, scale, strip)].has(
          class
        )
      }

      if class is :new or box.width < 0.9 { continue }
      for i in index_at(box.x - 0.1, scale, strip)..=index_at(
        box.x + box.width + 0.1,
        scale,
        strip,
      ) {
        is_shown[i] = true
      }
    }
  }

  expect is_shown.find(false) is none and not tab.overflows_horizontally(css("html"))
}

fn index_at(x: F64, scale: BoundingBox, strip: Strip) -> Int {
  size = strip.run.size()
  ((x - scale.x) / scale.width * F64(size)).to_int_clamped(0, size - 1)
}

// `strip` has the right class for each point that the map shows.
fn expect_under_ruler(tab: BrowserTab, strip: Strip) {
  (ruler, labels) = (tab.bounding_box(css(".ruler")), tab.texts(css(".ruler span")))
  for i, box in tab.bounding_boxes(css(".ruler span")) {
    named = labels[i].to_int() else panic("a label is a number")
    expect index_at(box.x + box.width / 2.0, ruler, strip) + strip.run.first == named
  }

  expect_in_place(tab, slope_lane, ruler, strip)
}

fn strip_where(first: Point, last: Point, is_set: fn(Int) -> Bool) -> Strip {
  classes =
    List.filled_by(last - first + 1, i => if is_set(first + i) { Class.repeat } else { Class.new })
  Strip { run: run(first, last), classes }
}

test "many gaps at the start of the road don't move the stakes after them" {
  set_time_limit(5m)
  play(() => {
    site = fresh_job(last_point: 9_999)
    skipped = points_where(0, 199, point => point % 2 == 1)
    _ = site.stake(site.rita, 0, 199, skipped: skipped)
    site.preset(5_000, 8_999)
    tab = site.chief.open_tab("/road")
    tab.resize(each(390, 1_280), 800)
    expect tab.texts(css("{slope_lane} p")) == ["4100 current, 0 out of date"]
    expect_under_ruler(
      tab,
      strip_where(0, 9_999, it => (it < 200 and it % 2 == 0) or 5_000 <= it <= 8_999),
    )

    tab.type("Last point shown", "19")
    expect_under_ruler(tab, strip_where(0, 19, it => it % 2 == 0))
    expect tab.texts(css("{slope_lane} .stretch")) == List.filled_by(20, point => {
      Text("{point}: {if point % 2 == 0 { "Set from its current drawings" } else { "Never set" }}")
    })
  })
}

test "a road that's almost wholly staked looks it" {
  set_time_limit(5m)
  play(() => {
    site = fresh_job(last_point: 9_999)
    for first in 0..9_000 by 500 {
      skipped = points_where(first, first + 499, point => point % 30 == 0)
      _ = site.stake(site.rita, first, first + 499, skipped: skipped)
    }

    tab = site.chief.open_tab("/road")
    tab.resize(each(390, 1_280), 800)
    expect tab.texts(css("{slope_lane} p")) == ["8700 current, 0 out of date"]
    expect_under_ruler(tab, strip_where(0, 9_999, it => it < 9_000 and it % 30 != 0))
    expect boxes_in(tab, slope_lane, :repeat).sum(box => box.width)
      > tab.bounding_box(css(".ruler")).width * 0.86
  })
}

// Stakes four runs with few or many gaps, some from drawings that are then changed. The road's last
// point is staked too. Returns the id of a request for the first of those runs.
fn stake_at_random(site: Cast, edit rng: random.Rng, road: Run) -> Text {
  site.set_road(road.first, road.last)
  starts = List.filled_by(4, _ => Point(road.first + rng.below(road.size() - 499)))
  for i, first in starts {
    percent = [50, 3, 97, rng.below(100)][i]
    skipped = points_where(first, first + 499, point => point > first and rng.below(100) < percent)
    _ = site.stake(site.rita, first, first + 499, skipped: skipped)
  }

  site.issue_rev_b(coverage: :parts(List.filled_by(20, i => {
    first = starts[i % 4] + rng.below(400)
    every_kind(first, first + rng.below(if i < 4 { 100 } else { 3 }))
  })))

  site.preset(road.last, road.last, revision: 2)
  site.ask(site.abe, starts[0], starts[0] + 499).id
}

fn strip_on_map(site: Cast, shown: Run) -> Strip {
  classes = site.chief.send(Server.road.lanes())[0].stretches.flat_map(it => {
    List.filled(it.run.shared_with(shown)?.size() else 0, it.class)
  })

  Strip { run: shown, classes }
}

test "any road's stakes are drawn at their own points, on the map and in the list of requests" {
  set_time_limit(5m)
  size = each(700, 2_500, 6_001, 10_000)
  play(() => {
    var rng = random.new(u64(size))
    (site, road) = (Cast(), run(100_000 - size, 99_999))
    id = stake_at_random(site, edit rng, road)
    (map, list) = (site.chief.open_tab("/road"), site.chief.open_tab("/"))
    first = road.first + rng.below(size / 2)
    for shown in [road, run(first, first + rng.below(size / 2))] {
      map.type("First point shown", "{shown.first}")
      map.type("Last point shown", "{shown.last}")
      for width in [320, 390, 768, 1_280] {
        map.resize(width, 800)
        expect_under_ruler(map, strip_on_map(site, shown))
      }
    }

    strip = site.chief.send(Server.board.detail(id)).strip
    expect_in_place(list, ".small-strip", list.bounding_box(css(".small-strip")), strip)
  })
}
