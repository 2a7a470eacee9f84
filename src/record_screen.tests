// The Record screen saves just the marks that the chief made, or that it rightly suggested.
import test_tabs { BrowserTab, css }
import server/scenarios
import ./cast { Cast }
import ./corrections { marked_not_set }
import ./disputes { seen_bill }
import ./main { play }

with scenarios, test_tabs

// Apex has asked for these stakes, which are all repeats. Returns the request's id.
fn accept_repeats(site: Cast, first: Int, last: Int) -> Text {
  site.set_road(first, last)
  site.preset(first, last)
  site.accept(site.abe, first, last)
}

// ## Long requests

// Scrolls to a stake's number, and puts a finger on whatever is there.
fn tap_number(tab: BrowserTab, point: Int) { tab.tap(css("[aria-label='Point {point}'] .point")) }

test "a tap on a number marks that stake alone, on a long request" {
  set_time_limit(5m)
  (width, last, tapped, amount): (Int, Int, List<Int>, Int) =
    each((390, 199, [103], 1_980), (390, 599, [103, 599], 9_960), (1_280, 599, [103, 599], 9_960))
  play(() => {
    site = Cast()
    id = accept_repeats(site, 100, last)
    tab = site.chief.open_tab("/requests/{id}/record")
    tab.resize(width, 800)
    for point in tapped { tap_number(tab, point) }
    expect marked_not_set(tab) == tapped.map(point => Text("{point}"))
    expect tab.is_visible("{last - 99 - tapped.size} of {last - 99} set")

    tab.click("Record")
    bill = seen_bill(site.manager, id).value
    expect bill.amount.units == amount * 100 and not bill.points.any(point => tapped.has(point))
  })
}
