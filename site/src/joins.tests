// Lines that join each other or the platform, and the rides that follow.
import test_tabs { BrowserTab }
import ./helpers { drag, draw_wedding, open_fair, ride_to_end, saved_track, tally }
import ./rules/field { Heading }
import ./rules/helpers as rules { wedding_way_back, wedding_way_out }
import ./rules/pick
import ./rules/tales { tales }

with test_tabs

test "a line that ends on the platform joins it, and wins" {
  set_time_limit(120s)
  tab = open_fair()
  draw_wedding(tab, rest: [(280.0, 125.0), (240.0, each(78.0, 70.0, 80.0, 90.0))])
  ride_to_end(tab)
  expect tally(tab) == "45 rails" and tab.is_visible("A tale well told!")
}

test "a line that runs along the platform lays no rails along it, and wins" {
  set_time_limit(120s)
  tab = open_fair()
  along: List<List<(F64, F64)>> = [
    [(240.0, 80.0), (130.0, 80.0)],
    [(240.0, 77.0), (200.0, 83.0), (160.0, 78.0)],
  ]
  draw_wedding(tab, rest: [(280.0, 125.0)] + along[each(0, 1)])
  ride_to_end(tab)
  expect tally(tab) == "45 rails" and tab.is_visible("A tale well told!")
}

test "a car that joins the platform too late is too fast for the brakes" {
  tab = open_fair()
  draw_wedding(tab, rest: [(280.0, 125.0), (200.0, 125.0), (160.0, 78.0)])
  ride_to_end(tab)
  expect tally(tab) == "47 rails"
  expect tab.is_visible("Every scene was right. The car was too fast for the brakes.")
}

test "a line that crosses the platform passes by" {
  tab = open_fair()
  draw_wedding(tab, rest: [(280.0, 125.0), (240.0, 30.0)])
  ride_to_end(tab)
  expect tab.is_visible("Every scene was right. The car ran off a loose end.")
}

test "a car rolls along the platform past a line that joins it" {
  tab = open_fair()
  draw_wedding(tab)
  drag(tab, [(160.0, 160.0), (200.0, 80.0)])
  tab.reload()
  ride_to_end(tab)
  expect tally(tab) == "45 rails" and tab.is_visible("A tale well told!")
}

test "Bend joins one loose end to another, in one step, and the car rolls across" {
  set_time_limit(120s)
  tab = open_fair()
  drag(tab, [(480.0, 338.0)] + wedding_way_out[2..])
  drag(tab, wedding_way_back)
  drag(tab, wedding_way_out[..2] + [(480.0, 380.0)])
  before = saved_track(tab, tales[0])
  tab.click("Bend")
  for (pull, end) in [(330.0, 338), (338.0, 338), (346.0, 338), (360.0, 360)] {
    drag(tab, [(480.0, 380.0), (480.0, pull)])
    expect saved_track(tab, tales[0]).rails.last()?.right == end
    ride_to_end(tab)
    expect tab.is_visible("A tale well told!") and tally(tab) == "44 rails"
    tab.click("Undo")
    expect saved_track(tab, tales[0]) == before
  }
}

// The heights of the loose ends that are this far across, from the lowest up.
fn loose_ends_at(tab: BrowserTab, x: Int) -> List<Int> {
  track = saved_track(tab, tales[0])
  ends = Heading.all.flat_map(heading => pick.loose_ends(track, heading))
  ends.filter(end => end.column * 40 == x).map(end => Int(end.height)).sorted()
}

test "Bend joins a loose end to the nearer of two that face it" {
  set_time_limit(120s)
  tab = open_fair()
  for height in [300.0, 400.0] { drag(tab, [(320.0, height), (400.0, height)]) }

  tab.click("Bend")
  drag(tab, [(400.0, 400.0), (400.0, 316.0)])
  tab.click("Draw")
  drag(tab, [(520.0, 200.0), (400.0, 200.0)])
  tab.click("Bend")
  for (pull, joined, left_loose) in [(306.0, 300, 316), (310.0, 316, 300)] {
    expect loose_ends_at(tab, 400) == [200, 300, 316]
    drag(tab, [(400.0, 200.0), (400.0, pull)])
    expect saved_track(tab, tales[0]).rails.last()?.left == joined
    expect loose_ends_at(tab, 400) == [left_loose]
    tab.click("Undo")
  }
}

test "within 12 units of the platform, Bend joins that, though a loose end is nearer" {
  set_time_limit(120s)
  tab = open_fair()
  drag(tab, [(120.0, 200.0), (200.0, 100.0)])
  drag(tab, [(320.0, 240.0), (200.0, 240.0)])
  tab.click("Bend")
  for (pull, joined, loose) in [(92.0, 80, 1), (93.0, 100, 0)] {
    expect loose_ends_at(tab, 200) == [100, 240]
    drag(tab, [(200.0, 240.0), (200.0, pull)])
    expect saved_track(tab, tales[0]).rails.last()?.left == joined
    expect loose_ends_at(tab, 200) == List.filled(loose, 100)
    tab.click("Undo")
  }
}
