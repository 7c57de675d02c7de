// Lines that join each other or the platform, and the rides that follow.
import test_tabs
import ./helpers { drag, draw_wedding, open_fair, ride_to_end, saved_track, tally }
import ./rules/helpers as rules { wedding_way_back, wedding_way_out }
import ./rules/tales { tales }

with test_tabs

test "a line that ends on the platform joins it, and wins" {
  set_time_limit(120s)
  tab = open_fair()
  draw_wedding(tab, rest: [(280.0, 125.0), (240.0, each(78.0, 70.0, 80.0, 90.0))])
  ride_to_end(tab)
  expect tally(tab) == "45 rails" and tab.is_visible("A tale well told!")
}

test "a line that runs along the platform lays no rails along it, and wins" {
  set_time_limit(120s)
  tab = open_fair()
  along: List<List<(F64, F64)>> = [
    [(240.0, 80.0), (130.0, 80.0)],
    [(240.0, 77.0), (200.0, 83.0), (160.0, 78.0)],
  ]
  draw_wedding(tab, rest: [(280.0, 125.0)] + along[each(0, 1)])
  ride_to_end(tab)
  expect tally(tab) == "45 rails" and tab.is_visible("A tale well told!")
}

test "a car that joins the platform too late is too fast for the brakes" {
  tab = open_fair()
  draw_wedding(tab, rest: [(280.0, 125.0), (200.0, 125.0), (160.0, 78.0)])
  ride_to_end(tab)
  expect tally(tab) == "47 rails"
  expect tab.is_visible("Every scene was right. The car was too fast for the brakes.")
}

test "a line that crosses the platform passes by" {
  tab = open_fair()
  draw_wedding(tab, rest: [(280.0, 125.0), (240.0, 30.0)])
  ride_to_end(tab)
  expect tab.is_visible("Every scene was right. The car ran off a loose end.")
}

test "a car rolls along the platform past a line that joins it" {
  tab = open_fair()
  draw_wedding(tab)
  drag(tab, [(160.0, 160.0), (200.0, 80.0)])
  tab.reload()
  ride_to_end(tab)
  expect tally(tab) == "45 rails" and tab.is_visible("A tale well told!")
}

test "Bend joins one loose end to another, in one step, and the car rolls across" {
  set_time_limit(120s)
  tab = open_fair()
  drag(tab, [(480.0, 338.0)] + wedding_way_out[2..])
  drag(tab, wedding_way_back)
  drag(tab, wedding_way_out[..2] + [(480.0, 380.0)])
  before = saved_track(tab, tales[0])
  tab.click("Bend")
  for (pull, end) in [(330.0, 338), (338.0, 338), (346.0, 338), (360.0, 360)] {
    drag(tab, [(480.0, 380.0), (480.0, pull)])
    expect saved_track(tab, tales[0]).rails.last()?.right == end
    ride_to_end(tab)
    expect tab.is_visible("A tale well told!") and tally(tab) == "44 rails"
    tab.click("Undo")
    expect saved_track(tab, tales[0]) == before
  }
}
