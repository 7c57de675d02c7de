import test_tabs { BrowserTab, css, role }
import ./helpers {
  drag, draw_wedding, gold_figure, open_fair, pixel_of, ride_to_end, saved_track, shows_track,
  stage, tally,
}
import ./rules/arrows { arrows }
import ./rules/tales { tales }
import ./rules/track { line }

with test_tabs

const level = [(400.0, 560.0), (720.0, 560.0)]

test "track appears where it's drawn, and Undo, Redo and Clear do as they say" {
  tab = open_fair()
  expect tab.is_disabled("Undo") and tab.is_disabled("Clear")
  drag(tab, level)
  expect tally(tab) == "8 rails" and shows_track(tab, (500.0, 560.0))
  tab.click("Undo")
  expect tally(tab) == "0 rails" and not shows_track(tab, (500.0, 560.0))
  tab.click("Redo")
  tab.click("Clear")
  expect tally(tab) == "0 rails"
  tab.click("Undo")
  expect tally(tab) == "8 rails"
}

test "Bend moves track, and Erase removes it" {
  tab = open_fair()
  drag(tab, level)
  tab.click("Bend")
  drag(tab, [(560.0, 560.0), (700.0, 440.0)])
  expect shows_track(tab, (560.0, 440.0)) and not shows_track(tab, (560.0, 560.0))
  tab.click("Erase")
  drag(tab, [(420.0, 555.0)])
  expect tally(tab) == "7 rails"
}

test "a line stops when the rails run out, and the tally says so in place of the gold figure" {
  set_time_limit(120s)
  tab = open_fair()
  for height in 140..=420 by 40 { drag(tab, [(0.0, F64(height)), (1200.0, F64(height))]) }

  expect tally(tab) == "240 rails" and gold_figure(tab) == "Gold star: 39 or fewer"
  drag(tab, [(400.0, 560.0), (800.0, 560.0)])
  expect saved_track(tab, tales[0]).rails[245..] == line(10, [560; 6])
  expect tally(tab) == "245 rails" and gold_figure(tab) == "There are no more rails"
  tab.click("Erase")
  drag(tab, [(420.0, 560.0)])
  expect tally(tab) == "244 rails" and gold_figure(tab) == "Gold star: 39 or fewer"
}

test "each tale has its own history" {
  tab = open_fair()
  drag(tab, level)
  tab.click(role(:tab, "2"))
  expect tally(tab) == "0 rails" and tab.is_disabled("Undo")
}

// Tale 1's 44 rails, which win. Their arrow is at (1000, 352) until it's switched.
fn open_on_screen(width: Int, height: Int, tool: Str) -> BrowserTab {
  tab = open_fair()
  draw_wedding(tab)
  tab.resize(width, height)
  tab.click(tool)
  tab
}

// Touches a place, moves by so many of the screen's pixels, and lifts.
fn roll(tab: BrowserTab, place: (F64, F64), across: F64, down: F64) {
  (x, y) = pixel_of(tab, place)
  tab.finger_down(stage, x, y)
  tab.finger_move(stage, x + across, y + down)
  tab.finger_up()
}

test "a finger that rolls on an arrow switches its fork, as one step" {
  set_time_limit(120s)
  tab = open_on_screen(844, 390, each("Draw", "Bend"))
  before = saved_track(tab, tales[0])
  roll(tab, (1000.0, 352.0), 0.0, 4.0)
  expect saved_track(tab, tales[0]).rails == before.rails
  ride_to_end(tab)
  expect tab.has_text(css(".verdict"), "Scene 4 should be Dragon, not Wedding")
  tab.click("Undo")
  ride_to_end(tab)
  expect tab.is_visible("A tale well told!") and tally(tab) == "44 rails"
}

fn arrow_place(track: Track) -> (F64, F64) {
  point = arrows(track)[0].point
  (point.x, point.height)
}

test "on any screen, a touch on an arrow is a tap within 10 pixels, whichever way it rolls" {
  set_time_limit(180s)
  (width, height) = each((390, 844), (844, 390), (1366, 800))
  tab = open_on_screen(width, height, each("Draw", "Bend"))
  var track = saved_track(tab, tales[0])
  for (across, down) in [(10.0, 0.0), (0.0, -9.0), (-6.0, 8.0), (0.0, 9.0), (-9.0, 0.0)] {
    roll(tab, arrow_place(track), across, down)
    track.switch(track.forks()[0])
    expect saved_track(tab, tales[0]) == track
  }
}

type Pull = far | there_and_back | off_the_arrow | by_mouse

test "any other pull on a phone bends the track, and leaves the fork as it was" {
  set_time_limit(120s)
  tab = open_on_screen(844, 390, "Bend")
  before = saved_track(tab, tales[0])
  arrow = arrow_place(before)
  for pull in Pull.all {
    match pull {
      :far => roll(tab, arrow, 0.0, 20.0)
      :there_and_back => {
        (x, y) = pixel_of(tab, arrow)
        tab.finger_down(stage, x, y)
        for down in [11.0, 4.0] { tab.finger_move(stage, x, y + down) }

        tab.finger_up()
      }
      :off_the_arrow => roll(tab, (840.0, 320.0), 0.0, 6.0)
      :by_mouse => drag(tab, [arrow, (arrow.0, arrow.1 - 12.0)])
    }

    bent = saved_track(tab, tales[0])
    expect bent.rails != before.rails and bent.shut.is_empty()
    tab.click("Undo")
  }
}
