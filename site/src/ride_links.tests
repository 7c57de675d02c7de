// Links to a ride in one of the eight, and the player's own track behind a shared one.
import test_tabs { BrowserTab, css }
import ./helpers {
  drag, open_fair, open_with_built, open_with_hint_built, ride_to_end, save_with, saved_rails,
  share, tally,
}
import ./rules/blueprint
import ./rules/helpers as rules { wedding_way_out }
import ./rules/tales { tales }
import ./rules/track { Rail, Track, line }
import ./sharing { Copier }

with test_tabs

test "a friend sees the same ride, keeps their own track, and gets no medal for watching" {
  set_time_limit(120s)
  mine = open_with_hint_built(1)
  ride_to_end(mine)
  mine.click("Share this ride")
  link = mine.copied() else panic("nothing was copied")

  theirs = open_fair(browser: "friend")
  theirs.click("2")
  drag(theirs, [(400.0, 560.0), (520.0, 560.0)])
  theirs.click("1")
  theirs.visit("/#{link.cut('#').1 else ""}")
  theirs.click("Skip")
  expect theirs.texts(css("aside small")) == ["Frog", "Kiss", "Kiss, backward", "Feast, backward"]
  expect mine.count(css(".medal")) == 1 and theirs.count(css(".medal")) == 0
  expect tally(theirs) == "34 rails"
  if each(true, false) { theirs.reload() } else { theirs.click("Undo") }
  expect tally(theirs) == "3 rails"
}

test "a link that was cut off says so" {
  tab = open_fair(address: "/#wedding.08n")
  expect tab.is_visible("That link doesn't hold a whole track.") and tally(tab) == "0 rails"
}

test "a link with as many rails as it can hold, nearly all cliffs, rides to a verdict" {
  var track = tales[0].bare_track()
  track.rails.append(List.filled_by(245, i => {
    (low, high) = (20 + i / 30, 580 - i / 30)
    (left, right) = if i % 2 == 0 { (low, high) } else { (high, low) }
    Rail { column: i % 30, left, right }
  }))

  tab = open_fair(address: "/#wedding.{blueprint.encode(tales[0], track)}")
  tab.click("Skip")
  expect tally(tab) == "245 rails" and tab.is_visible("Not quite")
}

// A friend's track for tale 1, which has 20 rails.
const shared = Track { rails: tales[0].bare_track().rails + line(8, [200; 21]) }
const shared_link = "/#wedding.{blueprint.encode(tales[0], shared)}"

test "going back to a shared ride with Redo doesn't save it over the player's own track" {
  set_time_limit(120s)
  tab = open_with_hint_built(0)
  tab.visit(shared_link)
  tab.click("Undo")
  tab.click("Redo")
  expect tally(tab) == "20 rails"
  tab.reload()
  expect tally(tab) == "44 rails"
}

test "Clear puts a shared ride away, and only then clears the player's own track" {
  set_time_limit(120s)
  tab = open_fair()
  tab.click("2")
  drag(tab, [(120.0, 456.0), (320.0, 330.0)])
  tab.visit("/#frog.08ll880b1drs0ksmdo0n597819la7w1c2glc1e0s901glls40rp8400u0jic")
  for (button, rails) in [("Clear", "5 rails"), ("Undo", "10 rails"), ("Clear", "5 rails")] {
    tab.click(button)
    expect tally(tab) == rails and tab.is_visible("Ride!")
  }

  tab.reload()
  expect tally(tab) == "5 rails"
  tab.click("Clear")
  expect tally(tab) == "0 rails"
  tab.click("Undo")
  expect tally(tab) == "5 rails"
}

type Step = draw | clear | undo | redo

// How many rails are on show, and how many a reload would bring back.
data Counts { shown: Int, saved: Int }

test "the player's track stays saved until they change a shared one, or clear their own" {
  set_time_limit(120s)
  steps: List<Step> = [each(Step.all), each(Step.all), :undo, :undo, :undo, :redo, :redo, :redo]
  tab = open_with_hint_built(0)
  tab.visit(shared_link)
  var history: List<Counts> = [Counts { shown: 44, saved: 44 }, Counts { shown: 20, saved: 44 }]
  var now = 1
  for i, step in steps {
    Counts { shown, saved } = history[now]
    match step {
      :draw | :clear => {
        height = 560.0 - 40.0 * F64(i)
        if step == :draw {
          drag(tab, [(1160.0, height), (1200.0, height)])
        } else {
          tab.click("Clear")
        }

        rails = if step == :draw { shown + 1 } else if shown != saved { saved } else { 0 }
        now += 1
        history.truncate(now)
        history.push(Counts { shown: rails, saved: rails })
      }
      :undo => {
        tab.press("ctrl+z")
        now = max(now - 1, 0)
      }
      :redo => {
        tab.press("ctrl+shift+z")
        now = min(now + 1, history.size - 1)
      }
    }

    expect tally(tab) == history[now].shown.with_noun("rail", "rails")
    expect saved_rails(tab, tales[0]) == history[now].saved.with_noun("rail", "rails")
  }
}

test "a shared ride with no rails can be put away too" {
  tab = open_with_hint_built(0)
  tab.visit("/#wedding.")
  expect tally(tab) == "0 rails"
  tab.click("Clear")
  expect tally(tab) == "44 rails"
}

// Tale 1's hint, with two gaps to jump and no top to its hill, wins with just 39 rails.
const on_gold = Track {
  rails: tales[0].hinted_track().rails.filter(rail => {
    not [(11, 400), (12, 395), (13, 380), (15, 268), (27, 440)].has(
      (Int(rail.column), Int(rail.left))
    )
  }),
}

test "a shared win doesn't tell the watcher that they've earned a gold star" {
  tab = open_fair(address: "/#wedding.{blueprint.encode(tales[0], on_gold)}")
  tab.click("Skip")
  expect tab.is_visible("A tale well told!") and tab.count(css(".medal")) == 0
  expect not tab.has_text(css(".verdict"), "earns a gold star")
}

test "a verdict gives the player credit just when the tale's tab does" {
  set_time_limit(120s)
  track = each(on_gold, tales[0].hinted_track())
  tab = if each(true, false) {
    open_with_built(tales[0], track)
  } else {
    open_fair(address: "/#wedding.{blueprint.encode(tales[0], track)}")
  }

  if tab.is_visible("Ride!") { tab.click("Ride!") }
  tab.click("Skip")
  (verdict, medals) = (css(".verdict"), tab.texts(css(".medal")))
  expect tab.has_text(verdict, "A tale well told!") and tab.has_text(verdict, tally(tab))
  expect tab.has_text(verdict, "You used") == not medals.is_empty()
  expect tab.has_text(verdict, "earns a gold star") == (medals == ["★"])
}

const own_notice = "That link is to your own track."
const shared_notice = "This is a shared ride. Your own track is kept unless you change this one."

// Draws 13 rails in tale 1, and returns the link to their ride.
fn share_short_ride(tab: BrowserTab) -> Text {
  drag(tab, wedding_way_out[..3])
  ride_to_end(tab)
  share(tab, "Share this ride")
}

test "a link to my own track plays it and says so, and Clear then clears it" {
  set_time_limit(120s)
  tab = open_fair(address: share_short_ride(open_fair()))
  expect tab.is_visible("Skip") and tally(tab) == "13 rails"
  expect tab.is_visible(own_notice) and not tab.is_visible(shared_notice)
  tab.click("Clear")
  expect tally(tab) == "0 rails"
  tab.click("Undo")
  expect tally(tab) == "13 rails" and saved_rails(tab, tales[0]) == "13 rails"
}

test "a friend who opens that link is told that their track is kept, and it is" {
  set_time_limit(120s)
  link = share_short_ride(open_fair())
  theirs = open_fair(browser: "friend")
  drag(theirs, wedding_way_out)
  theirs.visit(link)
  expect theirs.is_visible(shared_notice) and not theirs.is_visible(own_notice)
  theirs.click("Clear")
  expect tally(theirs) == "25 rails"
  theirs.reload()
  expect tally(theirs) == "25 rails"
}

type Sequel = own_link | clear | undo | draw | other_tab_saves_it

test "the page says that my track is kept only while it's behind a shared ride" {
  set_time_limit(120s)
  tab = open_with_hint_built(0)
  tab.visit(shared_link)
  expect tab.is_visible(shared_notice) and tally(tab) == "20 rails"
  expect saved_rails(tab, tales[0]) == "44 rails"
  match each(Sequel.all) {
    :own_link => tab.visit("/#wedding.{blueprint.encode(tales[0], tales[0].hinted_track())}")
    :clear => tab.click("Clear")
    :undo => tab.click("Undo")
    :draw => drag(tab, [(400.0, 560.0), (440.0, 560.0)])
    :other_tab_saves_it => tab.store(:local, "progress", save_with(tales[0], shared))
  }

  expect tally(tab) == saved_rails(tab, tales[0]) and not tab.is_visible(shared_notice)
}

test "OK takes the notice down, and leaves the shared ride on show" {
  set_time_limit(120s)
  tab = open_fair()
  drag(tab, wedding_way_out)
  tab.visit("/#wedding.08nit40b2shc0do7io")
  expect tab.is_visible(shared_notice)
  tab.click("OK")
  expect not tab.is_visible(shared_notice) and tally(tab) == "3 rails"
  tab.click("Clear")
  expect tally(tab) == "25 rails"
}

type Refusing {}

Refusing is Copier {
  fn write(self, _text: Str) -> Copier.write { :refused }
}

test "the page says so if the browser refuses to copy a link" with Copier = Refusing {} {
  set_time_limit(120s)
  tab = open_fair()
  drag(tab, wedding_way_out)
  ride_to_end(tab)
  tab.click("Share this ride")
  expect tab.is_visible("This browser wouldn't copy the link.") and tab.copied() is none
}
