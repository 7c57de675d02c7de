// Links that carry a made tale, with or without a ride in it.
import test_tabs { BrowserTab, css, wait }
import ./helpers {
  arrange_ghost, drag, draw_ghost, gold_figure, hint_tally, is_ready_at, open_fair,
  open_with_hint_built, open_with_mine, ride_to_end, saved_tale, set_gold, share, shelf_of, shelve,
  shows_ghosts_hint, shows_ghosts_story, start_tale, tally, title_of,
}
import ./rules/blueprint
import ./rules/design { Design }
import ./rules/helpers as rules {
  first_link, forged, ghost_with_gold, long_win, ready_ghost, short_win, shy_ghost, wolf_at,
}
import ./rules/made { Made }
import ./rules/scene { Hoop, Scene }
import ./rules/tale { Beat }
import ./rules/tales { tales }
import ./rules/track { Rail }

with test_tabs

fn link_to(made: Made, ride: Text? = none) -> Text {
  "/#tale.{forged(made.design, made.hint_code else "", ride: ride)}"
}

fn storage_of(tab: BrowserTab) -> List<Text?> {
  tab.stored_keys(:local).map(key => tab.stored(:local, key))
}

test "a friend gets the puzzle alone, earns its marks, and keeps them when it comes again" {
  set_time_limit(180s)
  mine = open_with_mine(ready_ghost(), code: long_win)
  link = share(mine, "Share this tale")
  theirs = open_fair(address: link, browser: "friend")
  expect title_of(theirs) == "The Shy Ghost" and saved_tale(theirs) == ready_ghost()
  expect theirs.texts(css(".beats b")) == ["Frog", "Ghost", "Ghost", "Feast"]
  expect tally(theirs) == "0 rails" and gold_figure(theirs) == "Gold star: 28 or fewer"
  expect theirs.is_visible("Ride!") and not shows_ghosts_hint(theirs)
  draw_ghost(theirs, 30)
  ride_to_end(theirs)
  expect shows_ghosts_story(theirs) and shelf_of(theirs) == ["The Shy Ghost: ✓"]
  theirs.click("Clear")
  draw_ghost(theirs, 28)
  ride_to_end(theirs)
  theirs.click(css("[role=tab]:first-child"))
  theirs.visit(link)
  expect shelf_of(theirs) == ["The Shy Ghost: ★"] and tally(theirs) == "28 rails"

  mine.click("Arrange")
  drag(mine, [(1000.0, 200.0), (1000.0, 300.0)])
  theirs.visit(share(mine, "Share this tale"))
  expect shelf_of(theirs) == ["The Shy Ghost: ★", "The Shy Ghost: "] and tally(theirs) == "0 rails"
}

test "neither a draft nor a ride in it can be shared" {
  tab = open_with_mine(ready_ghost().after(:unhang(:ghost)).after(:unhang(:frog)), code: short_win)
  ride_to_end(tab)
  expect tab.is_visible("A tale well told!") and not tab.is_visible("Share this ride")
  expect tab.is_disabled("Share this tale")
}

test "a received tale is shared on as it came, even after a shorter win, and can be remixed" {
  set_time_limit(120s)
  link = link_to(Made(shy_ghost, win: long_win))
  tab = open_fair(address: link)
  tab.press("a")
  draw_ghost(tab, 28)
  ride_to_end(tab)
  expect not tab.is_visible("Arrange") and gold_figure(tab) == "Gold star: 30 or fewer"
  expect share(tab, "Share this tale") == link
  start_tale(tab, button: "Remix")
  expect saved_tale(tab) == Made(shy_ghost) and tab.is_visible("Arrange")
  expect shelf_of(tab) == ["The Shy Ghost: Draft", "The Shy Ghost: ★"]
}

test "a link that's cut short or can't be won is refused, and changes nothing" {
  set_time_limit(120s)
  tab = open_with_mine(Made(shy_ghost), code: long_win)
  before = storage_of(tab)
  link = link_to(ready_ghost())
  cut_short = "That link doesn't hold a whole tale. It may have been cut short."
  for (address, message) in [
    (link[..3], "That link doesn't hold a whole track."),
    (link[..7], cut_short),
    (link[..link.size - 1], cut_short),
    (
      "/#tale.{forged(shy_ghost.after(wolf_at(560, 240)), short_win)}",
      "That link's tale can't be won by its own hint.",
    ),
    (link_to(ghost_with_gold(27)), "That link's tale breaks a rule of the workshop."),
  ] {
    tab.visit(address)
    expect tab.has_text(css(".toasts"), message)
    expect storage_of(tab) == before
      and title_of(tab) == "The Shy Ghost"
      and tally(tab) == "30 rails"
  }
}

test "a shared ride brings its tale along, and earns nothing" {
  set_time_limit(120s)
  mine = open_with_mine(ready_ghost(), code: long_win)
  ride_to_end(mine)
  link = share(mine, "Share this ride")
  theirs = open_fair(address: link, browser: "friend")
  theirs.click("Skip")
  expect shows_ghosts_story(theirs) and tally(theirs) == "30 rails"
  expect share(theirs, "Share this ride") == link
  expect shelf_of(theirs) == ["The Shy Ghost: "] and gold_figure(theirs) == "Gold star: 28 or fewer"
  if each(true, false) { theirs.click("Clear") } else { theirs.visit(link_to(ready_ghost())) }
  expect tally(theirs) == "0 rails"
}

test "a friend's shorter ride in my own tale takes neither my track nor my hint" {
  set_time_limit(120s)
  made = Made(shy_ghost, win: long_win)
  tab = open_with_mine(made, code: long_win)
  tab.click("Arrange")
  tab.visit(link_to(made, ride: short_win))
  tab.click("Skip")
  expect tally(tab) == "28 rails" and tab.is_visible("A tale well told!") and is_ready_at(tab, 30)
  tab.click("Arrange")
  tab.type("Title", "Boo")
  expect tally(tab) == "30 rails" and shelf_of(tab) == ["Boo: Ready"]
  tab.click("Undo")
  expect tally(tab) == "28 rails"
  tab.reload()
  expect tally(tab) == "30 rails" and saved_tale(tab) == made
}

test "a friend plays for the typed figure, and passes it on by either kind of link" {
  set_time_limit(180s)
  mine = arrange_ghost()
  set_gold(mine, "30")
  theirs = open_fair(address: share(mine, "Share this tale"), browser: "friend")
  expect gold_figure(theirs) == "Gold star: 30 or fewer" and not theirs.is_visible("Arrange")
  theirs.click("Hint")
  expect shows_ghosts_hint(theirs) and hint_tally(theirs) == "Hint: 28"
  draw_ghost(theirs, 30)
  ride_to_end(theirs)
  expect theirs.is_visible("You used 30 rails, which earns a gold star.")
  expect shelf_of(theirs) == ["The Shy Ghost: ★"]
  for button in ["Share this tale", "Share this ride"] {
    wait(6s)  // Until then, toasts cover the foot of the ticket.
    next = open_fair(address: share(theirs, button), browser: button)
    expect gold_figure(next) == "Gold star: 30 or fewer" and saved_tale(next) == ghost_with_gold(30)
    next.close()
  }
}

test "a figure that's still being typed is shared, and a win with one rail more earns a tick" {
  set_time_limit(180s)
  mine = arrange_ghost()
  mine.type("Gold", "29")
  theirs = open_fair(address: share(mine, "Share this tale"), browser: "friend")
  for (rails, verdict, mark) in [
    (30, "You used 30 rails. Do it in 29 for a gold star.", "✓"),
    (28, "You used 28 rails, which earns a gold star.", "★"),
  ] {
    draw_ghost(theirs, rails)
    ride_to_end(theirs)
    expect theirs.is_visible(verdict) and shelf_of(theirs) == ["The Shy Ghost: {mark}"]
    theirs.click("Clear")
  }
}

test "a figure that the hint doesn't earn isn't shared, even while it's still being typed" {
  tab = arrange_ghost()
  tab.type("Gold", "27")
  tab.point_at("Share this tale", 10.0, 10.0)
  tab.pointer_down()
  tab.pointer_up()
  expect tab.copied() is none and saved_tale(tab) == ghost_with_gold(27)
}

test "an old link's tale is the same as one with its figure typed, and no other" {
  set_time_limit(180s)
  (mine, old_link) = (arrange_ghost(), "/#tale.{first_link}")
  theirs = open_fair(address: old_link, browser: "friend")
  draw_ghost(theirs, 28)
  ride_to_end(theirs)
  set_gold(mine, "28")
  theirs.visit(share(mine, "Share this tale"))
  expect shelf_of(theirs) == ["The Shy Ghost: ★"] and tally(theirs) == "28 rails"
  set_gold(mine, "30")
  theirs.visit(share(mine, "Share this tale"))
  expect shelf_of(theirs) == ["The Shy Ghost: ★", "The Shy Ghost: "]
  expect tally(theirs) == "0 rails" and gold_figure(theirs) == "Gold star: 30 or fewer"
  theirs.visit(old_link)
  expect tally(theirs) == "28 rails" and gold_figure(theirs) == "Gold star: 28 or fewer"
}

test "a full shelf opens a tale that it has, and refuses another" {
  set_time_limit(120s)
  tab = open_fair()
  for i in 0..50 {
    shelve(tab, "{i}", ready_ghost().after(:retitle("Tale {i}")), is_heard: false)
  }

  before = storage_of(tab)
  tab.visit(link_to(ready_ghost(), ride: each(none, some(long_win))))
  expect tab.is_visible("The shelf is full. Delete one of its 50 tales to make room.")
  expect storage_of(tab) == before and title_of(tab) == "The Dragon at the Wedding"
  tab.visit(link_to(ready_ghost().after(:retitle("Tale 7"))))
  expect title_of(tab) == "Tale 7"
}

test "a link leaves the eight their tracks and marks" {
  set_time_limit(120s)
  tab = open_with_hint_built(0)
  ride_to_end(tab)
  tab.visit(link_to(ready_ghost(), ride: long_win))
  tab.click("Skip")
  tab.click(css("[role=tab]:first-child"))
  expect tally(tab) == "44 rails" and tab.texts(css(".medal")) == ["✓"]
}

// Tale 8 with all 17 scenes, the longest words, the highest gold, and a win that has every rail
// there's room for.
pub fn largest() -> Made {
  var design = Design { ..Design.of(tales[7]), title: "🍰".repeat(40), gold: 245 }
  design.order = design.order.map(beat => Beat { ..beat, words: "🍰".repeat(100) })
  for i, scene in Scene.all.filter(scene => design.hoop(scene) is none) {
    design = design.after(:hang(Hoop { scene, x: 1075 + 85 * (i % 2), height: 40 + 85 * (i / 2) }))
  }

  var track = tales[7].hinted_track()
  spare = 250 - track.rails.size
  track.rails.append(List.filled_by(spare, i => Rail { column: 29, left: 300, right: 100 + i }))
  Made(design, win: blueprint.encode(tales[7], track))
}

test "the largest tale and ride come by a link, as the last on a shelf of others like it" {
  set_time_limit(180s)
  made = largest()
  tab = open_fair()
  for i in 0..49 {
    shelve(tab, "{i}", made.after(:retitle("{i}")), is_heard: false)
  }

  tab.visit(link_to(made, ride: made.hint_code))
  tab.click("Skip")
  expect tab.is_visible("A tale well told!") and tally(tab) == "245 rails"
  expect tab.texts(css(".words")) == List.filled(8, "🍰".repeat(100))
  tab.reload()
  expect saved_tale(tab) == made and made.design.hoops.size == 17 and shelf_of(tab).size == 50
}

test "a link to my own ride in my own tale says that it's my track" {
  set_time_limit(120s)
  mine = open_with_mine(ready_ghost(), code: long_win)
  ride_to_end(mine)
  tab = open_fair(address: share(mine, "Share this ride"))
  expect tab.is_visible("Skip") and tab.is_visible("That link is to your own track.")
  expect not tab.has_text(css(".toasts"), "is kept")
  tab.click("Clear")
  expect tally(tab) == "0 rails"
  tab.click("Undo")
  expect tally(tab) == "30 rails"
}
