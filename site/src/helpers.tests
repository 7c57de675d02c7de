import json
import test_tabs { BrowserTab, TestColor, css, open_tab, wait }
import ./rules/blueprint
import ./rules/helpers as rules {
  ghost_hilltop, ghost_way_back, ghost_way_out, place_of, ready_ghost, sketches_of,
  wedding_way_back, wedding_way_out,
}
import ./rules/made { Made }
import ./rules/progress { Progress }
import ./rules/shelf { Entry, Shelf }
import ./rules/tale { Tale }
import ./rules/tales { tales }
import ./rules/track { Track }

pub const stage = css("#stage")

pub fn open_fair(address: Str = "/", browser: Str = "tab") -> BrowserTab {
  tab = open_tab(address, browser: browser)
  tab.resize(1366, 800)
  tab.set_frame_rate(4)
  tab
}

pub fn open_with_hint_built(number: Int) -> BrowserTab {
  open_with_built(tales[number], tales[number].hinted_track())
}

pub fn open_with_built(tale: Tale, track: Track) -> BrowserTab {
  tab = open_fair()
  tab.store(:local, "progress", save_with(tale, track))
  tab.reload()
  tab.set_frame_rate(4)
  tab
}

pub fn save_with(tale: Tale, track: Track) -> Text {
  var saved = Progress { open_tale: tale.id }
  saved.blueprints[tale.id] = blueprint.encode(tale, track)
  json.encode(saved)
}

// Turns an x and a height into pixels from the canvas's corner.
pub fn pixel_of(tab: BrowserTab, place: (F64, F64)) -> (F64, F64) {
  scale = tab.bounding_box(stage).width / 1200.0
  (place.0 * scale, (634.0 - place.1) * scale)
}

// Presses at the first place and moves through the rest, without letting go.
pub fn hold(tab: BrowserTab, path: [(F64, F64)]) {
  for i, place in path {
    (x, y) = pixel_of(tab, place)
    tab.point_at(stage, x, y)
    if i == 0 { tab.pointer_down() }
  }
}

pub fn drag(tab: BrowserTab, path: [(F64, F64)]) {
  hold(tab, path)
  tab.pointer_up()
}

pub fn trace_hint(tab: BrowserTab, tale: Int = 0) {
  for sketch in sketches_of(tales[tale]) {
    drag(tab, sketch.joints().map(joint => place_of(joint.point())))
  }
}

pub fn ride_to_end(tab: BrowserTab) {
  tab.click("Ride!")
  tab.click("Skip")
}

// Returns the address that the button copies.
pub fn share(tab: BrowserTab, button: Str) -> Text {
  tab.click(button)
  "/#{(tab.copied() else panic("nothing was copied")).cut('#').1 else ""}"
}

pub fn tally(tab: BrowserTab) -> Text { tab.texts(css(".tally b"))[0] }

pub fn saved_track(tab: BrowserTab, tale: Tale) -> Track {
  saved =
    json.try_decode<Progress>(tab.stored(:local, "progress") else "\{}") else panic("it's damaged")
  saved.track(tale)
}

// What the tally would say after a reload.
pub fn saved_rails(tab: BrowserTab, tale: Tale) -> Text {
  tale.rails_laid(saved_track(tab, tale)).with_noun("rail", "rails")
}

pub fn color_at(tab: BrowserTab, place: (F64, F64)) -> TestColor {
  wait(250ms)
  (x, y) = pixel_of(tab, place)
  tab.color_at(stage, x, y)
}

// Track is red, with pale lights along its middle.
pub fn shows_track(tab: BrowserTab, place: (F64, F64)) -> Bool { color_at(tab, place).r > 215 }

// Draws tale 1's way out, and its way back as far as Home. That goes on through the rest.
pub fn draw_wedding(tab: BrowserTab, rest: List<(F64, F64)> = wedding_way_back[4..]) {
  drag(tab, wedding_way_out)
  drag(tab, wedding_way_back[..4] + rest)
}

// Draws tale 1 with a way back that dips to this height over the platform, and never joins it.
pub fn draw_dip(tab: BrowserTab, height: F64) {
  draw_wedding(tab, rest: [(280.0, 125.0), (200.0, height), (120.0, 140.0), (0.0, 460.0)])
  drag(tab, [(280.0, 125.0), (320.0, 200.0), (360.0, 330.0), (400.0, 560.0)])
}

// `button` is "New tale" or "Remix".
pub fn start_tale(tab: BrowserTab, button: Str = "New tale") {
  tab.click("More tales")
  tab.click(button)
}

// Saves a tale under this id, as another tab would.
pub fn shelve(
  tab: BrowserTab,
  id: Str,
  made: Made,
  is_received: Bool = false,
  is_heard: Bool = true,
) {
  text = Entry { id, made, is_received, number: 0 }.encode()
  tab.store(:local, "tale/{id}", text, is_heard: is_heard)
}

pub fn open_with_mine(made: Made, code: Str = "") -> BrowserTab {
  tab = open_fair()
  shelve(tab, "mine", made)
  var saved = Progress { open_tale: "mine" }
  saved.blueprints["mine"] = code
  tab.store(:local, "progress", json.encode(saved))
  tab.reload()
  tab.set_frame_rate(4)
  tab
}

// Each tale's title and mark, as More tales lists them.
pub fn shelf_of(tab: BrowserTab) -> List<Text> {
  tab.click("More tales")
  (titles, marks) = (tab.texts(css(".book b")), tab.texts(css(".book .mark")))
  tab.click("Close")
  List.filled_by(titles.size, i => "{titles[i]}: {marks[i]}")
}

pub fn open_from_shelf(tab: BrowserTab, position: Int) {
  tab.click("More tales")
  tab.click(css(".rows li:nth-child({position + 1}) .book"))
}

pub fn title_of(tab: BrowserTab) -> Text { tab.texts(css("main h2"))[0] }

pub fn readiness(tab: BrowserTab) -> Text { tab.texts(css(".readiness"))[0] }

pub fn gold_figure(tab: BrowserTab) -> Text { tab.texts(css(".tally small"))[0] }

// The tally gives the hint's rails only where they aren't the gold figure.
pub fn hint_tally(tab: BrowserTab) -> Text { tab.texts(css(".hint-rails")).join("") }

pub fn is_ready_at(tab: BrowserTab, gold: Int) -> Bool {
  readiness(tab) == "Ready to send to a friend."
    and gold_figure(tab) == "Gold star: {gold} or fewer"
}

// Draws The Shy Ghost's win, with 30 rails or 28.
pub fn draw_ghost(tab: BrowserTab, rails: Int) {
  drag(tab, if rails == 30 { ghost_way_out + [ghost_hilltop] } else { ghost_way_out })
  drag(tab, ghost_way_back)

  expect tally(tab) == "{rails} rails"
}

pub fn shows_ghosts_story(tab: BrowserTab) -> Bool {
  tab.texts(css(".words"))
      == ["A frog stared at them.", "Boo!", `<b>Sorry</b> & "bye" #1.`, "Crème for all 🍰"]
    and tab.texts(css("aside small")) == ["Frog", "Ghost", "Ghost, backward", "Feast, backward"]
    and tab.count(css(".muddled")) == 0
    and tab.is_visible("The End.")
}

// The hint's arrow is on the way back from the fork at (640, 270).
pub fn shows_ghosts_hint(tab: BrowserTab) -> Bool {
  color_at(tab, (607.0, 232.0)) == TestColor { r: 255, g: 243, b: 214, a: 255 }
}

// The open tale, as a reload would find it.
pub fn saved_tale(tab: BrowserTab) -> Made {
  progress = json.try_decode<Progress>(tab.stored(:local, "progress") else "") else Progress {}
  var shelf = Shelf()
  shelf.restore(progress.open_tale, tab.stored(:local, "tale/{progress.open_tale}") else "")
  shelf.entries.get(progress.open_tale)?.made else panic("no tale of the shelf is open")
}

// The Shy Ghost, ready at 28 and being arranged.
pub fn arrange_ghost(code: Str = "") -> BrowserTab {
  tab = open_with_mine(ready_ghost(), code: code)
  tab.click("Arrange")
  tab
}

pub fn set_gold(tab: BrowserTab, text: Str) {
  tab.type("Gold", text)
  tab.press("enter")
}

pub fn refusal(tab: BrowserTab) -> Text { tab.texts(css(".refusal")).join("") }

pub fn has_gold(tab: BrowserTab, field: Str, gold: Int) -> Bool {
  tab.value("Gold") == field and is_ready_at(tab, gold)
}

pub fn type_place(tab: BrowserTab, across: Str, height: Str) {
  tab.type("Across", across)
  tab.type("Height", height)
  tab.press("enter")
}
