import test_tabs { BrowserTab, css, role }
import ./helpers {
  arrange_ghost, drag, is_ready_at, open_fair, readiness, refusal, saved_tale, set_gold, stage,
  start_tale, tally,
}
import ./rules/helpers as rules { ready_ghost, shy_ghost, wolf_at }
import ./rules/made { Made }
import ./rules/scene { Hoop }

with test_tabs

fn type_place(tab: BrowserTab, across: Str, height: Str) {
  tab.type("Across", across)
  tab.type("Height", height)
  tab.press("enter")
}

fn place_shown(tab: BrowserTab) -> (Text, Text) { (tab.value("Across"), tab.value("Height")) }

test "a scene is hung by a tap, by the keys or by typing its place, as one step" {
  set_time_limit(120s)
  tab = open_fair()
  start_tale(tab)
  expect tab.count(role(:radio)) == 19
  tab.click("Frog")
  expect place_shown(tab) == ("600", "390") and tab.is_disabled("Undo")
  match each(0, 1, 2) {
    0 => drag(tab, [(551.0, 339.0)])
    1 => for key in ["shift+left", "shift+down", "enter"] { tab.press_in(stage, key) }
    else => type_place(tab, "552", "338")
  }

  expect saved_tale(tab).design.hoops == [Hoop { scene: :frog, x: 550, height: 340 }]
  expect place_shown(tab) == ("550", "340") and tally(tab) == "0 rails"
  tab.click("Undo")
  drag(tab, [(800.0, 300.0)])
  expect saved_tale(tab).design.hoops.is_empty() and tab.is_disabled("Undo")
}

test "a scene that can't hang where it's put stays in hand" {
  tab = arrange_ghost()
  tab.click("Moon")
  drag(tab, [(440.0, 320.0)])
  expect refusal(tab) == "Moon would touch Frog." and saved_tale(tab) == ready_ghost()
  drag(tab, [(1000.0, 500.0)])
  expect saved_tale(tab).design.hoop(:moon) == Hoop { scene: :moon, x: 1000, height: 500 }
}

test "a typed place is judged as a dragged one is, and stays within the fairground" {
  set_time_limit(120s)
  tab = arrange_ghost()
  tab.click("Wolf")
  type_place(tab, "440", "320")
  expect refusal(tab) == "Wolf would touch Frog." and saved_tale(tab) == ready_ghost()
  type_place(tab, "9999", "-5")
  expect place_shown(tab) == ("1160", "40") and tab.is_focused("Height")
  expect saved_tale(tab) == ready_ghost().after(wolf_at(1160, 40))
  tab.click("Ramp")
  tab.type("Height", "550")
  tab.click("Move")
  expect saved_tale(tab).design.start == 550 and is_ready_at(tab, 28)
  tab.click("Platform")
  type_place(tab, "170", "100")
  expect place_shown(tab) == ("160", "100") and saved_tale(tab).design.station.column == 4
}

test "tale 7's brakes spoil the hint, and one Undo brings both back" {
  tab = arrange_ghost()
  tab.click("Platform")
  tab.type("Brakes", "worn")
  expect saved_tale(tab).design.station.brakes == 680
  expect readiness(tab) == "Draft: it needs a winning ride."
  tab.click("Undo")
  expect is_ready_at(tab, 28) and tab.value("Brakes") == "usual"
}

test "removing a hoop takes it out of the order" {
  tab = arrange_ghost()
  drag(tab, [(720.0, 330.0)])
  tab.click("Remove Ghost's hoop")
  expect tab.texts(css(".beats b")) == ["Frog", "Feast"] and is_ready_at(tab, 28)
  expect saved_tale(tab).design == shy_ghost.after(:unhang(:ghost))
}

const fields = ["Title", "Gold", "Across", "Height", "Line for scene 1, Frog"]

fn shown_in_fields(tab: BrowserTab) -> List<Text> { fields.map(field => tab.value(field)) }

// Types in every field, so that the browser's own history has something for each.
fn fill_in_ghost() -> BrowserTab {
  tab = arrange_ghost()
  tab.click("Wolf")
  tab.type("Title", "Boo")
  tab.type("Line for scene 1, Frog", "Hi")
  type_place(tab, "1100", "100")
  set_gold(tab, "35")
  tab
}

test "in any field, the keys undo and redo just the latest step, and the browser's do nothing" {
  set_time_limit(180s)
  tab = fill_in_ghost()
  before = saved_tale(tab)
  drag(tab, [(1100.0, 100.0), (1000.0, 300.0)])
  undone: (Made, List<Text>) = (before, ["Boo", "35", "1100", "100", "Hi"])
  redone: (Made, List<Text>) =
    (before.after(wolf_at(1000, 300)), ["Boo", "35", "1000", "300", "Hi"])

  // Alt+Backspace and Ctrl+Y are the browser's own Undo and Redo, as in its menus.
  for field in fields {
    tab.click(field)
    for (key, expected) in [
      ("ctrl+z", undone),
      ("ctrl+y", undone),
      ("ctrl+shift+z", redone),
      ("ctrl+shift+z", redone),
      ("alt+backspace", redone),
    ] {
      tab.press(key)
      expect (saved_tale(tab), shown_in_fields(tab)) == expected and tab.is_focused(field)
    }
  }
}

test "in a field that's being typed in, Ctrl+Z takes back just that typing, even if it's held" {
  set_time_limit(180s)
  tab = fill_in_ghost()
  before = (saved_tale(tab), shown_in_fields(tab))
  for field in fields {
    tab.type(field, "77")
    tab.press("ctrl+shift+z")
    expect tab.value(field) == "77"
    tab.key_down("ctrl")
    tab.key_down("z")
    tab.key_repeat("z")
    for key in ["z", "ctrl"] { tab.key_up(key) }

    expect (saved_tale(tab), shown_in_fields(tab)) == before and tab.is_focused(field)
  }
}
