import test_tabs { BrowserTab, css, role }
import ./helpers {
  arrange_ghost, drag, is_ready_at, open_fair, readiness, refusal, saved_tale, stage, start_tale,
  tally, type_place,
}
import ./rules/helpers as rules { ready_ghost, shy_ghost, wolf_at }
import ./rules/scene { Hoop }

with test_tabs

fn place_shown(tab: BrowserTab) -> (Text, Text) { (tab.value("Across"), tab.value("Height")) }

type Hanging = by_tap | by_keys | by_typing

test "a scene is hung by a tap, by the keys or by typing its place, as one step" {
  set_time_limit(120s)
  tab = open_fair()
  start_tale(tab)
  expect tab.count(role(:radio)) == 19
  tab.click("Frog")
  expect place_shown(tab) == ("600", "390") and tab.is_disabled("Undo")
  match each(Hanging.all) {
    :by_tap => drag(tab, [(551.0, 339.0)])
    :by_keys => for key in ["shift+left", "shift+down", "enter"] { tab.press_in(stage, key) }
    :by_typing => type_place(tab, "552", "338")
  }

  expect saved_tale(tab).design.hoops == [Hoop { scene: :frog, x: 550, height: 340 }]
  expect place_shown(tab) == ("550", "340") and tally(tab) == "0 rails"
  tab.click("Undo")
  drag(tab, [(800.0, 300.0)])
  expect saved_tale(tab).design.hoops.is_empty() and tab.is_disabled("Undo")
}

test "a scene that can't hang where it's put stays in hand" {
  tab = arrange_ghost()
  tab.click("Moon")
  drag(tab, [(440.0, 320.0)])
  expect refusal(tab) == "Moon would touch Frog." and saved_tale(tab) == ready_ghost()
  drag(tab, [(1000.0, 500.0)])
  expect saved_tale(tab).design.hoop(:moon) == Hoop { scene: :moon, x: 1000, height: 500 }
}

test "a typed place is judged as a dragged one is, and stays within the fairground" {
  set_time_limit(120s)
  tab = arrange_ghost()
  tab.click("Wolf")
  type_place(tab, "440", "320")
  expect refusal(tab) == "Wolf would touch Frog." and saved_tale(tab) == ready_ghost()
  type_place(tab, "9999", "-5")
  expect place_shown(tab) == ("1160", "40") and tab.is_focused("Height")
  expect saved_tale(tab) == ready_ghost().after(wolf_at(1160, 40))
  tab.click("Ramp")
  tab.type("Height", "550")
  tab.click("Move")
  expect saved_tale(tab).design.start == 550 and is_ready_at(tab, 28)
  tab.click("Platform")
  type_place(tab, "170", "100")
  expect place_shown(tab) == ("160", "100") and saved_tale(tab).design.station.column == 4
}

test "tale 7's brakes spoil the hint, and one Undo brings both back" {
  tab = arrange_ghost()
  tab.click("Platform")
  tab.type("Brakes", "worn")
  expect saved_tale(tab).design.station.brakes == 680
  expect readiness(tab) == "Draft: it needs a winning ride."
  tab.click("Undo")
  expect is_ready_at(tab, 28) and tab.value("Brakes") == "usual"
}

test "removing a hoop takes it out of the order" {
  tab = arrange_ghost()
  drag(tab, [(720.0, 330.0)])
  tab.click("Remove Ghost's hoop")
  expect tab.texts(css(".beats b")) == ["Frog", "Feast"] and is_ready_at(tab, 28)
  expect saved_tale(tab).design == shy_ghost.after(:unhang(:ghost))
}
