import test_tabs { BrowserTab, css }
import ./helpers {
  arrange_ghost, drag, draw_ghost, is_ready_at, open_fair, readiness, refusal, ride_to_end,
  saved_tale, shows_ghosts_story, start_tale, title_of,
}
import ./rules/helpers as rules { ready_ghost, shy_ghost }

with test_tabs

fn order_of(tab: BrowserTab) -> List<Text> { tab.texts(css(".beats b")) }

test "The Shy Ghost is made from nothing, and won" {
  set_time_limit(180s)
  tab = open_fair()
  start_tale(tab)
  expect readiness(tab) == "Draft: it needs 2 scenes in order and a winning ride."
  tab.type("Title", "The Shy Ghost")
  for hoop in shy_ghost.hoops {
    tab.click(hoop.scene.title)
    drag(tab, [(F64(hoop.x), F64(hoop.height))])
  }

  for scene in ["Frog", "Ghost", "Ghost", "Feast"] { tab.click("Add {scene}") }

  tab.type("Line for scene 2, Ghost", "Boo!")
  tab.type("Line for scene 3, Ghost", `<b>Sorry</b> & "bye" #1.`)
  tab.type("Line for scene 4, Feast", "Crème for all 🍰")
  expect saved_tale(tab).design == shy_ghost and title_of(tab) == "The Shy Ghost"
  expect readiness(tab) == "Draft: it needs a winning ride."
  tab.click("Build")
  draw_ghost(tab, 30)
  ride_to_end(tab)
  expect shows_ghosts_story(tab) and is_ready_at(tab, 30)
}

test "text that's too long is refused, and the field stays as it was" {
  tab = arrange_ghost()
  (field, most, reason) = each(
    ("Title", 40, "A title can have up to 40 characters."),
    ("Line for scene 1, Frog", 100, "A line can have up to 100 characters."),
  )
  tab.type(field, "🍰".repeat(most))
  expect refusal(tab) == ""
  tab.press("x")
  expect refusal(tab) == reason and tab.value(field) == "🍰".repeat(most)
}

test "the order takes 8 scenes, and no more" {
  set_time_limit(120s)
  tab = arrange_ghost()
  for _ in 0..5 { tab.click("Add Wolf") }

  expect order_of(tab).size == 8 and refusal(tab) == "The order can have up to 8 scenes."
}

test "a tale with one scene left in its order is a draft" {
  tab = arrange_ghost()
  tab.click("Ghost")
  tab.click("Remove Ghost's hoop")
  tab.click("Take out scene 1, Frog")
  expect order_of(tab) == ["Feast"] and saved_tale(tab).design.hoop(:frog) is not none
  expect readiness(tab) == "Draft: it needs 2 scenes in order and a winning ride."
}

test "the keys move a scene down the order, and its line and the focus go with it" {
  set_time_limit(120s)
  tab = arrange_ghost()
  tab.press_in("Line for scene 2, Ghost", "shift+tab")
  for key in ["space", "down", "space"] { tab.press(key) }

  expect saved_tale(tab).design == shy_ghost.after(:move_beat(1, 2)) and is_ready_at(tab, 28)
  for key in ["space", "down", "space"] { tab.press(key) }

  expect order_of(tab) == ["Frog", "Ghost", "Feast", "Ghost"]
  expect tab.value("Line for scene 4, Ghost") == "Boo!"
  expect readiness(tab) == "Draft: it needs a winning ride."
}

test "a scene is moved in the order by the mouse, or by two taps" {
  set_time_limit(120s)
  tab = arrange_ghost()
  if each(true, false) {
    tab.drag("Move Frog", "Move Feast")
  } else {
    tab.tap("Move Frog")
    tab.tap("Move Feast")
  }

  expect order_of(tab) == ["Ghost", "Ghost", "Feast", "Frog"]
}
