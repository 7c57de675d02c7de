// What Undo, Redo and Escape do to typing in the fields of Arrange.
import test_tabs { BrowserTab }
import ./helpers {
  arrange_ghost, drag, gold_figure, has_gold, is_ready_at, open_fair, saved_tale, set_gold, share,
  title_of, type_place,
}
import ./rules/helpers as rules { ready_ghost, wolf_at }
import ./rules/made { Made }

with test_tabs

const fields = ["Title", "Gold", "Across", "Height", "Line for scene 1, Frog"]

fn shown_in_fields(tab: BrowserTab) -> List<Text> { fields.map(field => tab.value(field)) }

// Types in every field, so that the browser's own history has something for each.
fn fill_in_ghost() -> BrowserTab {
  tab = arrange_ghost()
  tab.click("Wolf")
  tab.type("Title", "Boo")
  tab.type("Line for scene 1, Frog", "Hi")
  type_place(tab, "1100", "100")
  set_gold(tab, "35")
  tab
}

test "in any field, the keys undo and redo just the latest step, and the browser's do nothing" {
  set_time_limit(180s)
  tab = fill_in_ghost()
  before = saved_tale(tab)
  drag(tab, [(1100.0, 100.0), (1000.0, 300.0)])
  undone: (Made, List<Text>) = (before, ["Boo", "35", "1100", "100", "Hi"])
  redone: (Made, List<Text>) =
    (before.after(wolf_at(1000, 300)), ["Boo", "35", "1000", "300", "Hi"])

  // Alt+Backspace and Ctrl+Y are the browser's own Undo and Redo, as in its menus.
  for field in fields {
    tab.click(field)
    for (key, expected) in [
      ("ctrl+z", undone),
      ("ctrl+y", undone),
      ("ctrl+shift+z", redone),
      ("ctrl+shift+z", redone),
      ("alt+backspace", redone),
    ] {
      tab.press(key)
      expect (saved_tale(tab), shown_in_fields(tab)) == expected and tab.is_focused(field)
    }
  }
}

test "in a field that's being typed in, Ctrl+Z takes back just that typing, even if it's held" {
  set_time_limit(180s)
  tab = fill_in_ghost()
  before = (saved_tale(tab), shown_in_fields(tab))
  for field in fields {
    tab.type(field, "77")
    tab.press("ctrl+shift+z")
    expect tab.value(field) == "77"
    tab.key_down("ctrl")
    tab.key_down("z")
    tab.key_repeat("z")
    for key in ["z", "ctrl"] { tab.key_up(key) }

    expect (saved_tale(tab), shown_in_fields(tab)) == before and tab.is_focused(field)
  }
}

test "a spell of typing is one step, sets off no shortcut, and keeps the win" {
  set_time_limit(120s)
  tab = arrange_ghost()
  tab.type("Title", "")
  expect title_of(tab) == "Untitled"
  for key in ["b", "e", "a", "r", "d"] { tab.press(key) }

  tab.press_in("Line for scene 1, Frog", "h")
  tab.type("Title", "beards")
  expect title_of(tab) == "beards" and is_ready_at(tab, 28)
  for (title, line) in [("beard", "h"), ("beard", ""), ("The Shy Ghost", "")] {
    tab.click("Undo")
    expect tab.value("Title") == title and tab.value("Line for scene 1, Frog") == line
  }

  expect tab.is_disabled("Undo") and saved_tale(tab) == ready_ghost()
}

test "the keys undo and redo a figure from its field, and Escape drops what's being typed" {
  set_time_limit(120s)
  tab = arrange_ghost()
  tab.press_in("Title", "tab")
  for key in ["3", "0", "enter", "ctrl+z"] { tab.press(key) }

  expect has_gold(tab, "", 28)
  tab.press("ctrl+shift+z")
  expect has_gold(tab, "30", 30)
  tab.type("Gold", "99")
  for key in ["escape", "tab"] { tab.press(key) }

  expect has_gold(tab, "30", 30)
}

test "Ctrl+Z in another field leaves an earlier figure alone, for me and for a friend" {
  set_time_limit(180s)
  (tab, field) = (arrange_ghost(), each("Title", "Line for scene 2, Ghost", "Height"))
  set_gold(tab, "35")
  drag(tab, [(1000.0, 200.0), (1000.0, 300.0)])
  tab.click(field)
  tab.press("ctrl+z")
  expect tab.is_focused(field) and has_gold(tab, "35", 35)
  theirs = open_fair(address: share(tab, "Share this tale"), browser: "friend")
  expect gold_figure(theirs) == "Gold star: 35 or fewer"
  tab.reload()
  expect is_ready_at(tab, 35)
}

test "a typed place waits in its fields, until Ctrl+Z in each or a move of the piece" {
  set_time_limit(120s)
  tab = fill_in_ghost()
  tab.type("Across", "700")
  tab.type("Height", "500")
  tab.press("escape")
  tab.click("Undo")
  expect shown_in_fields(tab) == ["Boo", "", "700", "500", "Hi"]
  tab.press_in("Height", "ctrl+z")
  expect shown_in_fields(tab) == ["Boo", "", "700", "100", "Hi"]
  tab.press("ctrl+z")
  expect shown_in_fields(tab) == ["Boo", "", "1000", "200", "Hi"]
}

test "an Undo that comes while Gold is still being typed in drops just that typing" {
  set_time_limit(120s)
  tab = fill_in_ghost()
  before = (saved_tale(tab), shown_in_fields(tab))
  tab.type("Gold", "77")

  // Not every browser leaves a field when a button is tapped.
  tab.fire_event("Undo", "click")
  expect (saved_tale(tab), shown_in_fields(tab)) == before
}
