import test_tabs { css, role }
import ./helpers {
  drag, open_fair, open_from_shelf, open_with_hint_built, open_with_mine, shelf_of, shelve,
  start_tale, tally, title_of,
}
import ./rules/helpers as rules { ready_ghost, short_win }

with test_tabs

test "a new tale is an untitled draft, which is still open after a reload" {
  tab = open_fair()
  expect shelf_of(tab).is_empty()
  start_tale(tab)
  tab.reload()
  expect title_of(tab) == "Untitled" and tab.count(css(".beats li")) == 0
  expect shelf_of(tab) == ["Untitled: Draft"]
  expect tab.count(css("[role=tab][aria-selected=true]")) == 0
}

test "each tale on the shelf keeps its own track" {
  set_time_limit(120s)
  tab = open_with_mine(ready_ghost(), code: short_win)
  start_tale(tab, button: "Remix")
  expect title_of(tab) == "The Shy Ghost" and tally(tab) == "0 rails"
  tab.click("Build")
  drag(tab, [(400.0, 560.0), (520.0, 560.0)])
  tab.reload()
  expect shelf_of(tab) == ["The Shy Ghost: Ready", "The Shy Ghost: Draft"]
  for (position, rails) in [(0, "28 rails"), (1, "3 rails")] {
    open_from_shelf(tab, position)
    expect tally(tab) == rails
  }
}

test "the keyboard can get back from the shelf to the eight" {
  tab = open_with_mine(ready_ghost())
  tab.press_in("More tales", "shift+tab")
  tab.press("enter")
  expect title_of(tab) == "The Dragon at the Wedding"
}

test "deleting a tale asks first, and takes its track and nothing else" {
  set_time_limit(120s)
  tab = open_with_hint_built(0)
  start_tale(tab, button: "Remix")
  tab.click("Build")
  drag(tab, [(400.0, 560.0), (520.0, 560.0)])
  tab.click("More tales")
  for (answer, left) in [("Cancel", 1), ("Delete", 0)] {
    tab.click("Delete The Dragon at the Wedding")
    tab.click(answer)
    expect tab.count(css(".book")) == left
  }

  tab.click("Close")
  expect tally(tab) == "44 rails" and tab.attribute(role(:tab, "1"), "aria-selected") == "true"
  tab.reload()
  expect shelf_of(tab).is_empty() and tally(tab) == "44 rails"
}

test "a full shelf refuses a new tale or a remix, even if it hasn't heard of the last" {
  set_time_limit(120s)
  tab = open_fair()
  for i in 0..50 { shelve(tab, "{i}", ready_ghost(), is_heard: i < 49) }

  start_tale(tab, button: each("New tale", "Remix"))
  expect tab.is_visible("The shelf is full. Delete one of its 50 tales to make room.")
    and tab.count(css(".book")) == 50
  expect title_of(tab) == "The Dragon at the Wedding"
}

test "tabs that each make tales keep them all" {
  set_time_limit(120s)
  (first, second) = (open_fair(), open_fair())
  start_tale(first)
  start_tale(second, button: "Remix")
  shelve(first, "unheard", ready_ghost(), is_heard: false)
  start_tale(first)
  all: List<Text> = [
    "The Dragon at the Wedding: Draft",
    "The Shy Ghost: Ready",
    "Untitled: Draft",
    "Untitled: Draft",
  ]
  expect shelf_of(first) == all and shelf_of(second) == all
}

test "a tab whose tale is deleted in another goes to tale 1" {
  set_time_limit(120s)
  (tab, other) = (open_with_mine(ready_ghost(), code: short_win), open_fair())
  other.click("More tales")
  other.click("Delete The Shy Ghost")
  other.click("Delete")
  expect title_of(tab) == "The Dragon at the Wedding" and tally(tab) == "0 rails"
  expect shelf_of(tab).is_empty()
}

test "a damaged tale is passed over, and left as it is" {
  tab = open_with_mine(ready_ghost())
  tab.store(:local, "tale/damaged", "nonsense")
  tab.reload()
  start_tale(tab)
  expect shelf_of(tab) == ["The Shy Ghost: Ready", "Untitled: Draft"]
  expect tab.stored(:local, "tale/damaged") == "nonsense"
}

test "a tale that there's no room to save says so, and outlasts a look at another tab" {
  tab = open_fair()
  tab.set_storage_full(true)
  start_tale(tab)
  expect tab.is_visible("This browser couldn't save the tale, so a reload would lose it.")
  tab.hide()
  tab.show()
  expect title_of(tab) == "Untitled"
}
