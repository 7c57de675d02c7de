import test_tabs { css, role, wait }
import ./helpers { drag, open_fair, ride_to_end, trace_hint }

with test_tabs

test "each tale has a tab" {
  tab = open_fair()
  expect tab.count(role(:tab)) == 8
  expect tab.texts(css("h2")) == ["The Dragon at the Wedding"]
  tab.click(role(:tab, "2"))
  expect tab.texts(css("h2")) == ["One Kiss Too Many"]
}

test "the story prints as the car rolls, and the verdict waits for it to stop" {
  set_time_limit(120s)
  tab = open_fair()
  trace_hint(tab)
  expect tab.texts(css(".beats b")) == ["Castle", "Dragon", "Wedding", "Dragon", "Home"]
  tab.click("Ride!")
  wait(2250ms)
  expect tab.texts(css(".words")) == ["Once upon a time, a knight set out from her castle."]
  expect tab.texts(css(".told b")) == ["Castle"]
  expect not tab.is_visible("A tale well told!")
  wait(9s)
  expect tab.texts(css("aside small"))
    == ["Castle", "Dragon", "Wedding", "Dragon, backward", "Home, backward"]
  expect tab.is_visible("The End.") and tab.is_visible("A tale well told!")
}

test "switching the fork muddles the story, and the page shows where" {
  set_time_limit(120s)
  tab = open_fair()
  trace_hint(tab)
  drag(tab, [(1000.0, 338.0)])
  ride_to_end(tab)
  expect tab.texts(css("aside small"))[2..5] == ["Wedding", "Wedding, backward", "Dragon, backward"]
  expect tab.texts(css(".told b")) == ["Castle", "Dragon", "Wedding"]
  expect tab.texts(css(".missed b")) == ["Dragon"]
  expect tab.is_visible("Not quite") and tab.is_visible("And there they sit to this day.")
}

test "a ride with no track loses, whether it drops into the station or the hay" {
  tab = open_fair()
  ride_to_end(tab)
  expect tab.is_visible("The end, apparently.") and tab.is_visible("Scene 1, Castle, never came.")
  tab.click(role(:tab, "4"))
  ride_to_end(tab)
  expect tab.is_visible("And they all flew off and landed in the hay.")
  expect tab.texts(css(".missed b")).size == 1
}

test "changing the track or the tale stops the ride" {
  tab = open_fair()
  tab.click("Ride!")
  expect tab.is_visible("Skip")
  drag(tab, [(400.0, 560.0), (720.0, 560.0)])
  tab.click("Ride!")
  tab.click(role(:tab, "2"))
  wait(3s)
  expect tab.is_visible("Ride!") and tab.count(css(".verdict")) == 0
}
