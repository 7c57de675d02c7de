import test_tabs { TestColor, css, role, wait }
import ./helpers { color_at, drag, open_fair, open_with_mine, ride_to_end, trace_hint }
import ./rules/helpers as rules { ready_ghost, short_win }

with test_tabs

const car_paint = TestColor { r: 255, g: 201, b: 77, a: 255 }

test "each tale has a tab" {
  tab = open_fair()
  expect tab.count(role(:tab)) == 8
  expect tab.texts(css("h2")) == ["The Dragon at the Wedding"]
  tab.click(role(:tab, "2"))
  expect tab.texts(css("h2")) == ["One Kiss Too Many"]
}

const first_ride =
  "/#wedding.08nisg0b299k0dhiqg0fxnu80ieokw0kwkxw0nex4c0pxp340sg17w0uxhps0xe2ks0ztrtg12919k"
    + "14ok60173an419ik3k1bycjs1ef0mw1gwkcw1jezq41lyk881ojjbw1r5e441ttfxc1whxk00hobjc0k73js0mqr68"
    + "0pal400ru8qk0ue5v80wyp4o0zjhv412413k14o1co177imk19qk381c9c281erujc1h9x6w1jrgvg1m8r341oqdzc"
    + "1r960k"

test "README's first ride prints its story, whether it's traced or watched" {
  set_time_limit(120s)
  is_traced = each(true, false)
  tab = open_fair(address: if is_traced { "/" } else { first_ride })
  if is_traced {
    trace_hint(tab)
    tab.click("Ride!")
  }

  tab.click("Skip")
  expect tab.texts(css("aside small"))
    == ["Castle", "Dragon", "Wedding", "Dragon, backward", "Home, backward"]
  expect tab.texts(css(".words, .last-line")) == [
    "Once upon a time, a knight set out from her castle.",
    "A dragon barred the road, so she promised it some cake.",
    "She reached her own wedding with minutes to spare.",
    "The dragon got the whole top tier, and wept with joy.",
    "And they all three went home for tea.",
    "The End.",
  ]
  expect tab.is_visible("A tale well told!")
  expect tab.is_visible("You used 44 rails. Do it in 39 for a gold star.") == is_traced
}

test "the story prints as the car rolls, and the verdict waits for it to stop" {
  set_time_limit(120s)
  tab = open_fair()
  trace_hint(tab)
  expect tab.texts(css(".beats b")) == ["Castle", "Dragon", "Wedding", "Dragon", "Home"]
  tab.click("Ride!")
  wait(2250ms)
  expect tab.texts(css(".words")) == ["Once upon a time, a knight set out from her castle."]
  expect tab.texts(css(".told b")) == ["Castle"]
  expect not tab.is_visible("A tale well told!")
  wait(9s)
  expect tab.texts(css("aside small"))
    == ["Castle", "Dragon", "Wedding", "Dragon, backward", "Home, backward"]
  expect tab.is_visible("The End.") and tab.is_visible("A tale well told!")
}

test "switching the fork muddles the story, and the page shows where" {
  set_time_limit(120s)
  tab = open_fair()
  trace_hint(tab)
  drag(tab, [(1000.0, 338.0)])
  ride_to_end(tab)
  expect tab.texts(css("aside small"))[2..5] == ["Wedding", "Wedding, backward", "Dragon, backward"]
  expect tab.texts(css(".told b")) == ["Castle", "Dragon", "Wedding"]
  expect tab.texts(css(".missed b")) == ["Dragon"]
  expect tab.is_visible("Not quite") and tab.is_visible("And there they sit to this day.")
}

test "a ride with no track loses, whether it drops into the station or the hay" {
  tab = open_fair()
  ride_to_end(tab)
  expect tab.is_visible("The end, apparently.") and tab.is_visible("Scene 1, Castle, never came.")
  tab.click(role(:tab, "4"))
  ride_to_end(tab)
  expect tab.is_visible("And they all flew off and landed in the hay.")
  expect tab.texts(css(".missed b")).size == 1
}

test "changing the track or the tale stops the ride" {
  tab = open_fair()
  tab.click("Ride!")
  expect tab.is_visible("Skip")
  drag(tab, [(400.0, 560.0), (720.0, 560.0)])
  tab.click("Ride!")
  tab.click(role(:tab, "2"))
  wait(3s)
  expect tab.is_visible("Ride!") and tab.count(css(".verdict")) == 0
}

test "a fork that's too high up its hill gets a word of advice" {
  tab = open_fair()
  drag(tab, [(120.0, 476.0), (200.0, 300.0), (320.0, 570.0)])
  drag(tab, [(280.0, 480.0), (200.0, 540.0)])
  ride_to_end(tab)
  expect tab.is_visible("It stalled below a fork. Start that branch lower down the hill.")
}

test "the car is drawn on its tower, and then where it stopped" {
  tab = open_fair()
  on_tower = (62.0, 520.0)
  expect color_at(tab, on_tower) == car_paint

  // The car drops 480 units and loses about 150 on the way. The brakes take the rest in 135 steps.
  tab.click(role(:tab, "4"))
  drag(tab, [(120.0, 526.0), (200.0, 70.0), (1000.0, 70.0)])
  ride_to_end(tab)
  expect color_at(tab, (1140.0, 90.0)) == car_paint
  expect color_at(tab, (62.0, 570.0)) != car_paint
}

test "the sound stays off after a reload" {
  tab = open_fair()
  tab.click("Turn sound off")
  tab.reload()
  expect tab.is_visible("Turn sound on")
}

test "clicking about at random breaks nothing" {
  set_time_limit(120s)
  open_fair().run_random_steps(40)
}

test "a verdict goes when Undo changes the track that it was about" {
  tab = open_fair()
  drag(tab, [(400.0, 560.0), (720.0, 560.0)])
  ride_to_end(tab)
  expect tab.count(css(".verdict")) == 1
  tab.click("Undo")
  expect tab.count(css(".verdict")) == 0
}

test "clicking about at random in the workshop breaks nothing" {
  set_time_limit(120s)
  tab = open_with_mine(ready_ghost(), code: short_win)
  tab.click("Arrange")
  tab.run_random_steps(40)
}
