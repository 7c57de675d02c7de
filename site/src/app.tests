import test_tabs { BoundingBox, TestColor, css, role, wait }
import ./helpers {
  color_at, drag, draw_dip, draw_wedding, open_fair, open_with_hint_built, open_with_mine,
  ride_to_end, shelve, tally, trace_hint,
}

import ./rules/design { Design }
import ./rules/helpers as rules { ready_ghost, short_win, shy_ghost }
import ./rules/made { Made }
import ./rules/scene { Hoop }
import ./rules/tale { Beat }

with test_tabs

const car_paint = TestColor { r: 255, g: 201, b: 77, a: 255 }

test "each tale has a tab" {
  tab = open_fair()
  expect tab.count(role(:tab)) == 8
  expect tab.texts(css("h2")) == ["The Dragon at the Wedding"]
  tab.click(role(:tab, "2"))
  expect tab.texts(css("h2")) == ["One Kiss Too Many"]
}

test "the story prints as the car rolls, and the verdict waits for it to stop" {
  set_time_limit(120s)
  tab = open_fair()
  trace_hint(tab)
  expect tab.texts(css(".beats b")) == ["Castle", "Dragon", "Wedding", "Dragon", "Home"]
  tab.click("Ride!")
  wait(2250ms)
  expect tab.texts(css(".words")) == ["Once upon a time, a knight set out from her castle."]
  expect tab.texts(css(".told b")) == ["Castle"]
  expect not tab.is_visible("A tale well told!")
  wait(9s)
  expect tab.texts(css("aside small"))
    == ["Castle", "Dragon", "Wedding", "Dragon, backward", "Home, backward"]
  expect tab.is_visible("The End.") and tab.is_visible("A tale well told!")
}

test "switching the fork muddles the story, and the page shows where" {
  set_time_limit(120s)
  tab = open_fair()
  trace_hint(tab)
  drag(tab, [(1000.0, 338.0)])
  ride_to_end(tab)
  expect tab.texts(css("aside small"))[2..5] == ["Wedding", "Wedding, backward", "Dragon, backward"]
  expect tab.texts(css(".told b")) == ["Castle", "Dragon", "Wedding"]
  expect tab.texts(css(".missed b")) == ["Dragon"]
  expect tab.is_visible("Not quite") and tab.is_visible("And there they sit to this day.")
}

test "a ride with no track loses, whether it drops into the station or the hay" {
  tab = open_fair()
  ride_to_end(tab)
  expect tab.is_visible("The end, apparently.") and tab.is_visible("Scene 1, Castle, never came.")
  tab.click(role(:tab, "4"))
  ride_to_end(tab)
  expect tab.is_visible("And they all flew off and landed in the hay.")
  expect tab.texts(css(".missed b")).size == 1
}

test "changing the track or the tale stops the ride" {
  tab = open_fair()
  tab.click("Ride!")
  expect tab.is_visible("Skip")
  drag(tab, [(400.0, 560.0), (720.0, 560.0)])
  tab.click("Ride!")
  tab.click(role(:tab, "2"))
  wait(3s)
  expect tab.is_visible("Ride!") and tab.count(css(".verdict")) == 0
}

test "a fork that's too high up its hill gets a word of advice" {
  tab = open_fair()
  drag(tab, [(120.0, 476.0), (200.0, 300.0), (320.0, 570.0)])
  drag(tab, [(280.0, 480.0), (200.0, 540.0)])
  ride_to_end(tab)
  expect tab.is_visible("It stalled below a fork. Start that branch lower down the hill.")
}

test "the car is drawn on its tower, and then where it stopped" {
  tab = open_fair()
  on_tower = (62.0, 520.0)
  expect color_at(tab, on_tower) == car_paint

  // The car drops 480 units and loses about 150 on the way. The brakes take the rest in 135 steps.
  tab.click(role(:tab, "4"))
  drag(tab, [(120.0, 526.0), (200.0, 70.0), (1000.0, 70.0)])
  ride_to_end(tab)
  expect color_at(tab, (1140.0, 90.0)) == car_paint
  expect color_at(tab, (62.0, 570.0)) != car_paint
}

test "the sound stays off after a reload" {
  tab = open_fair()
  tab.click("Turn sound off")
  tab.reload()
  expect tab.is_visible("Turn sound on")
}

test "the longest tale fits a phone, either way up" {
  tab = open_fair()
  tab.click(role(:tab, "8"))
  (width, height) = each((360, 740), (844, 390))
  tab.resize(width, height)
  expect not tab.overflows_horizontally(css("html"))
  expect tab.bounding_box(css("#stage")).height < F64(height)
}

test "clicking about at random breaks nothing" {
  set_time_limit(120s)
  open_fair().run_random_steps(40)
}

test "a verdict goes when Undo changes the track that it was about" {
  tab = open_fair()
  drag(tab, [(400.0, 560.0), (720.0, 560.0)])
  ride_to_end(tab)
  expect tab.count(css(".verdict")) == 1
  tab.click("Undo")
  expect tab.count(css(".verdict")) == 0
}

test "a line that ends on the platform joins it, and wins" {
  set_time_limit(120s)
  tab = open_fair()
  draw_wedding(tab, rest: [(280.0, 125.0), (240.0, each(78.0, 70.0, 80.0, 90.0))])
  ride_to_end(tab)
  expect tally(tab) == "45 rails" and tab.is_visible("A tale well told!")
}

test "a line that runs along the platform lays no rails along it, and wins" {
  set_time_limit(120s)
  tab = open_fair()
  along: List<List<(F64, F64)>> = [
    [(240.0, 80.0), (130.0, 80.0)],
    [(240.0, 77.0), (200.0, 83.0), (160.0, 78.0)],
  ]
  draw_wedding(tab, rest: [(280.0, 125.0)] + along[each(0, 1)])
  ride_to_end(tab)
  expect tally(tab) == "45 rails" and tab.is_visible("A tale well told!")
}

test "a car that joins the platform too late is too fast for the brakes" {
  tab = open_fair()
  draw_wedding(tab, rest: [(280.0, 125.0), (200.0, 125.0), (160.0, 78.0)])
  ride_to_end(tab)
  expect tally(tab) == "47 rails"
  expect tab.is_visible("Every scene was right. The car was too fast for the brakes.")
}

test "a line that crosses the platform passes by" {
  tab = open_fair()
  draw_wedding(tab, rest: [(280.0, 125.0), (240.0, 30.0)])
  ride_to_end(tab)
  expect tab.is_visible("Every scene was right. The car ran off a loose end.")
}

test "a car rolls along the platform past a line that joins it" {
  tab = open_fair()
  draw_wedding(tab)
  drag(tab, [(160.0, 160.0), (200.0, 80.0)])
  tab.reload()
  ride_to_end(tab)
  expect tally(tab) == "45 rails" and tab.is_visible("A tale well told!")
}

test "a car that settles in a dip just above or below the platform is in the station" {
  set_time_limit(120s)
  tab = open_fair()
  draw_dip(tab, each(81.0, 74.0, 91.0))
  ride_to_end(tab)
  expect tally(tab) == "54 rails"
  expect tab.texts(css("aside small"))
    == ["Castle", "Dragon", "Wedding", "Dragon, backward", "Home, backward"]
  expect tab.is_visible("The End.") and tab.texts(css(".medal")) == ["✓"]
}

test "a car that settles 14 units above the platform is outside the station" {
  set_time_limit(120s)
  tab = open_fair()
  draw_dip(tab, 94.0)
  ride_to_end(tab)
  expect tab.is_visible("Every scene was right. The car stopped outside the station.")
  expect tab.count(css(".medal")) == 0
}

test "a hoop that's entered again after another is listed again" {
  tab = open_fair()
  tab.click(role(:tab, "4"))
  drag(tab, [(120.0, 526.0), (280.0, 480.0), (320.0, 250.0), (360.0, 470.0), (440.0, 420.0)])
  ride_to_end(tab)
  expect tab.texts(css("aside small")) == ["Ship", "Treasure", "Ship", "Whale"]
}

test "a hoop that the car dips out of and back into is listed once" {
  tab = open_fair()
  tab.click(role(:tab, "4"))
  drag(tab, [(120.0, 526.0), (280.0, 450.0), (320.0, 385.0), (360.0, 450.0), (440.0, 420.0)])
  ride_to_end(tab)
  expect tab.texts(css("aside small")).count(scene => scene.starts_with("Ship")) == 1
}

test "a hoop that a falling car gets into between two steps is listed" {
  tab = open_fair(address: "/#whale.08rwxs0b5ry80dp2tg0g5nq80imrog0l62is0nly7w0q52qw0sl4rw0v4izk")
  tab.click("Skip")
  expect tab.texts(css("aside small")) == ["Whale"]
  expect tab.is_visible("And they all flew off and landed in the hay.")
  expect tab.is_visible("Scene 1 should be Ship, not Whale. The car ran off a loose end.")
}

test "a hoop that a falling car passes just outside isn't listed" {
  tab = open_fair(address: "/#whale.08rwxs0b5ry80dp2tg0g5nq80imrog0l62is0nly7w0q52qw0sl4uo")
  tab.click("Skip")
  expect tab.count(css("aside small")) == 0
  expect tab.is_visible("Scene 1, Ship, never came. The car ran off a loose end.")
}

fn encloses(outer: BoundingBox, inner: BoundingBox) -> Bool {
  outer.x <= inner.x
    and inner.x + inner.width <= outer.x + outer.width
    and outer.y <= inner.y
    and inner.y + inner.height <= outer.y + outer.height
}

const sideways = BoundingBox { x: 0.0, y: 0.0, width: 844.0, height: 390.0 }

test "a phone held sideways shows all that's needed to play, and the verdict" {
  set_time_limit(120s)
  tab = open_fair()
  tab.resize(844, 390)
  for number in 1..=8 {
    tab.click(role(:tab, "{number}"))
    parts = "#stage, .beats li, .controls button, .tally, [role=tab], aside"
    before = tab.bounding_boxes(css(parts))
    for i, box in before {
      expect encloses(sideways, box) and not before[..i].any(other => other.overlaps(box))
    }

    expect tab.bounding_box(css("#stage")).width >= 520.0
    ride_to_end(tab)
    wait(500ms)
    expect tab.bounding_boxes(css(parts)) == before
    expect encloses(sideways, tab.bounding_box(css("html")))
    expect encloses(
      tab.bounding_box(css("aside")),
      tab.bounding_box(css("strong", text: "Not quite")),
    )
  }
}

test "a phone held sideways shows a win at once, however long the story" {
  tab = open_with_hint_built(7)
  tab.resize(844, 390)
  ride_to_end(tab)
  wait(500ms)
  ticket = tab.bounding_box(css("aside"))
  expect encloses(sideways, ticket)
  expect encloses(ticket, tab.bounding_box(css("strong", text: "A tale well told!")))
  tab.scroll_by(css("aside"), 0.0, 2000.0)
  expect encloses(ticket, tab.bounding_box(css(".last-line")))

  ride_to_end(tab)
  wait(500ms)
  expect encloses(ticket, tab.bounding_box(css("strong", text: "A tale well told!")))
}

const widest = Design {
  ..shy_ghost,
  title: "W".repeat(40),
  hoops: [Hoop { scene: :treasure, x: 200, height: 420 }],
  order: List.filled(8, Beat { scene: :treasure, words: "W".repeat(100) }),
}

test "a phone held sideways fits the widest tale, as it's built and as it's arranged" {
  set_time_limit(120s)
  tab = open_with_mine(each(Made(widest), ready_ghost()), code: short_win)
  tab.resize(844, 390)
  ride_to_end(tab)
  for mode in ["Build", "Arrange"] {
    tab.click(mode)
    wait(500ms)
    parts = "#stage, .beats li, .controls button, .tally, [role=tab], .more, .tale-bar button, .readiness, aside"
    boxes = tab.bounding_boxes(css(parts))
    for i, box in boxes {
      expect encloses(sideways, box) and not boxes[..i].any(other => other.overlaps(box))
    }

    expect tab.bounding_box(css("#stage")).width >= 520.0
    expect encloses(sideways, tab.bounding_box(css("html")))
    expect not tab.overflows_horizontally(css(if mode == "Build" { ".paper" } else { "aside" }))
  }

  tab.scroll_by(css("aside"), 0.0, 2000.0)
  expect encloses(tab.bounding_box(css("aside")), tab.bounding_box(css(".additions")))
  tab.resize(360, 740)
  expect not tab.overflows_horizontally(css("html"))
}

test "a phone held sideways can get to the last tale on a full shelf" {
  set_time_limit(120s)
  tab = open_fair()
  for i in 0..50 { shelve(tab, "{i}", Made(widest), is_heard: i == 49) }

  tab.resize(844, 390)
  tab.click("More tales")
  wait(500ms)
  expect encloses(sideways, tab.bounding_box(css("dialog")))
  tab.scroll_by(css("dialog"), 0.0, 9000.0)
  expect encloses(sideways, tab.bounding_box(css(".rows li:nth-child(50)")))
}

test "clicking about at random in the workshop breaks nothing" {
  set_time_limit(120s)
  tab = open_with_mine(ready_ghost(), code: short_win)
  tab.click("Arrange")
  tab.run_random_steps(40)
}
