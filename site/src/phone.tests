// How the page is laid out on a phone.
import test_tabs { BoundingBox, css, role, wait }
import ./helpers {
  arrange_ghost, has_gold, open_fair, open_with_hint_built, open_with_mine, ride_to_end, shelve,
}
import ./rules/design { Design }
import ./rules/helpers as rules { ready_ghost, short_win, shy_ghost }
import ./rules/made { Made }
import ./rules/scene { Hoop }
import ./rules/tale { Beat }

with test_tabs

test "the longest tale fits a phone, either way up" {
  tab = open_fair()
  tab.click(role(:tab, "8"))
  (width, height) = each((360, 740), (844, 390))
  tab.resize(width, height)
  expect not tab.overflows_horizontally(css("html"))
  expect tab.bounding_box(css("#stage")).height < F64(height)
}

fn encloses(outer: BoundingBox, inner: BoundingBox) -> Bool {
  outer.x <= inner.x
    and inner.x + inner.width <= outer.x + outer.width
    and outer.y <= inner.y
    and inner.y + inner.height <= outer.y + outer.height
}

const sideways = BoundingBox { x: 0.0, y: 0.0, width: 844.0, height: 390.0 }

test "a phone held sideways shows all that's needed to play, and the verdict" {
  set_time_limit(120s)
  tab = open_fair()
  tab.resize(844, 390)
  for number in 1..=8 {
    tab.click(role(:tab, "{number}"))
    parts = "#stage, .beats li, .controls button, .tally, [role=tab], aside"
    before = tab.bounding_boxes(css(parts))
    for i, box in before {
      expect encloses(sideways, box) and not before[..i].any(other => other.overlaps(box))
    }

    expect tab.bounding_box(css("#stage")).width >= 520.0
    ride_to_end(tab)
    wait(500ms)
    expect tab.bounding_boxes(css(parts)) == before
    expect encloses(sideways, tab.bounding_box(css("html")))
    expect encloses(
      tab.bounding_box(css("aside")),
      tab.bounding_box(css("strong", text: "Not quite")),
    )
  }
}

test "a phone held sideways shows a win at once, however long the story" {
  tab = open_with_hint_built(7)
  tab.resize(844, 390)
  ride_to_end(tab)
  wait(500ms)
  ticket = tab.bounding_box(css("aside"))
  expect encloses(sideways, ticket)
  expect encloses(ticket, tab.bounding_box(css("strong", text: "A tale well told!")))
  tab.scroll_by(css("aside"), 0.0, 2000.0)
  expect encloses(ticket, tab.bounding_box(css(".last-line")))

  ride_to_end(tab)
  wait(500ms)
  expect encloses(ticket, tab.bounding_box(css("strong", text: "A tale well told!")))
}

const widest = Design {
  ..shy_ghost,
  title: "W".repeat(40),
  hoops: [Hoop { scene: :treasure, x: 200, height: 420 }],
  order: List.filled(8, Beat { scene: :treasure, words: "W".repeat(100) }),
}

test "a phone held sideways fits the widest tale, as it's built and as it's arranged" {
  set_time_limit(120s)
  tab = open_with_mine(each(Made(widest), ready_ghost()), code: short_win)
  tab.resize(844, 390)
  ride_to_end(tab)
  for mode in ["Build", "Arrange"] {
    tab.click(mode)
    wait(500ms)
    parts = "#stage, .beats li, .controls button, .tally, [role=tab], .more, .tale-bar button, .readiness, aside"
    boxes = tab.bounding_boxes(css(parts))
    for i, box in boxes {
      expect encloses(sideways, box) and not boxes[..i].any(other => other.overlaps(box))
    }

    expect tab.bounding_box(css("#stage")).width >= 520.0
    expect encloses(sideways, tab.bounding_box(css("html")))
    expect not tab.overflows_horizontally(css(if mode == "Build" { ".paper" } else { "aside" }))
  }

  tab.scroll_by(css("aside"), 0.0, 2000.0)
  expect encloses(tab.bounding_box(css("aside")), tab.bounding_box(css(".additions")))
  tab.resize(360, 740)
  expect not tab.overflows_horizontally(css("html"))
}

test "a phone held sideways can get to the last tale on a full shelf" {
  set_time_limit(120s)
  tab = open_fair()
  for i in 0..50 { shelve(tab, "{i}", Made(widest), is_heard: i == 49) }

  tab.resize(844, 390)
  tab.click("More tales")
  wait(500ms)
  expect encloses(sideways, tab.bounding_box(css("dialog")))
  tab.scroll_by(css("dialog"), 0.0, 9000.0)
  expect encloses(sideways, tab.bounding_box(css(".rows li:nth-child(50)")))
}

test "the Gold field is in sight on a sideways phone, and a finger sets it" {
  set_time_limit(120s)
  tab = arrange_ghost()
  tab.resize(844, 390)
  tab.tap("Gold")
  for key in ["2", "4", "5"] { tab.press(key) }

  tab.tap("Wolf")
  expect has_gold(tab, "245", 245) and not tab.overflows_horizontally(css("html"))
  for target in ["Gold", "Height", css(".tally")] {
    box = tab.bounding_box(target)
    expect box.x + box.width <= 844.0 and box.y + box.height <= 390.0
  }
}
