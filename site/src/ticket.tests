// Which hoops the ticket lists, and where it says that the car stopped.
import test_tabs { css, role }
import ./helpers { drag, draw_dip, open_fair, ride_to_end, tally }

with test_tabs

test "a hoop that's entered again after another is listed again" {
  tab = open_fair()
  tab.click(role(:tab, "4"))
  drag(tab, [(120.0, 526.0), (280.0, 480.0), (320.0, 250.0), (360.0, 470.0), (440.0, 420.0)])
  ride_to_end(tab)
  expect tab.texts(css("aside small")) == ["Ship", "Treasure", "Ship", "Whale"]
}

test "a hoop that the car dips out of and back into is listed once" {
  tab = open_fair()
  tab.click(role(:tab, "4"))
  drag(tab, [(120.0, 526.0), (280.0, 450.0), (320.0, 385.0), (360.0, 450.0), (440.0, 420.0)])
  ride_to_end(tab)
  expect tab.texts(css("aside small")).count(scene => scene.starts_with("Ship")) == 1
}

test "a hoop that a falling car gets into between two steps is listed" {
  tab = open_fair(address: "/#whale.08rwxs0b5ry80dp2tg0g5nq80imrog0l62is0nly7w0q52qw0sl4rw0v4izk")
  tab.click("Skip")
  expect tab.texts(css("aside small")) == ["Whale"]
  expect tab.is_visible("And they all flew off and landed in the hay.")
  expect tab.is_visible("Scene 1 should be Ship, not Whale. The car ran off a loose end.")
}

test "a hoop that a falling car passes just outside isn't listed" {
  tab = open_fair(address: "/#whale.08rwxs0b5ry80dp2tg0g5nq80imrog0l62is0nly7w0q52qw0sl4uo")
  tab.click("Skip")
  expect tab.count(css("aside small")) == 0
  expect tab.is_visible("Scene 1, Ship, never came. The car ran off a loose end.")
}

test "a car that settles in a dip just above or below the platform is in the station" {
  set_time_limit(120s)
  tab = open_fair()
  draw_dip(tab, each(81.0, 74.0, 91.0))
  ride_to_end(tab)
  expect tally(tab) == "54 rails"
  expect tab.texts(css("aside small"))
    == ["Castle", "Dragon", "Wedding", "Dragon, backward", "Home, backward"]
  expect tab.is_visible("The End.") and tab.texts(css(".medal")) == ["✓"]
}

test "a car that settles 14 units above the platform is outside the station" {
  set_time_limit(120s)
  tab = open_fair()
  draw_dip(tab, 94.0)
  ride_to_end(tab)
  expect tab.is_visible("Every scene was right. The car stopped outside the station.")
  expect tab.count(css(".medal")) == 0
}
