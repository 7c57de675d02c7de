import test_tabs { css, open_tab, role, wait }

with test_tabs

test "each tale has a tab" {
  tab = open_tab("/")
  expect tab.count(role(:tab)) == 8
  expect tab.texts(css("h2")) == ["The Dragon at the Wedding"]
  tab.click(role(:tab, "2"))
  expect tab.texts(css("h2")) == ["One Kiss Too Many"]
}

test "the story prints as the car rolls, and the verdict waits for it to stop" {
  tab = open_tab("/")
  tab.set_frame_rate(4)
  expect tab.texts(css(".beats b")) == ["Castle", "Dragon", "Wedding", "Dragon", "Home"]
  tab.click("Ride!")
  wait(2250ms)
  expect tab.texts(css(".words")) == ["Once upon a time, a knight set out from her castle."]
  expect tab.texts(css(".told b")) == ["Castle"]
  expect not tab.is_visible("A tale well told!")
  wait(9s)
  expect tab.texts(css("aside small"))
    == ["Castle", "Dragon", "Wedding", "Dragon, backward", "Home, backward"]
  expect tab.is_visible("The End.") and tab.is_visible("A tale well told!")
}
