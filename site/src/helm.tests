import test_tabs { BrowserTab, css, open_blank_tab, open_tab }
import ./helpers { figures }

with test_tabs

// A square is about 31 pixels wide here.
fn open_phone() -> BrowserTab {
  tab = open_blank_tab()
  tab.add_touch_screen()
  tab.resize(360, 740)
  tab.visit("/")
  tab
}

test "a finger's first tap looks ahead, and its second rows" {
  tab = open_phone()
  tab.tap("Row to d3")
  tab.tap("Row to e4")
  expect figures(tab)[0] == "0" and tab.count(css(".course")) == 2
  tab.tap("Row to e4")
  expect figures(tab)[0] == "1" and tab.count(css(".course")) == 0
}

test "a boat can be dragged, by one stroke however far it's pulled" {
  tab = open_tab("/")
  tab.point_at("Boat 1", 120, 30)
  tab.pointer_down()
  tab.point_at("Boat 1", each(200, 400), 30)
  expect figures(tab)[0] == "0" and tab.count(css(".course")) == 2
  tab.pointer_up()
  expect figures(tab)[0] == "1" and tab.attribute("Boat 1", "aria-description") == "From d4 to e4"
}

test "a drag that ends on the bank or back on the boat costs nothing" {
  tab = open_tab("/")
  tab.point_at("Boat 1", 120, 30)
  tab.pointer_down()
  tab.point_at("Boat 1", 200, 30)
  tab.point_at("Boat 1", 120, each(30, 120))
  tab.pointer_up()
  expect figures(tab)[0] == "0" and tab.count(css(".course")) == 0
}

test "tapping the boat that a hint named only picks it" {
  tab = open_phone()
  for label in ["Reach 2, Shepperton", "Hint", "Boat 2", "Boat 1"] { tab.tap(label) }
  expect figures(tab)[0] == "0" and tab.attribute("Boat 1", "aria-pressed") == "true"
}

// The browser takes so short a pull for a tap too, on the square that the boat has just left.
test "a short pull is one stroke" {
  tab = open_phone()
  tab.finger_down("Boat 1", 26, 3)
  tab.finger_move("Boat 1", 34, -2)
  tab.finger_up()
  expect figures(tab)[0] == "1" and tab.attribute("Boat 1", "aria-description") == "From d4 to d3"
}
