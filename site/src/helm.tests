import random
import test_tabs { BrowserTab, css, open_tab }
import ./helpers { expect_shows, figures, forecast, open_phone }
import ./reaches { reaches }
import ./shapes { center_x, center_y }
import ./square { square }

with test_tabs

test "a finger's first tap looks ahead, and its second rows" {
  tab = open_phone()
  tab.tap("Row to d3")
  tab.tap("Row to e4")
  expect figures(tab)[0] == "0" and tab.count(css(".course")) == 2
  tab.tap("Row to e4")
  expect figures(tab)[0] == "1" and tab.count(css(".course")) == 0
}

test "a boat can be dragged, by one stroke however far it's pulled" {
  tab = open_tab("/")
  tab.point_at("Boat 1", 120, 30)
  tab.pointer_down()
  tab.point_at("Boat 1", each(200, 400), 30)
  expect figures(tab)[0] == "0" and tab.count(css(".course")) == 2
  tab.pointer_up()
  expect figures(tab)[0] == "1" and tab.attribute("Boat 1", "aria-description") == "From d4 to e4"
}

test "a drag that ends on the bank or back on the boat costs nothing" {
  tab = open_tab("/")
  tab.point_at("Boat 1", 120, 30)
  tab.pointer_down()
  tab.point_at("Boat 1", 200, 30)
  tab.point_at("Boat 1", 120, each(30, 120))
  tab.pointer_up()
  expect figures(tab)[0] == "0" and tab.count(css(".course")) == 0
}

test "tapping the boat that a hint named only picks it" {
  tab = open_phone()
  for label in ["Reach 2, Shepperton", "Hint", "Boat 2", "Boat 1"] { tab.tap(label) }
  expect figures(tab)[0] == "0" and tab.attribute("Boat 1", "aria-pressed") == "true"
}

// The browser takes so short a pull for a tap too, on the square that the boat has just left.
test "a short pull is one stroke" {
  tab = open_phone()
  tab.finger_down("Boat 1", 26, 3)
  tab.finger_move("Boat 1", 34, -2)
  tab.finger_up()
  expect figures(tab)[0] == "1" and tab.attribute("Boat 1", "aria-description") == "From d4 to d3"
}

// The point of a square that's nearest to another's middle, but `inset` percent from its edges.
fn spot(tab: BrowserTab, square: Square, toward: Square, inset: Int) -> (F64, F64) {
  scale = tab.bounding_box(css(".helm")).width / 1000.0
  x = center_x(toward).clamp(square.x * 100 + inset, square.x * 100 + 100 - inset)
  y = center_y(toward).clamp(square.y * 100 + inset, square.y * 100 + 100 - inset)
  (F64(x) * scale, F64(y) * scale)
}

fn swipe(tab: BrowserTab, from: Square, to: Square, inset: Int) {
  (start, end) = (spot(tab, from, to, inset), spot(tab, to, from, inset))
  tab.finger_down(css(".helm"), start.0, start.1)
  tab.finger_move(css(".helm"), end.0, end.1)
  tab.finger_up()
}

// Touch needs Chromium, where a few long runs try more in the time than many short ones.
test "whatever else is tapped, a boat goes just where it's pulled" {
  set_time_limit(180s)
  var rng = random.new(each(1, 2, 3))
  tab = open_phone()
  tab.tap("Reach 2, Shepperton")
  var game = reaches[1].start()
  for _ in 0..40 {
    if game.is_finished() { break }
    index = rng.below(2)
    match rng.below(4) {
      0 => tab.tap("Hint")
      1 | 2 => tab.tap("Boat {index + 1}")
      else => {
        targets = game.river.targets(index)
        to = targets[rng.below(targets.size)]
        ends = [game.river.boats[index].bow, game.river.boats[index].stern]
        swipe(tab, ends[rng.below(2)], to, [8, 50][rng.below(2)])
        game.play(:row(index, to))
      }
    }

    expect_shows(tab, game)
  }
}

test "a long pull that strays a little off its row still rows" {
  tab = open_phone()
  tab.finger_down("Boat 1", 45, 15)
  tab.finger_move("Boat 1", 150, each(-3.0, 34.0))
  tab.finger_up()
  expect tab.attribute("Boat 1", "aria-description") == "From d4 to e4"
}

test "a tap that just misses a boat doesn't row it, and a drag does" {
  set_time_limit(120s)
  (width, height) = each((360, 740), (844, 390))
  (below, sideways) = each((5.0, 1.0), (2.0, 1.0), (5.0, 3.0))
  tab = open_phone(width, height)
  tab.tap("Reach 2, Shepperton")
  side = tab.bounding_box(css(".helm")).width / 10.0
  tab.finger_down(css(".helm"), 5.5 * side, 3.0 * side + below)
  tab.finger_move(css(".helm"), 5.5 * side + sideways, 3.0 * side + below)
  tab.finger_up()
  expect figures(tab)[0] == "0" and forecast(tab) is none
  tab.reload()
  expect figures(tab)[0] == "0"
  swipe(tab, square("f3"), square("f4"), 50)
  expect figures(tab)[0] == "1" and tab.attribute("Boat 2", "aria-description") == "From f3 to f4"
}
