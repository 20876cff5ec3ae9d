import random
import test_tabs { BrowserTab, css, open_tab, wait }
import ./helpers { boat_place, expect_shows, figures, forecast, open_phone, tap_each }
import ./reaches { reaches }
import ./shapes { center_x, center_y }
import ./square { square }

with test_tabs

test "a finger's first tap looks ahead, and its second rows" {
  tab = open_phone()
  tab.tap("Row to d3")
  tab.tap("Row to e4")
  expect figures(tab)[0] == "0" and tab.count(css(".course")) == 2
  tab.tap("Row to e4")
  expect figures(tab)[0] == "1" and tab.count(css(".course")) == 0
}

test "a boat can be dragged, by one stroke however far it's pulled" {
  tab = open_tab("/")
  tab.point_at("Boat 1", 120, 30)
  tab.pointer_down()
  tab.point_at("Boat 1", each(200, 400), 30)
  expect figures(tab)[0] == "0" and tab.count(css(".course")) == 2
  tab.pointer_up()
  expect figures(tab)[0] == "1" and boat_place(tab, 1) == "From d4 to e4"
}

test "a drag that ends on the bank or back on the boat costs nothing" {
  tab = open_tab("/")
  tab.point_at("Boat 1", 120, 30)
  tab.pointer_down()
  tab.point_at("Boat 1", 200, 30)
  tab.point_at("Boat 1", 120, each(30, 120))
  tab.pointer_up()
  expect figures(tab)[0] == "0" and tab.count(css(".course")) == 0
}

test "tapping the boat that a hint named only picks it" {
  tab = open_phone()
  tap_each(tab, ["Reach 2, Shepperton", "Hint", "Boat 2", "Boat 1"])
  expect figures(tab)[0] == "0" and tab.attribute("Boat 1", "aria-pressed") == "true"
}

// The browser takes so short a pull for a tap too, on the square that the boat has just left.
test "a short pull is one stroke" {
  tab = open_phone()
  tab.finger_down("Boat 1", 26, 3)
  tab.finger_move("Boat 1", 34, -4)
  tab.finger_up()
  expect figures(tab)[0] == "1" and boat_place(tab, 1) == "From d4 to d3"
}

// The point of a square that's nearest to another's middle, but `inset` percent from its edges.
fn spot(tab: BrowserTab, square: Square, toward: Square, inset: Int) -> (F64, F64) {
  scale = tab.bounding_box(css(".helm")).width / 1000.0
  x = center_x(toward).clamp(square.x * 100 + inset, square.x * 100 + 100 - inset)
  y = center_y(toward).clamp(square.y * 100 + inset, square.y * 100 + 100 - inset)
  (F64(x) * scale, F64(y) * scale)
}

fn swipe(tab: BrowserTab, from: Square, to: Square, inset: Int) {
  (start, end) = (spot(tab, from, to, inset), spot(tab, to, from, inset))
  tab.finger_down(css(".helm"), start.0, start.1)
  tab.finger_move(css(".helm"), end.0, end.1)
  tab.finger_up()
}

// Touch needs Chromium, where a few long runs try more in the time than many short ones.
test "whatever else is tapped, a boat goes just where it's pulled" {
  set_time_limit(180s)
  var rng = random.new(each(1, 2, 3))
  tab = open_phone()
  tab.tap("Reach 2, Shepperton")
  var game = reaches[1].start()
  for _ in 0..40 {
    if game.is_finished() { break }
    index = rng.below(2)
    match rng.below(4) {
      0 => tab.tap("Hint")
      1 | 2 => tab.tap("Boat {index + 1}")
      else => {
        targets = game.river.targets(index)
        to = targets[rng.below(targets.size)]
        ends = [game.river.boats[index].bow, game.river.boats[index].stern]
        swipe(tab, ends[rng.below(2)], to, [17, 50][rng.below(2)])
        game.play(:row(index, to))
      }
    }

    expect_shows(tab, game)
  }
}

test "a long pull that strays a little off its row still rows" {
  tab = open_phone()
  tab.finger_down("Boat 1", 45, 15)
  tab.finger_move("Boat 1", 150, each(-3.0, 34.0))
  tab.finger_up()
  expect boat_place(tab, 1) == "From d4 to e4"
}

test "a tap that just misses a boat doesn't row it, and a drag does" {
  set_time_limit(120s)
  (width, height) = each((360, 740), (844, 390))
  (below, sideways) = each((5.0, 1.0), (2.0, 1.0), (5.0, 3.0))
  tab = open_phone(width, height)
  tab.tap("Reach 2, Shepperton")
  side = tab.bounding_box(css(".helm")).width / 10.0
  tab.finger_down(css(".helm"), 5.5 * side, 3.0 * side + below)
  tab.finger_move(css(".helm"), 5.5 * side + sideways, 3.0 * side + below)
  tab.finger_up()
  expect figures(tab)[0] == "0" and forecast(tab) is none
  tab.reload()
  expect figures(tab)[0] == "0"
  swipe(tab, square("f3"), square("f4"), 50)
  expect figures(tab)[0] == "1" and boat_place(tab, 2) == "From f3 to f4"
}

// The finger lands on a boat's edge or near it, and wanders any way, but never 10 pixels.
test "a tap at a boat takes no stroke but one that was forecast, and picking it forecasts none" {
  set_time_limit(240s)
  var rng = random.new(each(1, 2, 3))
  tab = open_phone()
  tab.tap("Reach 2, Shepperton")
  helm = css(".helm")
  side = tab.bounding_box(helm).width / 10.0
  var game = reaches[1].start()
  for _ in 0..30 {
    if game.is_finished() { break }
    tab.tap(["Boat 1", "Boat 2", "Hint"][rng.below(3)])
    wait(1s)
    (aim, picked) = (forecast(tab), tab.name_of(css(".grip[aria-pressed=true]")))

    boat = game.river.boats[rng.below(2)]
    end = [boat.bow, boat.stern][rng.below(2)]
    outward = Direction.all[rng.below(4)]
    beyond = [-6.0, -1.0, 2.0, 5.0][rng.below(4)]
    x = (F64(end.x) + 0.5) * side + F64(outward.dx) * (side / 2.0 + beyond)
    y = (F64(end.y) + 0.5) * side + F64(outward.dy) * (side / 2.0 + beyond)
    if not (0.0 < x < 10.0 * side and 0.0 < y < 6.0 * side) { continue }
    tab.finger_down(helm, x, y)
    for _ in 0..2 {
      (length, angle) = ([1.0, 3.0, 9.9][rng.below(3)], 6.283 * rng.float())
      tab.finger_move(helm, x + length * angle.cos(), y + length * angle.sin())
    }

    tab.finger_up()
    landed_on = if beyond < 0.0 { end } else { outward.from(end) }
    if aim is some(stroke) and stroke is :row(_, to) and to == landed_on { game.play(stroke) }
    expect_shows(tab, game)
    is_on_boat = game.river.boats.any(it => it.covers(landed_on))
    if is_on_boat or tab.attribute(picked, "aria-pressed") == "false" {
      expect forecast(tab) is none
    }
  }
}

test "a finger drags once it has been 10 pixels from where it landed, and only that finger does" {
  tab = open_phone()
  (heights, strokes) = each(([-4.9], "0"), ([-5.1], "1"), ([-20.0, -2.0], "1"))
  tab.finger_down("Boat 1", 45, 5)
  for y in heights { tab.finger_move("Boat 1", 45, y) }
  tab.finger_up()
  expect figures(tab)[0] == strokes

  // Two fingers tap the boat together, each far from where the other landed.
  wait(1s)
  tab.finger_down("Boat 1", 2, 2)
  tab.finger_down("Boat 1", 25, 25, finger: 2)
  tab.finger_move("Boat 1", -2, 2)
  for finger in [1, 2] { tab.finger_up(finger: finger) }
  expect figures(tab)[0] == strokes
}
