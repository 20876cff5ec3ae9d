import test_tabs { css, open_tab, wait }
import ./helpers { boat_place, expect_shows, figures, forecast, press_each, row }
import ./layout { route }
import ./reaches { reaches }

with test_tabs

test "a reach can be won by the keys alone" {
  tab = open_tab("/")
  press_each(tab, "right enter right enter right enter w")
  expect figures(tab) == ["4", "4", "3 of 3"]

  // Nothing more can be done to a finished reach, but it can be taken back.
  press_each(tab, "w up")
  expect figures(tab)[0] == "4" and tab.count(css(".phantom")) == 0
  tab.press("z")
  expect figures(tab)[0] == "3"
  tab.press("r")
  expect figures(tab)[0] == "0"
}

test "pressing an arrow again aims the boat's other end" {
  tab = open_tab("/")
  for name in ["d3", "c3", "d3"] {
    tab.press("up")
    expect tab.is_focused("Row to {name}")
    expect tab.attribute(css(".aimed"), "aria-label") == "Row to {name}"
  }
}

test "a key for the bank, or for a boat that isn't there, does nothing" {
  tab = open_tab("/")
  press_each(tab, "3 down enter")
  expect figures(tab)[0] == "0" and tab.count(css(".target")) == 4
}

test "Enter takes the stroke that's forecast, even if a hint has changed it" {
  tab = open_tab("/")
  press_each(tab, "up h enter")
  expect boat_place(tab, 1) == "From d4 to e4"
  press_each(tab, "h enter")
  expect boat_place(tab, 1) == "From e4 to f4"

  // Here the hint is to hold water.
  tab.click("Reach 3, Penton Hook")
  press_each(tab, "up h enter")
  expect figures(tab)[0] == "1" and boat_place(tab, 1) == "From b4 to c4"
}

test "after a hint to hold water, Enter holds and doesn't press the last button again" {
  tab = open_tab("/")
  row(tab, route("1:e4 1:f4 1:g4 1:h4"))
  tab.click("Undo")
  press_each(tab, "h enter")
  expect figures(tab) == ["4", "4", "3 of 3"]
}

test "Enter or Space takes a hint that was asked for twice" {
  tab = open_tab("/")
  press_each(tab, each("h shift+tab h enter", "h up h space"))
  expect boat_place(tab, 1) == "From d4 to e4"
}

test "a hint takes the focus from another boat's arrow" {
  tab = open_tab("/")
  tab.click("Reach 2, Shepperton")
  press_each(tab, "2 down h enter")
  expect boat_place(tab, 1) == "From d3 to d4"
}

test "holding Enter down takes one stroke" {
  tab = open_tab("/")
  tab.click("Reach 3, Penton Hook")
  press_each(tab, "up h")
  tab.key_down("enter")
  tab.key_repeat("enter")
  tab.key_up("enter")
  expect figures(tab)[0] == "1"
}

type Key = h | up | down | left | right | tab | back_tab | one | two
type Keys = List<Key> where it.size <= 4
data Turn { keys: Keys, clicks_hint: Bool, points_at_hold: Bool, by_space: Bool }
type Turns = List<Turn> where 1 <= it.size <= 4

test "whatever aimed it, one press of Enter or Space takes the stroke that's forecast" (
  turns: Turns,
) {
  tab = open_tab("/")
  tab.click("Reach 4, Runnymede")
  var game = reaches[3].start()
  for turn in turns {
    for key in turn.keys {
      tab.press(match key {
        :back_tab => "shift+tab"
        :one => "1"
        :two => "2"
        else => key.name
      })
    }

    if turn.clicks_hint { tab.click("Hint") }
    if forecast(tab) is none { continue }
    if turn.points_at_hold { tab.hover("Hold water") }
    game.play(forecast(tab) else panic("the forecast has gone"))
    key = if turn.by_space { "space" } else { "enter" }
    tab.key_down(key)
    tab.key_repeat(key)
    tab.key_up(key)
    expect_shows(tab, game)
    tab.hover(css("h1"))
  }
}

test "the press that finishes a reach doesn't also leave it" {
  tab = open_tab("/")
  row(tab, route("1:e4 1:f4 1:g4"))
  tab.press("h")
  key = each("enter", "space")
  tab.key_down(key)
  wait(2s)
  tab.key_repeat(key)
  tab.key_up(key)
  expect tab.texts(css("h2")) == ["Sunbury", "All up!"]
}
