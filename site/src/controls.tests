import random
import test_tabs { BrowserTab, css, open_tab }
import ./game { Game, Stroke }
import ./helpers {
  after_strokes, button_for, expect_shows, figures, forecast, has_bird, open_phone, status,
  tap_each,
}
import ./hints { hint_for }
import ./reaches { reaches }

with test_tabs

fn courses(tab: BrowserTab) -> List<Text> {
  List
    .filled_by(tab.count(css(".course")), i => tab.name_of(css(":nth-child({i + 1} of .course)")))
    .sorted()
}

fn is_waiting(tab: BrowserTab) -> Bool { tab.has_text(css("#hold-water"), "Tap again") }

const first_drift: List<Text> = [
  "Cygnet A2 will go to d1",
  "Cygnet A3 will go to e2",
  "Swan A1 will go to d2",
]

test "a finger's first tap on Hold water looks ahead, and its second holds" {
  tab = open_phone()
  tap_each(tab, ["Reach 3, Penton Hook", "Hold water"])
  expect figures(tab)[0] == "0" and courses(tab) == first_drift

  tab.tap("Hold water")
  expect figures(tab)[0] == "1" and courses(tab).is_empty() and not is_waiting(tab)
  for bird in ["Swan A1 at d2", "Cygnet A2 at d1", "Cygnet A3 at e2"] { expect has_bird(tab, bird) }

  tab.tap("Hold water")
  expect figures(tab)[0] == "1"
  expect courses(tab) == ["Cygnet A2 will go to d2", "Swan A1 will go to d3"]
  tab.tap("Hold water")
  expect figures(tab)[0] == "2"
}

test "each click of a mouse holds water, and it's never asked to tap again" {
  tab = open_tab("/")
  tab.click("Reach 3, Penton Hook")
  tab.hover("Hold water")
  expect not is_waiting(tab)
  for _ in 0..2 { tab.click("Hold water") }
  expect figures(tab)[0] == "2"
}

test "after a look at an arrow, a tap on Hold water only looks ahead again" {
  tab = open_phone()
  tap_each(tab, ["Reach 3, Penton Hook", "Hold water", "Row to d4", "Hold water"])
  expect figures(tab)[0] == "0" and courses(tab) == first_drift
}

test "one tap takes a hint to hold water" {
  tab = open_phone()
  tap_each(tab, ["Reach 3, Penton Hook", "Hint"])
  expect is_waiting(tab)
  tab.tap("Hold water")
  expect figures(tab)[0] == "1"
}

test "where no bird would move, Hold water shows that it's waiting for a second tap" {
  tab = open_phone()
  for name in "e4 e4 f4 f4 g4 g4".words() { tab.tap("Row to {name}") }
  expect not is_waiting(tab)

  // A pressed button shrinks for a moment, so it's the next one that shows whether the row moved.
  place = tab.bounding_box("Undo")
  tab.tap("Hold water")
  expect figures(tab) == ["3", "4", "0 of 3"] and courses(tab).is_empty()
  expect is_waiting(tab) and tab.bounding_box("Undo") == place
  tab.tap("Hold water")
  expect tab.texts(css(".verdict")) == ["3 birds in 4 strokes, level with par."]
}

test "the help for touch and the rulebook say that Hold water takes two taps" {
  tab = open_phone()
  advice = "tap an arrow or Hold water once to look ahead"
  expect status(tab).contains(advice)
  tab.tap("How to play")
  expect tab.has_text(css("dialog"), advice)
}

type Tap = hold | arrow | whatever_is_forecast | boat | hint | undo | restart | away_and_back

// Touch needs Chromium, where a few long runs try more in the time than many short ones.
test "a tap takes a stroke just when that stroke is forecast, and otherwise forecasts it" {
  set_time_limit(300s)
  var rng = random.new(each(1, 2, 3))
  reach = reaches[2]
  tab = open_phone()
  tab.tap("Reach 3, Penton Hook")
  var game = reach.start(), earlier = List<Game>(), chosen = 0
  var aim: Stroke? = none

  // Each kind of tap comes straight after each of the three that can make a forecast.
  var pairs = Tap.all.flat_map(second => [Tap.hold, :arrow, :hint].map(first => [first, second]))
  rng.shuffle(edit pairs)
  for tap in pairs.flat_map(pair => pair) {
    aimed = aim.take()
    match tap {
      :hold | :arrow | :whatever_is_forecast => {
        targets = game.river.targets(chosen)
        stroke = match tap {
          :arrow => Stroke.row(chosen, targets[rng.below(targets.size)])
          :hold => :hold
          else => aimed else :hold
        }

        tab.tap(button_for(stroke))
        if aimed == stroke {
          earlier.push(game)
          game.play(stroke)
        } else {
          aim = stroke
        }
      }
      :boat => {
        chosen = rng.below(2)
        tab.tap("Boat {chosen + 1}")
      }
      :hint => {
        tab.tap("Hint")
        if hint_for(game, reach.best_route()) is some(:try_next(stroke)) { aim = stroke }
        if aim is some(:row(boat, _)) { chosen = boat }
      }
      // With no strokes to take back, their buttons may be disabled.
      :undo | :restart if game.strokes.is_empty() => aim = copy aimed
      :undo => {
        tab.tap("Undo")
        all_but_last = game.strokes[..game.strokes.size - 1]
        game = earlier.pop() else after_strokes(reach.start(), all_but_last)
      }
      :restart => {
        tab.tap("Restart")
        earlier.push(game)
        game = reach.start()
      }
      :away_and_back => {
        tab.tap("Reach 4, Runnymede")
        expect forecast(tab) is none
        tab.tap("Reach 3, Penton Hook")
        earlier.clear()
        chosen = 0
      }
    }

    expect_shows(tab, game)
    expect forecast(tab) == aim and is_waiting(tab) == (aim == :hold)
  }
}

test "a tap takes no stroke if a key ended the forecast while the finger was down" {
  tab = open_phone()
  label = each("Hold water", "Row to d4")
  (key, strokes) = each(("w", "1"), ("1", "0"))
  tap_each(tab, ["Reach 3, Penton Hook", label])
  tab.finger_down(label, 15, 15)
  tab.press(key)
  tab.finger_up()
  expect figures(tab)[0] == strokes
}
