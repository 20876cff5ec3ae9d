import test_tabs { BrowserTab, css, open_tab }
import ./helpers { figures, open_phone, status }

with test_tabs

fn courses(tab: BrowserTab) -> List<Text> {
  List
    .filled_by(tab.count(css(".course")), i => tab.name_of(css(":nth-child({i + 1} of .course)")))
    .sorted()
}

fn is_waiting(tab: BrowserTab) -> Bool { tab.has_text(css("#hold-water"), "Tap again") }

const first_drift: List<Text> = [
  "Cygnet A2 will go to d1",
  "Cygnet A3 will go to e2",
  "Swan A1 will go to d2",
]

test "a finger's first tap on Hold water looks ahead, and its second holds" {
  tab = open_phone()
  for label in ["Reach 3, Penton Hook", "Hold water"] { tab.tap(label) }
  expect figures(tab)[0] == "0" and courses(tab) == first_drift

  tab.tap("Hold water")
  expect figures(tab)[0] == "1" and courses(tab).is_empty() and not is_waiting(tab)
  for bird in ["Swan A1 at d2", "Cygnet A2 at d1", "Cygnet A3 at e2"] {
    expect tab.count(css("[aria-label='{bird}']")) == 1
  }

  tab.tap("Hold water")
  expect figures(tab)[0] == "1"
  expect courses(tab) == ["Cygnet A2 will go to d2", "Swan A1 will go to d3"]
  tab.tap("Hold water")
  expect figures(tab)[0] == "2"
}

test "each click of a mouse holds water, and it's never asked to tap again" {
  tab = open_tab("/")
  tab.click("Reach 3, Penton Hook")
  tab.hover("Hold water")
  expect not is_waiting(tab)
  for _ in 0..2 { tab.click("Hold water") }
  expect figures(tab)[0] == "2"
}

test "after a look at an arrow, a tap on Hold water only looks ahead again" {
  tab = open_phone()
  for label in ["Reach 3, Penton Hook", "Hold water", "Row to d4", "Hold water"] { tab.tap(label) }
  expect figures(tab)[0] == "0" and courses(tab) == first_drift
}

test "one tap takes a hint to hold water" {
  tab = open_phone()
  for label in ["Reach 3, Penton Hook", "Hint"] { tab.tap(label) }
  expect is_waiting(tab)
  tab.tap("Hold water")
  expect figures(tab)[0] == "1"
}

test "where no bird would move, the button shows that it's waiting for a second tap" {
  tab = open_phone()
  for name in "e4 e4 f4 f4 g4 g4".words() { tab.tap("Row to {name}") }
  expect not is_waiting(tab)
  place = tab.bounding_box("Hold water")
  tab.tap("Hold water")
  expect figures(tab) == ["3", "4", "0 of 3"] and courses(tab).is_empty()
  expect is_waiting(tab) and tab.bounding_box("Hold water") == place
  tab.tap("Hold water")
  expect tab.texts(css(".verdict")) == ["3 birds in 4 strokes, level with par."]
}

test "the help for touch and the rulebook say that Hold water takes two taps" {
  tab = open_phone()
  advice = "tap an arrow or Hold water once to look ahead"
  expect status(tab).contains(advice)
  tab.tap("How to play")
  expect tab.has_text(css("dialog"), advice)
}
