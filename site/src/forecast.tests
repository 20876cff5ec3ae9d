import test_tabs { css, open_tab }
import ./helpers { figures, has_bird, row }
import ./layout { route }

with test_tabs

test "pointing at a square shows where the birds will go, and they go there" {
  tab = open_tab("/")
  tab.hover("Row to e4")
  expect tab.count(css(".course")) == 2 and figures(tab)[0] == "0"
  expect tab.attribute(css(`[aria-label="Swan A1 will go to g6"] g`), "transform")
    == "translate(550 450) rotate(45)"
  expect tab.attribute(css(`[aria-label="Cygnet A3 will go to f5"] g`), "transform")
    == "translate(550 350) rotate(90)"
  expect tab.attribute(css(".phantom"), "transform") == "translate(400 350) rotate(0)"

  tab.click("Row to e4")
  expect has_bird(tab, "Swan A1 at g6") and has_bird(tab, "Cygnet A3 at f5")
  expect tab.count(css(".course")) == 0
}

test "the forecast goes when the pointer does" {
  tab = open_tab("/")
  tab.hover("Row to e4")
  expect tab.count(css(".alarm")) == 1
  tab.hover(css("h1"))
  expect tab.count(css(".alarm")) == 0
}

test "a stroke that would close a pen shows the pen" {
  tab = open_tab("/")
  row(tab, route("1:e4 1:f4"))
  tab.hover("Row to f3")
  expect tab.count(css(".future-pen")) == 0
  tab.hover("Row to g4")
  expect tab.count(css(".future-pen")) == 1
}

test "holding water forecasts the drift" {
  tab = open_tab("/")
  tab.click("Reach 3, Penton Hook")
  tab.hover("Hold water")
  expect tab.count(css(".course.drifting")) == 3 and tab.count(css(".alarm")) == 0
}

test "the keyboard can see the drift before holding water" {
  tab = open_tab("/")
  tab.click("Reach 3, Penton Hook")
  tab.focus("Hold water")
  expect tab.count(css(".course.drifting")) == 3
}

test "tabbing to any button shows all that pointing at it does" {
  (keyboard, mouse) = (open_tab("/"), open_tab("/", browser: "other"))
  reach = each("Reach 3, Penton Hook", "Reach 12, Abingdon")
  for tab in [keyboard, mouse] { tab.press_in(reach, "enter") }
  keyboard.focus("How to play")
  for _ in 0..keyboard.count(css("button:enabled")) {
    name = keyboard.name_of(css("button:focus"))
    mouse.hover(name)
    expect (name, keyboard.screen()) == (name, mouse.screen())
    keyboard.press("tab")
  }
}
