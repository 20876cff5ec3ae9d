import test_tabs { css, open_tab, wait }
import ./helpers { figures, row, status }
import ./layout { route }

with test_tabs

test "the first reach is drawn with everything in its place" {
  tab = open_tab("/")
  expect tab.texts(css(".bird")) == ["A1", "A2", "A3"]
  expect tab.attribute(css(".bird.cygnet"), "aria-label") == "Cygnet A3 at f4"
  expect tab.attribute(css(".bird.cygnet"), "style") == "translate: 550px 350px;"
  expect tab.attribute(css(".boat"), "style") == "translate: 300px 350px;"
  expect tab.count(css(".ripple")) == 20
}

test "the first reach is won just as its advice says" {
  tab = open_tab("/")
  row(tab, route("1:e4 1:f4"))
  expect tab.texts(css(".families em")) == ["Loose"] and tab.count(css(".pen")) == 0
  row(tab, route("1:g4"))
  expect status(tab) == "The Alder family is penned! Keep it shut in for one more stroke."
  expect tab.texts(css(".families em")) == ["Penned"] and tab.count(css(".pen")) == 1
  expect figures(tab) == ["3", "4", "0 of 3"]

  tab.click("Hold water")
  expect figures(tab) == ["4", "4", "3 of 3"]
  expect tab.texts(css(".bird")) == ["✓A1", "✓A2", "✓A3"]
  expect tab.texts(css(".verdict")) == ["3 birds in 4 strokes, level with par."]
  expect tab.is_disabled("Hold water") and tab.count(css(".target")) == 0

  wait(2s)
  tab.click("On to Shepperton")
  expect figures(tab) == ["0", "5", "0 of 4"] and tab.is_disabled("Undo")
  expect tab.texts(css(".families small")) == ["2 adults and 2 cygnets"]
}

test "only the squares that a boat can row to are offered" {
  tab = open_tab("/")
  expect tab.count(css(".target")) == 4
  expect ["b4", "c3", "d3", "e4"].all(name => tab.is_visible("Row to {name}"))
}

test "Undo mends a pen that was opened too soon, and takes back a count" {
  tab = open_tab("/")
  row(tab, route("1:e4 1:f4 1:g4 1:h4"))
  expect status(tab) == "The Alder family's pen was broken before the count."
  tab.click("Undo")
  tab.click("Hold water")
  expect figures(tab) == ["4", "4", "3 of 3"]
  tab.click("Undo")
  expect figures(tab) == ["3", "4", "0 of 3"]
  tab.click("Hold water")
  expect figures(tab) == ["4", "4", "3 of 3"]
}

test "a restart by mistake can be undone" {
  tab = open_tab("/")
  row(tab, route("1:e4 1:f4"))
  tab.click("Restart")
  expect figures(tab)[0] == "0" and tab.is_disabled("Restart")
  tab.click("Undo")
  expect figures(tab)[0] == "2"
}

test "the rules open and close" {
  tab = open_tab("/")
  tab.click("How to play")
  expect tab.is_visible("How to count a swan")
  tab.press("escape")
  expect not tab.is_visible("How to count a swan")
}

test "pressing things at random breaks nothing" {
  set_time_limit(120s)
  open_tab("/").run_random_steps(150)
}

test "partway through a reach, only the penned family is marked as counted" {
  tab = open_tab("/")
  tab.click("Reach 8, Henley")
  row(tab, route("2:g5 hold"))
  expect figures(tab) == ["2", "8", "3 of 6"]
  expect tab.texts(css(".families em")) == ["Loose", "Counted"]
  expect tab.texts(css(".bird")) == ["A1", "A2", "A3", "✓B1", "✓B2", "✓B3"]
  expect tab.attribute(css(".boat + .boat .turning"), "style") == "rotate: 90deg;"

  // The pen is e5, f5, e6 and f6, so its outline bends at these four corners.
  pen = tab.attribute(css(".pen"), "d") else panic("the pen has no outline")
  expect ["Q400 400", "Q600 400", "Q600 600", "Q400 600"].all(corner => pen.contains(corner))
}
