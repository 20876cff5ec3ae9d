import test_tabs { css, open_tab }
import ./helpers { has_bird }

with test_tabs

test "a swan is startled from behind another bird, and the rulebook says that it can be" {
  tab = open_tab("/")
  tab.click("Reach 12, Abingdon")
  tab.hover("Row to c4")
  expect has_bird(tab, "Cygnet A3 at d4")
  expect tab.texts(css(".choices figcaption")) == ["A2 stays at e4"]

  tab.click("How to play")
  expect tab.has_text(css("dialog"), "Distances are counted straight over birds, boats and bank")
}

test "the rulebook says who goes first where two currents meet" {
  tab = open_tab("/")
  tab.click("How to play")
  expect tab.has_text(css("dialog"), "one that's blocked tries again after the others")
}

test "the rulebook explains charting, marks, links and flips" {
  tab = open_tab("/")
  tab.click("How to play")
  for words in [
    "3 boats and 3 families, each of 2 adults and 4 cygnets",
    "within 60 strokes",
    "the shortest finish seen",
    "Copy link",
    "Flip lists a reach upside down",
  ] {
    expect tab.has_text(css("dialog"), words)
  }
}
