import test_tabs { css, open_tab }

with test_tabs

test "the diagram of ties goes clockwise from the right, as its words say" {
  tab = open_tab("/")
  places = "0 0,20 0,0 20,-20 0,0 -20,40 0,20 20,0 40,-20 20,-40 0,-20 -20,0 -40,20 -20"
  for i, place in places.split(',').list() {
    cell = css(".order g:nth-child({i + 1})")
    expect tab.texts(cell) == ["{i + 1}"]
      and tab.attribute(cell, "transform") == "translate({place})"
  }
}

test "a startled swan's distances are shown, before the stroke and after it" {
  tab = open_tab("/")
  expect tab.count(css(".choices figure")) == 0
  tab.hover("Row to e4")
  expect tab.is_visible("This stroke would startle")

  // From f5 it can stay, or reach g5, g6 or g4. The rest is bank, or is behind another bird.
  expect tab.texts(css(".choices g:not(.blocked)")) == ["2", "3", "4", "2"]
  expect tab.attribute(css(".picked"), "transform") == "translate(20 20)"

  tab.click("Row to e4")
  expect tab.is_visible("Startled by the last stroke")
  expect tab.texts(css(".choices figcaption")) == ["A1 to g6"]
}

test "a square that lost a tie is marked" {
  tab = open_tab("/")
  tab.click("Reach 7, Marlow")
  tab.hover("Row to d3")
  expect tab.texts(css(".choices figcaption")) == ["A1 to e6", "A2 to e5", "B1 stays at f3"]

  // For A2, d6 is as far from the boats as e5, but it's eighth in the order and e5 is seventh.
  expect tab.attribute(css(".tied"), "transform") == "translate(0 40)"
}
