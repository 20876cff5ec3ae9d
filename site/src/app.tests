import test_tabs { css, open_tab }

with test_tabs

test "the first reach is drawn with everything in its place" {
  tab = open_tab("/")
  expect tab.texts(css(".bird")) == ["A1", "A2", "A3"]
  expect tab.attribute(css(".bird.cygnet"), "aria-label") == "Cygnet A3 at f4"
  expect tab.attribute(css(".bird.cygnet"), "style") == "translate: 550px 350px;"
  expect tab.attribute(css(".boat"), "style") == "translate: 300px 350px;"
  expect tab.count(css(".ripple")) == 20
}
