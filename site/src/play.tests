import test_tabs { open_tab }
import ./helpers { figures, row }
import ./layout { route }

with test_tabs

test "an attempt outlasts a look at another reach" {
  tab = open_tab("/")
  row(tab, route("1:e4 1:f4 1:g4"))
  tab.click("Reach 2, Shepperton")
  tab.click("Reach 1, Sunbury")
  tab.click("Hold water")
  expect figures(tab) == ["4", "4", "3 of 3"]
}

test "an attempt outlasts a reload, with the birds that it has counted" {
  tab = open_tab("/")
  tab.click("Reach 8, Henley")
  row(tab, route("2:g5 hold"))
  tab.reload()
  expect figures(tab) == ["2", "8", "3 of 6"]
}
