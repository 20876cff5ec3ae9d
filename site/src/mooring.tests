import test_tabs { open_tab }
import ./helpers { address_of, backwater, eel_pie, figures, row, shows, try_as }
import ./layout { route }

with test_tabs

test "a link's tab comes back to its own reach after a reload, until it has gone to another" {
  (first, second) = (open_tab(address_of(eel_pie())), open_tab(address_of(backwater(0))))
  first.click("Row to e4")
  for tab in [second, first] { tab.reload() }
  expect shows(first, "Eel Pie") and shows(second, "Backwater 0")
  second.click("Reach 2, Shepperton")
  second.reload()
  expect shows(second, "Shepperton")
}

test "a reload in a trial comes back to the link's reach, while a new tab opens at the last visited" {
  first = open_tab(address_of(eel_pie()))
  first.click("Row to e4")
  open_tab("/").click("Reach 5, Windsor")
  first.click("Chart a reach")
  try_as(first, "Ait")
  row(first, route("hold hold"))
  first.reload()
  expect shows(first, "Eel Pie") and figures(first)[0] == "1"
  expect shows(open_tab("/"), "Windsor")
  first.click("Chart a reach")
  expect first.value("Name") == "Ait"
}
