import test_tabs { css, open_tab }
import ./helpers {
  address_of, backwater, click_each, dialog_says, eel_pie, eel_pie_line, figures, listed,
  open_with_saved, put, row, shelf_text, shows, status, the_seven, try_as, try_eel_pie, verdict,
}
import ./layout { route }

with test_tabs

test "a finished trial is listed, and the twelve's saves are untouched" {
  set_time_limit(120s)
  tab = open_tab("/")
  expect dialog_says(tab, "Your reaches", "There are none yet.")
  try_eel_pie(tab)
  row(tab, the_seven(holds: 2))
  expect verdict(tab) == "4 birds in 9 strokes, which sets the mark."
  expect not tab.texts(css(".heading, .table, aside")).join(" ").lower_ascii().contains("par")
  for _ in 0..2 {
    expect listed(tab) == [eel_pie_line("9 | 9")]
    expect dialog_says(tab, "Ledger", "Nothing is entered yet.")
    tab.reload()
  }

  expect tab.stored(:local, "ledger") is none and tab.stored(:local, "logbook") is none
}

test "a reach that's named Sunbury isn't Sunbury" {
  set_time_limit(120s)
  tab = open_tab("/")
  row(tab, route("hold 1:e4 1:f4 1:g4 hold"))
  tab.click("Chart a reach")
  put(tab, "Remove", "c4 f4")
  put(tab, "Boat across", "d4")
  put(tab, "Alder cygnet", "g5")
  try_as(tab, "Sunbury")
  row(tab, route("1:f4 1:g4 hold"))
  tab.reload()
  expect listed(tab) == ["Sunbury | 2 adults and 1 cygnet | 3 | 3"]
  expect dialog_says(
    tab,
    "Ledger",
    "2 adults and 1 cygnet, counted in 5 strokes against a par of 4: 1 over par.",
  )
  expect not dialog_says(tab, "Ledger", left_out)

  row(tab, route("1:f4"))
  tab.reload()
  expect figures(tab) == ["1", "3", "0 of 3"]
  tab.click("Reach 1, Sunbury")
  row(tab, route("hold hold"))
  expect figures(tab) == ["2", "4", "0 of 3"]
  click_each(tab, ["Your reaches", "Row Sunbury"])
  expect figures(tab) == ["1", "3", "0 of 3"]
}

test "a trial of a listed reach keeps its place, its name and its unfinished attempt" {
  set_time_limit(120s)
  tab = open_with_saved("own-reaches", shelf_text([eel_pie(mark: 7), backwater(0)]))
  click_each(tab, ["Your reaches", "Row Eel Pie", "Row to e4", "Chart a reach"])
  try_as(tab, "Ait")
  row(tab, the_seven(holds: 1))
  expect verdict(tab) == "4 birds in 8 strokes, 1 over the mark."
  expect listed(tab) == ["Backwater 0 | 2 adults and 1 cygnet | 4 | none", eel_pie_line("7 | 8")]
  click_each(tab, ["See your reaches", "Row Eel Pie"])
  expect figures(tab) == ["1", "7", "0 of 4"]
}

test "a mark that one tab lowers is the other's too, and Undo brings back a result as it was" {
  set_time_limit(120s)
  first = open_with_saved("own-reaches", shelf_text([eel_pie()]))
  click_each(first, ["Your reaches", "Row Eel Pie"])
  second = open_tab("/")
  row(second, the_seven())
  click_each(second, ["Restart", "Undo"])
  expect verdict(second) == "4 birds in 7 strokes, 2 under the mark."
  first.click("Hint")
  expect status(first) == "The Swan Marker would row boat 1 to e4."
  row(first, the_seven(holds: 1))
  expect verdict(first) == "4 birds in 8 strokes, 1 over the mark."
}

test "Remove asks first, forgets the attempt, and takes every tab that showed it to Sunbury" {
  saved = shelf_text([backwater(0), eel_pie()])
  tab = open_with_saved("own-reaches", saved)
  click_each(tab, ["Your reaches", "Row Eel Pie", "Row to e4"])
  other = open_tab("/")
  click_each(tab, [
    "Your reaches", "Remove Eel Pie", "Cancel", "Remove Backwater 0", "Remove it", "Close",
  ])

  expect listed(tab).size == 1 and figures(tab) == ["1", "9", "0 of 4"]

  click_each(tab, ["Your reaches", "Remove Eel Pie", "Remove it", "Close"])
  expect shows(tab, "Sunbury") and shows(other, "Sunbury")
  tab.store(:local, "own-reaches", saved)
  click_each(tab, ["Your reaches", "Row Eel Pie"])
  expect figures(tab) == ["0", "9", "0 of 4"]
}

test "a finish doesn't bring back a reach whose removal this tab hasn't heard of" {
  set_time_limit(120s)
  tab = open_tab(address_of(backwater(0)))
  row(tab, route("1:e4 1:f4 1:g4"))
  tab.store(:local, "own-reaches", shelf_text([]), is_heard: false)
  tab.click("Hold water")
  expect shows(tab, "Sunbury") and listed(tab).is_empty()
}

test "a damaged entry is left out with a notice, until the list is next saved" {
  saved = shelf_text([backwater(0), eel_pie()])
  (before, some(after)) = saved.cut_text(`,"hold"]`) else panic("no route ends in a hold")
  tab = open_with_saved("own-reaches", "{before}]{after}")
  click_each(tab, ["Your reaches", "Row Backwater 0", "Row to e4"])
  expect listed(tab) == ["Backwater 0 | 2 adults and 1 cygnet | 4 | none"]
  expect dialog_says(tab, "Your reaches", "Some saved results couldn't be used, and were left out.")
  expect not dialog_says(tab, "Ledger", left_out)
  click_each(tab, ["Your reaches", "Remove Backwater 0", "Remove it", "Close"])
  tab.reload()
  expect not dialog_says(tab, "Your reaches", left_out)
}

test "a list that can't be read at all is empty, with a notice" {
  tab = open_with_saved("own-reaches", each(`{"listings":`, `{"listings":{}}`, "null"))
  expect listed(tab).is_empty() and dialog_says(tab, "Your reaches", left_out)
}
