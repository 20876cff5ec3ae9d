// Trials of a draft.
import test_tabs { css, open_tab }
import ./helpers {
  backwater, click_each, figures, has_bird, open_with_saved, press_each, put, row, shelf_text,
  shows, status, the_seven, try_as, try_eel_pie, verdict,
}
import ./layout { route }

with test_tabs

test "Try it says what's lacking, and a trial leaves the draft as it was" {
  tab = open_tab("/")
  tab.click("Chart a reach")
  put(tab, "Bulrush cygnet", "j2")
  tab.click("Try it")
  expect status(tab) == "The reach needs a name, of 1 to 24 characters."
  try_as(tab, "Ait")
  expect status(tab) == "Cygnet B1 needs a parent: an adult of the Bulrush family."
  for label in ["Bulrush adult", "Current down"] { put(tab, label, "i2") }
  tab.reload()
  tab.click("Try it")
  tab.press("h")
  expect not tab.is_visible("Hint") and not status(tab).contains("Marker")
  tab.click("Hold water")
  expect has_bird(tab, "Swan B1 at i3") and has_bird(tab, "Cygnet B2 at i2")
  expect figures(tab) == ["1", "–", "0 of 5"]

  tab.click("Return to charting")
  expect has_bird(tab, "Swan B1 at i2") and has_bird(tab, "Cygnet B2 at j2")
  put(tab, "Remove", "f4")
  put(tab, "Bank", "f4 g4")
  tab.click("Try it")
  expect status(tab) == "The Alder family is already in a pen."
  click_each(tab, ["Discard", "Discard it"])
  expect figures(tab) == ["0", "4", "0 of 3"]
}

test "a finish in 61 strokes keeps the draft, and one in 60 lists it" {
  set_time_limit(180s)
  tab = open_tab("/")
  try_eel_pie(tab)
  press_each(tab, "w ".repeat(54))
  row(tab, the_seven())
  expect verdict(tab)
    == "4 birds in 61 strokes, but it takes 60 or fewer to be listed, so this stays a draft."
  expect tab.stored(:local, "own-reaches") is none
  click_each(tab, ["Back to the draft", "Try it"])
  press_each(tab, "w ".repeat(53))
  row(tab, the_seven())
  expect verdict(tab) == "4 birds in 60 strokes, which sets the mark."
  tab.reload()
  expect shows(tab, "Eel Pie") and figures(tab) == ["0", "60", "0 of 4"]
  tab.click("Chart a reach")
  expect tab.value("Name") == ""
}

test "a full list refuses a new reach, and keeps the draft" {
  set_time_limit(120s)
  saved = shelf_text(List.filled_by(30, backwater))
  tab = open_with_saved("own-reaches", saved)
  try_eel_pie(tab)
  row(tab, the_seven())
  expect verdict(tab)
    == "4 birds in 7 strokes, but your list is full at 30 reaches, so this stays a draft."
  expect tab.stored(:local, "own-reaches") == saved
  tab.reload()
  tab.click("Chart a reach")
  expect tab.value("Name") == "Eel Pie"
}

test "the draft stays if the list can't be saved" {
  set_time_limit(120s)
  tab = open_tab("/")
  try_eel_pie(tab)
  tab.set_storage_full(true)
  row(tab, the_seven())
  tab.click("Chart a reach")
  expect tab.value("Name") == "Eel Pie"
}

test "a finish doesn't drop what another tab has charted since the trial began" {
  set_time_limit(120s)
  (rower, charter) = (open_tab("/"), open_tab("/"))
  rower.click("Chart a reach")
  put(rower, "Remove", "f4 f5")
  try_as(rower, "Lone")
  charter.click("Chart a reach")
  put(charter, "Clover adult", "j2")
  row(rower, route("1:e4 1:f4 1:g4 hold"))
  expect verdict(rower) == "1 bird in 4 strokes, which sets the mark."
  expect has_bird(charter, "Swan C1 at j2")
}
