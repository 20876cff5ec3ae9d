// Trials of a draft.
import test_tabs { BrowserTab, css, open_tab }
import ./helpers {
  address_of, backwater, click_each, eel_pie, eel_pie_line, figures, has_bird, listed,
  open_with_saved, press_each, put, row, shelf_text, shows, status, the_seven, try_as, try_eel_pie,
  verdict,
}
import ./layout { route }

with test_tabs

// The kind of reach, and its name.
fn heading(tab: BrowserTab) -> List<Text> { tab.texts(css(".heading :is(.eyebrow, h2)")) }

test "Try it says what's lacking, and a trial leaves the draft as it was" {
  tab = open_tab("/")
  tab.click("Chart a reach")
  put(tab, "Bulrush cygnet", "j2")
  tab.click("Try it")
  expect status(tab) == "The reach needs a name, of 1 to 24 characters."
  try_as(tab, "Ait")
  expect status(tab) == "Cygnet B1 needs a parent: an adult of the Bulrush family."
  for label in ["Bulrush adult", "Current down"] { put(tab, label, "i2") }
  tab.reload()
  tab.click("Try it")
  tab.press("h")
  expect not tab.is_visible("Hint") and not status(tab).contains("Marker")
  tab.click("Hold water")
  expect has_bird(tab, "Swan B1 at i3") and has_bird(tab, "Cygnet B2 at i2")
  expect figures(tab) == ["1", "–", "0 of 5"]

  tab.click("Return to charting")
  expect has_bird(tab, "Swan B1 at i2") and has_bird(tab, "Cygnet B2 at j2")
  put(tab, "Remove", "f4")
  put(tab, "Bank", "f4 g4")
  tab.click("Try it")
  expect status(tab) == "The Alder family is already in a pen."
  click_each(tab, ["Discard", "Discard it"])
  expect figures(tab) == ["0", "4", "0 of 3"]
}

test "a finish in 61 strokes keeps the draft, and one in 60 lists it" {
  set_time_limit(180s)
  tab = open_tab("/")
  try_eel_pie(tab)
  press_each(tab, "w ".repeat(54))
  row(tab, the_seven())
  expect verdict(tab)
    == "4 birds in 61 strokes, but it takes 60 or fewer to be listed, so this stays a draft."
  expect tab.stored(:local, "own-reaches") is none
  click_each(tab, ["Back to the draft", "Try it"])
  press_each(tab, "w ".repeat(53))
  row(tab, the_seven())
  expect verdict(tab) == "4 birds in 60 strokes, which sets the mark."
  tab.reload()
  expect shows(tab, "Eel Pie") and figures(tab) == ["0", "60", "0 of 4"]
  tab.click("Chart a reach")
  expect tab.value("Name") == ""
}

test "a full list refuses a new reach, and keeps the draft" {
  set_time_limit(120s)
  saved = shelf_text(List.filled_by(30, backwater))
  tab = open_with_saved("own-reaches", saved)
  try_eel_pie(tab)
  row(tab, the_seven())
  expect verdict(tab)
    == "4 birds in 7 strokes, but your list is full at 30 reaches, so this stays a draft."
  expect tab.stored(:local, "own-reaches") == saved
  tab.reload()
  tab.click("Chart a reach")
  expect tab.value("Name") == "Eel Pie"
}

test "the draft stays if the list can't be saved" {
  set_time_limit(120s)
  tab = open_tab("/")
  try_eel_pie(tab)
  tab.set_storage_full(true)
  row(tab, the_seven())
  tab.click("Chart a reach")
  expect tab.value("Name") == "Eel Pie"
}

test "a finish doesn't drop what another tab has charted since the trial began" {
  set_time_limit(120s)
  (rower, charter) = (open_tab("/"), open_tab("/"))
  rower.click("Chart a reach")
  put(rower, "Remove", "f4 f5")
  try_as(rower, "Lone")
  charter.click("Chart a reach")
  put(charter, "Clover adult", "j2")
  row(rower, route("1:e4 1:f4 1:g4 hold"))
  expect verdict(rower) == "1 bird in 4 strokes, which sets the mark."
  expect has_bird(charter, "Swan C1 at j2")
}

test "Undo after a listed trial is an attempt at the listed reach" {
  set_time_limit(120s)
  tab = open_tab("/")
  try_eel_pie(tab)
  row(tab, the_seven(holds: 2))
  expect verdict(tab) == "4 birds in 9 strokes, which sets the mark."
  tab.click("Undo")
  for _ in 0..2 {
    expect heading(tab) == ["One of your reaches", "Eel Pie"] and figures(tab)[..2] == ["8", "9"]
    tab.reload()
  }

  tab.click("Hold water")
  expect verdict(tab) == "4 birds in 9 strokes, level with the mark."
  expect listed(tab) == [eel_pie_line("9 | 9")]
  tab.click("Chart a reach")
  expect tab.value("Name") == ""
}

test "a trial of a listed reach ends under that one's name, and Row it again replaces its attempt" {
  set_time_limit(120s)
  tab = open_tab(address_of(eel_pie()))
  row(tab, route("hold hold 1:e4"))
  tab.click("Chart a reach")
  try_as(tab, "Ait")
  expect heading(tab) == ["On trial", "Ait"] and figures(tab)[1] == "9"
  row(tab, the_seven())
  expect verdict(tab) == "4 birds in 7 strokes, 2 under the mark."
  expect heading(tab)[1] == "Eel Pie" and listed(tab) == [eel_pie_line("7 | 7")]
  tab.click("Row it again")
  tab.reload()
  expect shows(tab, "Eel Pie") and figures(tab)[0] == "0"
}

test "61 strokes are no best in a trial of a listed reach, but are one at the reach itself" {
  set_time_limit(180s)
  tab = open_tab(address_of(eel_pie()))
  tab.click("Chart a reach")
  try_as(tab, "Ait")
  press_each(tab, "w ".repeat(54))
  row(tab, the_seven())
  expect verdict(tab)
    == "4 birds in 61 strokes, but it takes 60 or fewer to be listed, so this stays a draft."
  expect listed(tab) == [eel_pie_line("9 | none")]

  click_each(tab, ["Your reaches", "Row Eel Pie"])
  press_each(tab, "w ".repeat(54))
  row(tab, the_seven())
  expect verdict(tab) == "4 birds in 61 strokes, 52 over the mark."
  expect listed(tab) == [eel_pie_line("9 | 61")]
  tab.click("Chart a reach")
  expect tab.value("Name") == "Ait"
}

test "a trial that a full list refused is only listed once its last stroke is taken again" {
  set_time_limit(180s)
  tab = open_with_saved("own-reaches", shelf_text(List.filled_by(30, backwater)))
  try_eel_pie(tab)
  row(tab, the_seven())
  refusal = "4 birds in 7 strokes, but your list is full at 30 reaches, so this stays a draft."
  expect verdict(tab) == refusal
  click_each(tab, ["Your reaches", "Remove Backwater 7", "Remove it", "Close"])
  expect listed(tab).size == 29 and verdict(tab) == refusal

  click_each(tab, ["Undo", "Hold water"])
  expect verdict(tab) == "4 birds in 7 strokes, which sets the mark."
  lines = listed(tab)
  expect lines.size == 30 and lines[0] == eel_pie_line("7 | 7")
  tab.click("Chart a reach")
  expect tab.value("Name") == ""
}
