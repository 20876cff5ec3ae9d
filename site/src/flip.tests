import json
import test_tabs { BrowserTab, css, open_tab }
import ./helpers {
  address_of, all_saved, backwater, boat_place, charted_from, click_each, described, dialog_says,
  eel_pie, eel_pie_line, figures, has_bird, listed, open_with_saved, press_each, put, row, shelf_of,
  shelf_text, shows, status, tab_to, the_seven, the_seven_flipped, try_as, try_eel_pie, verdict,
}
import ./layout { route }

with test_tabs

fn flip(tab: BrowserTab, name: Str) { click_each(tab, ["Your reaches", "Flip {name}"]) }

fn report(tab: BrowserTab) -> List<Text> { tab.texts(css("dialog .report p")) }

// Eel Pie is listed with a mark and a best of 9, and is flipped.
fn open_flipped() -> BrowserTab {
  reach = eel_pie()
  var saved = shelf_of([reach])
  expect saved.enter(reach.plan, reach.route) == 9
  tab = open_with_saved("own-reaches", json.encode(saved))
  flip(tab, "Eel Pie")
  tab
}

test "Flip lists a reach upside down and shows it, and the hints follow the flipped route" {
  set_time_limit(120s)
  tab = open_flipped()
  for _ in 0..2 {
    expect shows(tab, "Eel Pie flipped") and figures(tab) == ["0", "9", "0 of 4"]
    expect boat_place(tab, 1) == "From c3 to d3"
    for bird in ["Swan A1 at f2", "Swan A2 at f1", "Cygnet A3 at f3", "Cygnet A4 at g1"] {
      expect has_bird(tab, bird)
    }

    expect listed(tab) == [eel_pie_line("9 | none", name: "Eel Pie flipped"), eel_pie_line("9 | 9")]
    tab.reload()
  }

  for stroke in the_seven_flipped(holds: 2) {
    tab.click("Hint")
    advice = if stroke is :row(_, to) { "row boat 1 to {to.name()}" } else { "hold water" }
    expect status(tab) == "The Swan Marker would {advice}."
    row(tab, [stroke])
  }

  expect verdict(tab) == "4 birds in 9 strokes, level with the mark."
  expect dialog_says(tab, "Ledger", "Nothing is entered yet.")
}

test "a flipped reach has a mark of its own, which goes back to the original and to a friend" {
  set_time_limit(120s)
  tab = open_flipped()
  row(tab, the_seven_flipped())
  expect verdict(tab) == "4 birds in 7 strokes, 2 under the mark."
  expect listed(tab) == [eel_pie_line("7 | 7", name: "Eel Pie flipped"), eel_pie_line("9 | 9")]
  click_each(tab, ["Your reaches", "Row Eel Pie", "Row to e4"])
  flip(tab, "Eel Pie flipped")
  expect shows(tab, "Eel Pie") and figures(tab) == ["1", "7", "0 of 4"]
  expect listed(tab) == [eel_pie_line("7 | 7", name: "Eel Pie flipped"), eel_pie_line("7 | 9")]
  click_each(tab, ["Restart", "Hint"])
  expect status(tab) == "The Swan Marker would row boat 1 to e4."

  click_each(tab, ["Your reaches", "Copy link to Eel Pie flipped"])
  fragment = (tab.copied() else panic("nothing was copied")).cut('#').1 else panic("it's no link")
  friend = open_tab("/#{fragment}", browser: "friend")
  expect listed(friend) == [eel_pie_line("7 | none", name: "Eel Pie flipped")]
  flip(friend, "Eel Pie flipped")
  expect boat_place(friend, 1) == "From c4 to d4"
  expect listed(friend) == [
    eel_pie_line("7 | none", name: "Eel Pie flipped flipped"),
    eel_pie_line("7 | none", name: "Eel Pie flipped"),
  ]
}

test "Flip leaves the draft, and the original's unfinished attempt" {
  set_time_limit(120s)
  tab = open_tab("/")
  click_each(tab, ["Reach 3, Penton Hook", "Chart a reach"])
  try_as(tab, "The bend at Old Penton")
  row(tab, route("hold hold 1:b3 1:c4 2:d3 hold"))
  expect verdict(tab) == "3 birds in 6 strokes, which sets the mark."
  click_each(tab, ["Row it again", "Hold water", "Chart a reach"])
  put(tab, "Clover adult", "j3")
  tab.type("Name", "Ait")
  draft = tab.stored(:local, "draft")

  flip(tab, "The bend at Old Penton")
  expect shows(tab, "The bend at Old flipped") and figures(tab) == ["0", "6", "0 of 3"]
  expect boat_place(tab, 1) == "From b3 to c3" and boat_place(tab, 2) == "From c4 to c5"
  row(tab, route("hold hold 1:b4 1:c3 2:d4 hold"))
  expect verdict(tab) == "3 birds in 6 strokes, level with the mark."

  click_each(tab, ["Your reaches", "Row The bend at Old Penton"])
  expect figures(tab) == ["1", "6", "0 of 3"]
  tab.click("Chart a reach")
  expect tab.value("Name") == "Ait" and has_bird(tab, "Swan C1 at j3")
  expect tab.stored(:local, "draft") == draft and not tab.is_disabled("Undo")
}

test "Flip ends a trial, and keeps the draft and its Undo" {
  set_time_limit(120s)
  tab = open_tab(address_of(eel_pie()))
  tab.click("Chart a reach")
  put(tab, "Bank", "j2")
  try_as(tab, "Ait")
  row(tab, route("hold hold"))
  flip(tab, "Eel Pie")
  expect shows(tab, "Eel Pie flipped") and figures(tab)[..2] == ["0", "9"]

  tab.click("Chart a reach")
  expect tab.value("Name") == "Ait" and described(tab, "j2") == "Bank"
  tab.click("Try it")
  expect figures(tab)[0] == "0"
  click_each(tab, ["Return to charting", "Undo"])
  expect described(tab, "j2") == "Current left"
}

test "a full list refuses a new flip, and shows one that it has" {
  set_time_limit(180s)
  full = shelf_text([eel_pie()] + List.filled_by(29, backwater))

  // A refusal doesn't even tidy away a damaged entry.
  tab = open_with_saved(
    "own-reaches",
    each(full, full.replace(`"listings":[`, `"listings":[null,`)),
  )
  before = all_saved(tab)
  flip(tab, "Eel Pie")
  expect report(tab) == ["Your list is full at 30 reaches. Remove one, and flip it again."]
  expect all_saved(tab) == before
  click_each(tab, ["Remove Backwater 7", "Remove it"])
  expect report(tab).is_empty()
  tab.click("Flip Eel Pie")
  expect shows(tab, "Eel Pie flipped") and listed(tab).size == 30

  tab.click("Reach 1, Sunbury")
  flip(tab, "Eel Pie")
  expect shows(tab, "Eel Pie flipped") and not tab.screen().contains("is full")
}

test "a reach whose route doesn't finish upside down isn't flipped, whether or not there's room" {
  set_time_limit(120s)
  others = List.filled_by(each(0, 29), backwater)
  tab = open_with_saved("own-reaches", shelf_text([charted_from("Runnymede")] + others))
  before = all_saved(tab)
  flip(tab, "Runnymede")
  expect report(tab) == [
    "Runnymede can't be flipped. Upside down, a bird settles a tie another way, and the mark's route doesn't finish.",
  ]
  expect all_saved(tab) == before
}

test "a flip that's already listed is shown, though this mark's route wouldn't finish it" {
  reach = charted_from("Runnymede")
  strokes = route("hold hold 1:a3 1:c3 2:e3 2:e4 2:d4 hold")
  other = Charted.checked("Far bank", reach.plan.flipped(), strokes) else panic("no finish")
  saved = shelf_text([reach, other])
  tab = open_with_saved("own-reaches", saved)
  flip(tab, "Runnymede")
  expect shows(tab, "Far bank") and figures(tab) == ["0", "8", "0 of 4"]
  expect tab.stored(:local, "own-reaches") == saved
}

test "two tabs that flip one reach list it once" {
  first = open_with_saved("own-reaches", shelf_text([eel_pie()]))
  second = open_tab("/")
  for tab in [first, second] { tab.click("Your reaches") }
  for tab in [first, second] { tab.click("Flip Eel Pie") }
  for tab in [first, second] {
    expect shows(tab, "Eel Pie flipped") and listed(tab).size == 2
  }
}

test "a reach is flipped and rowed by the keys alone, whichever button opened the list" {
  set_time_limit(180s)
  tab = open_tab("/")
  try_eel_pie(tab)
  row(tab, the_seven(holds: 2))
  expect verdict(tab) == "4 birds in 9 strokes, which sets the mark."
  for label in [each("Your reaches", "See your reaches"), "Flip Eel Pie"] {
    tab_to(tab, label)
    tab.press("enter")
  }

  expect shows(tab, "Eel Pie flipped")
  press_each(tab, "w w right enter right enter down enter right enter up up enter right enter w")
  expect verdict(tab) == "4 birds in 9 strokes, level with the mark."
}
