import test_tabs { css, open_tab, wait }
import ./helpers { click_each, figures, open_with_saved, row, shows }
import ./layout { route }

with test_tabs

const notice = "Some saved results couldn't be used, and were left out."

test "an empty ledger says so" {
  tab = open_tab("/")
  tab.click("Ledger")
  expect tab.is_visible("Nothing is entered yet. Count a reach, and it will appear here.")
  expect not tab.is_visible(notice)
  expect tab.texts(css("tbody tr:nth-child(3) td span"))
    == ["Penton Hook", "1", "2", "", "6", "not counted"]

  // The game's keys do nothing while the ledger covers it.
  tab.press("w")
  tab.click("Close")
  expect figures(tab)[0] == "0"
}

test "the ledger keeps the best attempt, and the page its place, after a reload" {
  tab = open_tab("/")
  row(tab, route("hold 1:e4 1:f4 1:g4 hold"))
  tab.click("Restart")
  row(tab, route("hold hold hold 1:e4 1:f4 1:g4 hold"))
  expect tab.texts(css(".verdict")) == ["3 birds in 7 strokes, 3 over par."]
  tab.click("Reach 5, Windsor")
  tab.reload()
  expect shows(tab, "Windsor") and figures(tab) == ["0", "8", "0 of 4"]
  expect tab.texts(css("nav .done b")) == ["1"] and tab.count(css("nav .at-par")) == 0

  tab.click("Ledger")
  expect tab.is_visible("The ledger so far") and tab.is_visible("1 of 12 reaches counted")
  expect tab.texts(css("tbody tr:first-child td span"))
    == ["Sunbury", "2", "1", "5", "4", "1 over par"]
  expect tab.texts(css(".total"))
    == ["2 adults and 1 cygnet, counted in 5 strokes against a par of 4: 1 over par."]
}

test "nothing is entered for a finish that's only forecast, or a reach that's left half counted" {
  tab = open_tab("/")
  row(tab, route("1:e4 1:f4 1:g4"))
  tab.hover("Hold water")
  tab.click("Reach 8, Henley")
  row(tab, route("2:g5 hold"))
  expect figures(tab)[2] == "3 of 6"
  tab.click("Reach 2, Shepperton")
  tab.click("Ledger")
  expect tab.is_visible("0 of 12 reaches counted")
}

test "strokes that were taken back aren't entered, and a second finish adds no birds" {
  tab = open_tab("/")
  row(tab, route("hold hold hold"))
  tab.click("Undo")
  row(tab, route("1:e4 1:f4 1:g4 hold"))
  tab.click("Undo")
  tab.click("Hold water")
  tab.click("Undo")
  tab.click("Ledger")
  expect tab.texts(css(".total"))
    == ["2 adults and 1 cygnet, counted in 6 strokes against a par of 4: 2 over par."]
}

test "the whole voyage ends at the final ledger" {
  set_time_limit(300s)
  tab = open_tab("/")
  for i, reach in reaches {
    if i > 0 { tab.click("On to {reach.name}") }
    row(tab, reach.best_route())
    wait(2s)
  }

  expect tab.count(css("nav .at-par")) == 12
  tab.click("Read the final ledger")
  expect tab.is_visible("The final ledger")
  expect tab.texts(css(".total"))
    == ["32 adults and 32 cygnets, counted in 90 strokes against a par of 90: level with par."]
}

test "two tabs play their own reaches, and write in one ledger" {
  first = open_tab("/")
  second = open_tab("/")
  row(first, route("1:e4 1:f4"))
  second.click("Reach 2, Shepperton")
  row(second, reaches[1].best_route())
  row(first, route("1:g4 hold"))
  expect first.texts(css("nav .done b")) == ["1", "2"]
  expect second.texts(css("nav .done b")) == ["1", "2"]
}

test "pressing the reach that's being rowed doesn't lose the attempt" {
  tab = open_tab("/")
  row(tab, route("1:e4"))
  tab.click("Reach 1, Sunbury")
  expect figures(tab)[0] == "1"
}

test "saved text that makes no sense is a fresh start" {
  tab = open_tab("/")
  tab.store(:local, "ledger", `{"best":{"Sunbury":-3}}`)
  tab.store(:local, "reach", `"Atlantis"`)
  tab.reload()
  expect shows(tab, "Sunbury") and tab.count(css("nav .done")) == 0
}

test "on a phone, the ledger's figures stay under their own headings" {
  tab = open_tab("/")
  tab.resize(360, 740)
  tab.store(:local, "ledger", `{"best":{"Sunbury":6}}`)
  tab.click("Ledger")
  expect not tab.overflows_horizontally(css("dialog div:has(> table)"))
  expect tab.texts(css("thead th")) == ["Reach", "Strokes", "Par", "Result"]
  expect tab.texts(css("tbody tr:first-child td span")) == ["Sunbury", "6", "4", "2 over par"]
}

test "a result that can't be read is left out with a notice, until the next finish" {
  tab = open_with_saved("ledger", `{"best":{"Sunbury":5,"Shepperton":5,"Windsor":"eight"}}`)
  tab.click("Ledger")
  expect tab.is_visible("2 of 12 reaches counted") and tab.is_visible(notice)
  expect tab.texts(css(".total"))
    == ["4 adults and 3 cygnets, counted in 10 strokes against a par of 9: 1 over par."]

  click_each(tab, ["Close", "Reach 3, Penton Hook"])
  row(tab, reaches[2].best_route())
  expect tab.stored(:local, "ledger") == `{"best":{"Sunbury":5,"Shepperton":5,"Penton Hook":6}}`
  tab.reload()
  tab.click("Ledger")
  expect not tab.is_visible(notice)
  expect tab.texts(css(".total"))
    == ["5 adults and 5 cygnets, counted in 16 strokes against a par of 15: 1 over par."]
}

test "a ledger that can't be read at all is empty, with a notice" {
  tab = open_with_saved("ledger", each(`{"best":`, `{"best":[5]}`, "null", "[]", ""))
  tab.click("Ledger")
  expect tab.is_visible("Nothing is entered yet. Count a reach, and it will appear here.")
  expect tab.is_visible(notice)
}

test "any finish ends the notice in every tab, even one that's no new best" {
  rower = open_with_saved("ledger", each(`{"best":{"Sunbury":4,"Windsor":"eight"}}`, `{"best":`))
  reader = open_tab("/")
  reader.click("Ledger")
  row(rower, route("1:e4 1:f4 1:g4"))
  expect reader.is_visible(notice)
  click_each(rower, ["Hold water", "Ledger"])
  expect not rower.is_visible(notice) and not reader.is_visible(notice)
  expect rower.stored(:local, "ledger") == `{"best":{"Sunbury":4}}`
}

test "a saved best that's below par is left out, and a real finish takes its place" {
  tab = open_with_saved("ledger", `{"best":{"Sunbury":` + each("3", "0") + `,"Shepperton":6}}`)
  expect tab.texts(css("nav .done b")) == ["2"] and tab.count(css("nav .at-par")) == 0
  tab.click("Ledger")
  sunbury = css("tbody tr:first-child td span")
  expect tab.texts(sunbury)[3..] == ["", "4", "not counted"] and tab.is_visible(notice)
  expect tab.texts(css(".total"))
    == ["2 adults and 2 cygnets, counted in 6 strokes against a par of 5: 1 over par."]

  tab.click("Close")
  row(tab, route("hold 1:e4 1:f4 1:g4 hold"))
  tab.click("Ledger")
  expect tab.texts(sunbury)[3..] == ["5", "4", "1 over par"] and not tab.is_visible(notice)
}

test "a saved best that's level with par is believed" {
  tab = open_with_saved("ledger", `{"best":{"Sunbury":4,"Shepperton":6}}`)
  tab.click("Ledger")
  expect tab.texts(css("tbody tr:first-child td span"))[3..] == ["4", "4", "level with par"]
  expect not tab.is_visible(notice)
}
