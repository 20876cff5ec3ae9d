import test_tabs { css, open_tab }
import ./game { Game }
import ./helpers { after_strokes, expect_shows, figures, open_with_saved, row }
import ./layout { route }

with test_tabs

test "an attempt outlasts a look at another reach" {
  tab = open_tab("/")
  row(tab, route("1:e4 1:f4 1:g4"))
  tab.click("Reach 2, Shepperton")
  tab.click("Reach 1, Sunbury")
  tab.click("Hold water")
  expect figures(tab) == ["4", "4", "3 of 3"]
}

test "an attempt outlasts a reload, with the birds that it has counted" {
  tab = open_tab("/")
  tab.click("Reach 8, Henley")
  row(tab, route("2:g5 hold"))
  tab.reload()
  expect figures(tab) == ["2", "8", "3 of 6"]
}

test "a finished reach starts afresh" {
  tab = open_tab("/")
  row(tab, route("1:e4 1:f4 1:g4 hold"))
  tab.reload()
  expect figures(tab)[0] == "0" and tab.texts(css("nav .done b")) == ["1"]
}

test "two tabs keep each other's attempts, and an idle one erases none" {
  (first, second) = (open_tab("/"), open_tab("/"))
  row(first, route("1:e4"))
  for key in ["r", "z"] { second.press(key) }
  first.reload()
  second.click("Reach 2, Shepperton")
  row(second, route("1:d4"))
  row(first, route("1:f4"))
  first.reload()
  expect figures(first) == ["2", "4", "0 of 3"]
  first.click("Reach 2, Shepperton")
  expect figures(first) == ["1", "5", "0 of 4"]
}

test "saved strokes are played only as far as they make sense, and never to a finish" {
  (rest, strokes) = each(
    (`{"row":[7,{"x":5,"y":3}]},"hold"`, "1"),
    (`{"row":[0,{"x":99,"y":-99}]},"hold"`, "1"),
    (`{"row":[0,{"x":5,"y":3}]},{"row":[0,{"x":6,"y":3}]},"hold","hold"`, "3"),
    (`"capsize"`, "0"),
  )
  tab = open_tab("/")
  tab.store(:local, "logbook", `{"strokes":{"Sunbury":[{"row":[0,{"x":4,"y":3}]},` + rest + "]}}")
  tab.reload()
  expect figures(tab) == [strokes, "4", "0 of 3"]
}

test "an attempt that can't be read starts only its own reach afresh" {
  saved = `{"strokes":{"Sunbury":[{"row":[0,{"x":4,"y":3}]}],"Windsor":["capsize"]}}`
  tab = open_with_saved("logbook", saved)
  expect figures(tab)[0] == "1" and tab.attribute("Boat 1", "aria-description") == "From d4 to e4"
  tab.click("Reach 5, Windsor")
  expect figures(tab)[0] == "0"
  tab.click("Ledger")
  expect not tab.has_text(css("dialog"), "left out")
}

test "with no room to save, the player is told, and an attempt lasts as long as the page" {
  tab = open_tab("/")
  tab.set_storage_full(true)
  row(tab, route("1:e4"))
  expect tab.is_visible("Your changes couldn't be saved on this device.")
  tab.click("Reach 2, Shepperton")
  tab.click("Reach 1, Sunbury")
  expect figures(tab)[0] == "1" and tab.is_enabled("Undo")
}

type Step = stroke(pick: u8) | undo | restart | change_reach | reload
type Steps = List<Step> where it.size <= 10

test "only a stroke, Undo or Restart changes the attempt at a reach" (steps: Steps) {
  tab = open_tab("/")
  tab.click("Reach 10, Mapledurham")
  var games = reaches.map(it => it.start())
  var here = 9
  var earlier = List<Game>()
  for step in steps {
    current = copy games[here]
    match step {
      :stroke(pick) => {
        allowed = current.allowed_strokes()
        stroke = allowed[Int(pick) % allowed.size]
        row(tab, [stroke])
        earlier.push(current)
        games[here].play(stroke)
      }
      :undo => {
        tab.press("z")
        all_but_last = current.strokes[..max(current.strokes.size - 1, 0)]
        games[here] = earlier.pop() else after_strokes(reaches[here].start(), all_but_last)
      }
      :restart => {
        tab.press("r")
        if not current.strokes.is_empty() { earlier.push(current) }
        games[here] = reaches[here].start()
      }
      :change_reach => {
        here = if here == 9 { 11 } else { 9 }
        tab.click("Reach {here + 1}, {reaches[here].name}")
        earlier.clear()
      }
      :reload => {
        tab.reload()
        earlier.clear()
      }
    }

    expect_shows(tab, games[here])
  }
}
