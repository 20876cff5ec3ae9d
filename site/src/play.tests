import random
import test_tabs { BrowserTab, css, open_blank_tab, open_tab }
import ./game { Game }
import ./helpers {
  after_strokes, boat_place, expect_shows, figures, open_with_saved, press_each, row,
}
import ./layout { route }

with test_tabs

test "an attempt outlasts a look at another reach" {
  tab = open_tab("/")
  row(tab, route("1:e4 1:f4 1:g4"))
  tab.click("Reach 2, Shepperton")
  tab.click("Reach 1, Sunbury")
  tab.click("Hold water")
  expect figures(tab) == ["4", "4", "3 of 3"]
}

test "an attempt outlasts a reload, with the birds that it has counted" {
  tab = open_tab("/")
  tab.click("Reach 8, Henley")
  row(tab, route("2:g5 hold"))
  tab.reload()
  expect figures(tab) == ["2", "8", "3 of 6"]
}

test "a finished reach starts afresh" {
  tab = open_tab("/")
  row(tab, route("1:e4 1:f4 1:g4 hold"))
  tab.reload()
  expect figures(tab)[0] == "0" and tab.texts(css("nav .done b")) == ["1"]
}

test "two tabs keep each other's attempts, and an idle one erases none" {
  (first, second) = (open_tab("/"), open_tab("/"))
  row(first, route("1:e4"))
  press_each(second, "r z")
  first.reload()
  second.click("Reach 2, Shepperton")
  row(second, route("1:d4"))
  row(first, route("1:f4"))
  first.reload()
  expect figures(first) == ["2", "4", "0 of 3"]
  first.click("Reach 2, Shepperton")
  expect figures(first) == ["1", "5", "0 of 4"]
}

test "saved strokes are played only as far as they make sense, and never to a finish" {
  (rest, strokes) = each(
    (`{"row":[7,{"x":5,"y":3}]},"hold"`, "1"),
    (`{"row":[0,{"x":99,"y":-99}]},"hold"`, "1"),
    (`{"row":[0,{"x":5,"y":3}]},{"row":[0,{"x":6,"y":3}]},"hold","hold"`, "3"),
    (`"capsize"`, "0"),
  )
  tab = open_tab("/")
  tab.store(:local, "logbook", `{"strokes":{"Sunbury":[{"row":[0,{"x":4,"y":3}]},` + rest + "]}}")
  tab.reload()
  expect figures(tab) == [strokes, "4", "0 of 3"]
}

test "an attempt that can't be read starts only its own reach afresh" {
  saved = `{"strokes":{"Sunbury":[{"row":[0,{"x":4,"y":3}]}],"Windsor":["capsize"]}}`
  tab = open_with_saved("logbook", saved)
  expect figures(tab)[0] == "1" and boat_place(tab, 1) == "From d4 to e4"
  tab.click("Reach 5, Windsor")
  expect figures(tab)[0] == "0"
  tab.click("Ledger")
  expect not tab.has_text(css("dialog"), "left out")
}

test "with no room to save, the player is told, and an attempt lasts as long as the page" {
  tab = open_tab("/")
  tab.set_storage_full(true)
  row(tab, route("1:e4"))
  expect tab.is_visible("Your changes couldn't be saved on this device.")
  tab.click("Reach 2, Shepperton")
  tab.click("Reach 1, Sunbury")
  expect figures(tab)[0] == "1" and tab.is_enabled("Undo")
}

type Step = stroke(pick: u8) | undo | restart | change_reach | reload
type Steps = List<Step> where it.size <= 10

test "only a stroke, Undo or Restart changes the attempt at a reach" (steps: Steps) {
  tab = open_tab("/")
  tab.click("Reach 10, Mapledurham")
  var games = reaches.map(it => it.start())
  var here = 9
  var earlier = List<Game>()
  for step in steps {
    current = copy games[here]
    match step {
      :stroke(pick) => {
        allowed = current.allowed_strokes()
        stroke = allowed[Int(pick) % allowed.size]
        row(tab, [stroke])
        earlier.push(current)
        games[here].play(stroke)
      }
      :undo => {
        tab.press("z")
        all_but_last = current.strokes[..max(current.strokes.size - 1, 0)]
        games[here] = earlier.pop() else after_strokes(reaches[here].start(), all_but_last)
      }
      :restart => {
        tab.press("r")
        if not current.strokes.is_empty() { earlier.push(current) }
        games[here] = reaches[here].start()
      }
      :change_reach => {
        here = if here == 9 { 11 } else { 9 }
        tab.click("Reach {here + 1}, {reaches[here].name}")
        earlier.clear()
      }
      :reload => {
        tab.reload()
        earlier.clear()
      }
    }

    expect_shows(tab, games[here])
  }
}

type Damage = word | null | negative | fraction | huge | object | bad_stroke | deep | twice
type Entry = missing | sound | damaged(Damage)

// The entries of the first few reaches, as a JSON object.
fn written(entries: [Entry], sound: Str) -> Text {
  var members = List<Text>()
  for i, entry in entries {
    name = `"` + reaches[i].name + `":`
    value: Text = match entry {
      :missing => continue
      :sound => sound
      :damaged(:word) => `"eight\ud800"`
      :damaged(:null) => "null"
      :damaged(:negative) => "-8"
      :damaged(:fraction) => "8.5"
      :damaged(:huge) => "1e999"
      :damaged(:object) => `{"a":8,"a":8}`
      :damaged(:bad_stroke) => `["hold",{"row":[0,{"x":100,"y":3}]}]`
      :damaged(:deep) => "[".repeat(500) + "]".repeat(500)
      :damaged(:twice) => "{sound},{name}{sound}"
    }

    members.push(name + value)
  }

  `{` + members.join(",") + `}`
}

// A finish needs Chromium, so each kind of damage gets one run, at reaches that are drawn for it.
test "no damage to a reach's entry touches another's, as it's read or at the next save" {
  set_time_limit(180s)
  kind = each(0..Damage.all.size)
  var rng = random.new(kind)
  var results = [Entry.damaged(Damage.all[kind]), :sound, :sound, :missing]
  var attempts = copy results
  rng.shuffle(edit results)
  rng.shuffle(edit attempts)

  tab = open_blank_tab()
  tab.store(:local, "ledger", `{"best":` + written(results, "8") + `}`)
  tab.store(:local, "logbook", `{"strokes":` + written(attempts, `["hold"]`) + `}`)
  tab.visit("/")
  var bests: List<Text> = results.map(it => if it == :sound { "8" } else { "" })
  expect_ledger(tab, bests, has_notice: true)

  // Finishing Sunbury saves both the ledger and the logbook.
  press_each(tab, "right enter right enter right enter w")
  tab.reload()
  bests[0] = if attempts[0] == :sound { "5" } else { "4" }
  expect_ledger(tab, bests, has_notice: false)
  for i in 1..attempts.size {
    tab.click("Reach {i + 1}, {reaches[i].name}")
    expect figures(tab)[0] == if attempts[i] == :sound { "1" } else { "0" }
  }
}

fn expect_ledger(tab: BrowserTab, bests: [Text], has_notice: Bool) {
  tab.click("Ledger")
  expect tab.texts(css("tbody td:nth-child(4) span"))[..bests.size] == bests
  expect tab.has_text(css("dialog"), "left out") == has_notice
  tab.click("Close")
}
