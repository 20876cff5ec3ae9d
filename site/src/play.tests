import test_tabs { open_tab }
import ./game { Game }
import ./helpers { after_strokes, expect_shows, figures, row }
import ./layout { route }

with test_tabs

test "an attempt outlasts a look at another reach" {
  tab = open_tab("/")
  row(tab, route("1:e4 1:f4 1:g4"))
  tab.click("Reach 2, Shepperton")
  tab.click("Reach 1, Sunbury")
  tab.click("Hold water")
  expect figures(tab) == ["4", "4", "3 of 3"]
}

test "an attempt outlasts a reload, with the birds that it has counted" {
  tab = open_tab("/")
  tab.click("Reach 8, Henley")
  row(tab, route("2:g5 hold"))
  tab.reload()
  expect figures(tab) == ["2", "8", "3 of 6"]
}

type Step = stroke(pick: u8) | undo | restart | change_reach | reload
type Steps = List<Step> where it.size <= 10

test "only a stroke, Undo or Restart changes the attempt at a reach" (steps: Steps) {
  tab = open_tab("/")
  tab.click("Reach 10, Mapledurham")
  var games = reaches.map(it => it.start())
  var here = 9
  var earlier = List<Game>()
  for step in steps {
    current = copy games[here]
    match step {
      :stroke(pick) => {
        allowed = current.allowed_strokes()
        stroke = allowed[Int(pick) % allowed.size]
        row(tab, [stroke])
        earlier.push(current)
        games[here].play(stroke)
      }
      :undo => {
        tab.press("z")
        all_but_last = current.strokes[..max(current.strokes.size - 1, 0)]
        games[here] = earlier.pop() else after_strokes(reaches[here].start(), all_but_last)
      }
      :restart => {
        tab.press("r")
        if not current.strokes.is_empty() { earlier.push(current) }
        games[here] = reaches[here].start()
      }
      :change_reach => {
        here = if here == 9 { 11 } else { 9 }
        tab.click("Reach {here + 1}, {reaches[here].name}")
        earlier.clear()
      }
      :reload => {
        tab.reload()
        earlier.clear()
      }
    }

    expect_shows(tab, games[here])
  }
}
