// The page on a phone, upright and sideways.
import test_tabs { BoundingBox, BrowserTab, css, open_tab, wait }
import ./helpers {
  backwater, button_for, click_each, eel_pie, eel_pie_line, figures, listed, open_phone, press_each,
  put, row, shelf_text, shows, status, tap_each, the_seven, the_seven_flipped, try_as, verdict,
}
import ./layout { route }
import ./reaches { reaches }

with test_tabs

test "the page fits a phone" {
  tab = open_tab("/")
  tab.resize(360, 740)
  tab.click("Reach 12, Abingdon")
  expect not tab.overflows_horizontally(css("html"))
}

fn is_on_screen(box: BoundingBox, width: Int, height: Int) -> Bool {
  0.0 <= box.x <= F64(width) - box.width and 0.0 <= box.y <= F64(height) - box.height
}

// The page hasn't scrolled, and shows all of the river, the news, the buttons and the figures.
fn expect_playable(tab: BrowserTab, width: Int, height: Int) {
  boxes = tab.bounding_boxes(css("h1, .stage, .controls p, .controls .row button, .figures"))
  expect boxes.size == 8
  for i, box in boxes {
    expect is_on_screen(box, width, height)
    expect not boxes[..i].any(other => other.overlaps(box))
  }

  expect boxes[1].width * 100.0 / 1080.0 >= 30.0  // The width of a square.
  expect not tab.overflows_horizontally(css("html, .controls button, .figures"))
}

test "on a phone held sideways, Abingdon is rowed from first to last without scrolling" {
  set_time_limit(180s)
  (width, height) = each((844, 390), (667, 375))
  tab = open_phone(width, height)
  tab.tap("Reach 12, Abingdon")
  for stroke in reaches[11].best_route() {
    if stroke is :row(boat, _) { tab.tap("Boat {boat + 1}") }
    for _ in 0..2 {
      tab.tap(button_for(stroke))
      expect_playable(tab, width, height)
    }
  }

  wait(2s)
  expect tab.texts(css(".verdict")) == ["8 birds in 9 strokes, level with par."]
  expect tab.bounding_boxes(css(".result button")).count(it => is_on_screen(it, width, height)) == 2
}

test "every phone held sideways shows all that's needed to row, whatever the news" {
  set_time_limit(180s)
  tab = open_phone()
  tab.tap("Reach 12, Abingdon")

  // The last is the longest news that a search of random games found. It's of all three families.
  (strokes, asks_for_hint, news) = each(
    ("", false, "Drag a boat"),
    ("hold hold", true, "Take back 2 strokes"),
    ("1:c4 2:g4 3:h3 1:b5 2:f4 2:f3 2:e3 2:e4 hold 3:h2 3:i3", false, "Clover family has 11"),
  )
  row(tab, route(strokes))
  if asks_for_hint { tab.tap("Hint") }
  expect status(tab).contains(news)
  for width in [640, 667, 740, 844, 896, 956] {
    for height in [330, 360, 375, 390, 440] {
      tab.resize(width, height)
      expect_playable(tab, width, height)
    }
  }
}

test "a reach is charted and tried by touch, with the river and the tools on the screen together" {
  set_time_limit(180s)
  (width, height) = each((360, 740), (844, 390))
  tab = open_phone(width, height)
  for label in ["Chart a reach", "Alder cygnet", "a1", "g6"] {
    tab.tap(label)
    boxes = tab.bounding_boxes(css("h1, .stage, .toolbox :is(button, input, p)"))
    expect boxes.size == 21 and not tab.overflows_horizontally(css("html, .toolbox button"))
    for i, box in boxes {
      expect is_on_screen(box, width, height) and not boxes[..i].any(other => other.overlaps(box))
    }
  }

  // The square's button lies over the place where its bird is drawn.
  (square, bird) = (tab.bounding_box("g6"), tab.bounding_box(css("[aria-label='Cygnet A4 at g6']")))
  expect (square.x - bird.x).abs() < square.width / 3.0
    and (square.y - bird.y).abs() < square.height / 3.0

  tab.type("Name", "Eel Pie")
  tab.tap("Try it")
  wait(1s)
  for stroke in the_seven(holds: 2) {
    expect_playable(tab, width, height)
    for _ in 0..2 { tab.tap(button_for(stroke)) }
  }

  expect verdict(tab) == "4 birds in 9 strokes, which sets the mark."
  expect listed(tab) == [eel_pie_line("9 | 9")]
}

test "a reach is flipped and rowed by touch, and its four buttons are on the screen" {
  set_time_limit(180s)
  (width, height) = each((360, 740), (844, 390))
  tab = open_phone(width, height)
  name = "W".repeat(24)
  tab.store(:local, "own-reaches", shelf_text([eel_pie(name: name)]))
  tab.tap("Your reaches")
  boxes = tab.bounding_boxes(css("td button"))
  expect boxes.size == 4 and not tab.overflows_horizontally(css("dialog, dialog div, td button"))
  for i, box in boxes {
    expect is_on_screen(box, width, height) and not boxes[..i].any(other => other.overlaps(box))
  }

  tab.tap("Flip {name}")
  wait(1s)
  expect shows(tab, "{"W".repeat(16)} flipped")
  for stroke in the_seven_flipped(holds: 2) {
    for _ in 0..2 { tab.tap(button_for(stroke)) }
  }

  expect verdict(tab) == "4 birds in 9 strokes, level with the mark."
}

test "a flip's refusal is on the screen, however long the list" {
  set_time_limit(120s)
  (width, height) = each((360, 740), (844, 390))
  tab = open_phone(width, height)
  tab.store(:local, "own-reaches", shelf_text(List.filled_by(30, backwater)))
  tap_each(tab, ["Your reaches", "Flip Backwater 15"])
  expect is_on_screen(tab.bounding_box(css(".report p")), width, height)
}

// The card holds all of its words, and shares no pixel with anything but the river.
fn expect_card_is_clear(tab: BrowserTab) {
  card = tab.bounding_box(css(".result"))
  others = tab.bounding_boxes(css("header, nav, .heading, .controls p, .controls button, aside"))
  expect others.size == 9 and not others.any(it => it.overlaps(card))
  expect not tab.overflows_horizontally(css("html, .result"))
}

fn expect_card_is_clear_upright(tab: BrowserTab) {
  for (width, height) in [(320, 568), (344, 882), (360, 740), (390, 844), (430, 932)] {
    tab.resize(width, height)
    expect_card_is_clear(tab)
  }
}

test "on a narrow phone, Undo and the way on can both be tapped after a finish" {
  set_time_limit(120s)
  tab = open_phone(320, 568)
  row(tab, route("1:e4 1:f4 1:g4 hold"))
  expect verdict(tab) == "3 birds in 4 strokes, level with par."
  expect_card_is_clear(tab)
  tab.tap("Undo")
  expect figures(tab)[0] == "3"
  for _ in 0..2 { tab.tap("Hold water") }
  wait(2s)
  tab.finger_down("On to Shepperton", 22, 22)
  tab.finger_up()
  expect shows(tab, "Shepperton")
}

test "on any upright phone, the result of each of the twelve is clear of all else" {
  set_time_limit(180s)
  tab = open_phone()
  index = each(0..reaches.size)
  tab.click("Reach {index + 1}, {reaches[index].name}")
  row(tab, reaches[index].best_route())
  expect verdict(tab).ends_with("level with par.")
  expect_card_is_clear_upright(tab)
}

test "on any upright phone, each result of a trial is clear of all else, however wide its name" {
  set_time_limit(180s)
  name = each("Eel Pie", "W".repeat(24), "WWWWWWWWWWWW W WWWWWWWWW")
  (listed_before, holds, words) =
    each((0, 0, "sets the mark"), (30, 0, "list is full"), (0, 54, "60 or fewer"))
  tab = open_phone()
  tab.store(:local, "own-reaches", shelf_text(List.filled_by(listed_before, backwater)))
  tab.click("Chart a reach")
  put(tab, "Alder cygnet", "g6")
  try_as(tab, name)
  press_each(tab, "w ".repeat(holds))
  row(tab, the_seven())
  expect verdict(tab).contains(words)
  expect_card_is_clear_upright(tab)
}

test "on any upright phone, a result on the lower bank is clear of all else" {
  set_time_limit(120s)
  tab = open_phone()
  name = each("Eel Pie", "W".repeat(24))
  tab.store(:local, "own-reaches", shelf_text([eel_pie(name: name)]))
  click_each(tab, ["Your reaches", "Flip {name}"])
  row(tab, the_seven_flipped())
  expect verdict(tab).contains("under the mark") and tab.count(css(".result.low")) == 1
  expect_card_is_clear_upright(tab)
}
