// A yes drops only what it was asked about, and is never the double tap that raised the question.
import test_tabs { BoundingBox, BrowserTab, css, open_tab, wait }
import ./charted { Charted }
import ./helpers {
  address_of, all_saved, backwater, click_each, described, eel_pie, figures, has_bird, listed,
  open_draft, open_phone, open_with_saved, press_each, put, shelf_text, shows, tab_to,
}

with test_tabs

test "Discard asks first, and a no keeps the draft and its Undo" {
  tab = open_draft()
  put(tab, "Alder cygnet", "g6")
  tab.click("Discard")

  // The charting keys don't reach the draft behind the question.
  tab.press("z")
  if each(true, false) { tab.click("Cancel") } else { tab.press("escape") }
  expect has_bird(tab, "Cygnet A4 at g6")
  tab.click("Undo")
  expect tab.texts(css(".bird")) == ["A1", "A2", "A3"]

  put(tab, "Alder cygnet", "g6")
  click_each(tab, ["Discard", "Discard it", "Chart a reach"])
  expect tab.texts(css(".bird")) == ["A1", "A2", "A3"] and tab.is_disabled("Undo")
}

test "Discard's question goes when another tab drops the draft, so it can't take the next one" {
  (first, second) = (open_draft(), open_draft())
  first.click("Discard")
  expect first.is_visible("Discard your draft?")
  click_each(second, ["Discard", "Discard it", "Chart a reach"])
  expect not first.is_visible("Discard your draft?")
}

test "Discard's question goes when another tab changes the draft, and can be asked again" {
  (first, second) = (open_draft(), open_draft())
  first.click("Discard")
  put(second, "Bank", "j3")
  expect not first.is_visible("Discard your draft?") and described(first, "j3") == "Bank"
  click_each(first, ["Discard", "Discard it", "Chart a reach"])
  expect described(first, "j3") == "Current left"
}

test "a draft is discarded by the keys alone, and a second Enter by mistake keeps it" {
  tab = open_draft()
  tab_to(tab, "Discard")
  press_each(tab, "enter enter")
  expect shows(tab, "Your draft") and tab.is_focused("Discard")
  tab.press("enter")
  tab_to(tab, "Discard it")
  press_each(tab, "enter w")
  expect figures(tab) == ["1", "4", "0 of 3"]
}

test "a link that's pasted over a question is seen, and the answer is no" {
  tab = open_with_saved("own-reaches", shelf_text([backwater(0)]))
  tab.click("Chart a reach")
  tab.type("Name", "Ait")
  click_each(tab, each(["Discard"], ["Your reaches", "Remove Backwater 0"]))
  expect tab.is_visible("Cancel")
  tab.visit(each(address_of(backwater(0)), "/#reach=bad"))
  expect not tab.is_visible("Cancel") and listed(tab).size == 1
  tab.click("Chart a reach")
  expect tab.value("Name") == "Ait"
}

// After a pause, the page doesn't look at where the answer is pressed, which would need Chromium.
fn raise_question(tab: BrowserTab, button: Str) {
  tab.click(button)
  wait(1100ms)
}

// A tab that's frozen, or has gone to another page, hears of many saves at once, or of none.
type Hearing = each_step | at_the_end | nothing

// `other` is in a browser of its own, so that the test decides what `tab` hears of its saves.
fn copy_saves(other: BrowserTab, tab: BrowserTab, is_heard: Bool) {
  for key in Set.of(other.stored_keys(:local) + tab.stored_keys(:local)) {
    saved = other.stored(:local, key)
    if saved != tab.stored(:local, key) { tab.store(:local, key, saved, is_heard: is_heard) }
  }
}

// Some of these leave the draft looking as it did.
table DraftStep | is_change: Bool {
  edit_square   | true
  edit_and_undo | true
  rename        | true
  start_again   | true
  edit_nothing  | false
  refused_edit  | false
  come_back     | false
}

fn take_step(tab: BrowserTab, step: DraftStep, number: Int) {
  match step {
    :edit_square => put(tab, "Bank", "j{2 + number}")
    :edit_and_undo => click_each(tab, ["Bank", "a2", "Undo"])
    :rename => tab.type("Name", "Ait {number}")
    :start_again => {
      raise_question(tab, "Discard")
      click_each(tab, ["Discard it", "Chart a reach"])
    }
    :edit_nothing => put(tab, "Bank", "a1")
    :refused_edit => put(tab, "Bank", "f5")
    :come_back => click_each(tab, ["Reach 1, Sunbury", "Chart a reach"])
  }
}

type DraftSteps = List<DraftStep> where it.size <= 2

fn expect_discard_is_true_to_its_question(steps: [DraftStep], hearing: Hearing) {
  (tab, other) = (open_tab("/"), open_tab("/", browser: "other"))
  tab.click("Chart a reach")
  raise_question(tab, "Discard")
  copy_saves(tab, other, true)
  other.click("Chart a reach")
  for i, step in steps {
    take_step(other, step, i)
    if hearing == :each_step { copy_saves(other, tab, true) }
  }

  copy_saves(other, tab, hearing != :nothing)
  is_changed = steps.any(step => step.is_change)
  if hearing != :nothing { expect tab.is_visible("Discard it") == not is_changed }
  if tab.is_visible("Discard it") { tab.click("Discard it") }
  expect not tab.is_visible("Discard your draft?")
  if is_changed {
    expect tab.stored(:local, "draft") == other.stored(:local, "draft")
  } else {
    expect (tab.stored(:local, "draft") else "null") == "null"
  }
}

test "after one step in another tab, a yes drops the draft just when that didn't change it" {
  set_time_limit(120s)
  expect_discard_is_true_to_its_question([each(DraftStep.all)], each(Hearing.all))
}

test "after several steps in another tab, a yes drops the draft just when none changed it" (
  steps: DraftSteps,
  hearing: Hearing,
) {
  set_time_limit(120s)
  expect_discard_is_true_to_its_question(steps, hearing)
}

test "a yes removes just the reach that it names, if that's still listed" {
  set_time_limit(120s)
  tab = open_with_saved("own-reaches", shelf_text([eel_pie(), backwater(0)]))
  tab.click("Your reaches")
  raise_question(tab, "Remove Eel Pie")
  namesake =
    Charted.checked("Eel Pie", backwater(1).plan, backwater(1).route) else panic("no finish")
  (reaches, is_listed) = each(
    ([eel_pie(), backwater(1)], true),
    ([eel_pie(mark: 7), backwater(0)], true),
    ([backwater(1), backwater(0)], false),
    ([eel_pie(name: "Ait"), backwater(0)], false),
    ([namesake, backwater(0)], false),
  )
  is_heard = each(true, false)
  tab.store(:local, "own-reaches", shelf_text(reaches), is_heard: is_heard)
  if is_heard { expect tab.is_visible("Remove it") == is_listed }
  if tab.is_visible("Remove it") { tab.click("Remove it") }
  expect tab.stored(:local, "own-reaches") == shelf_text(reaches[if is_listed { 1 } else { 0 }..])
}

// A place in the window.
data Spot { x: F64, y: F64 }

// The point just inside `box` that's nearest to the middle of `other`.
fn nearest(box: BoundingBox, other: BoundingBox) -> Spot {
  Spot {
    x: (other.x + other.width / 2.0).clamp(box.x + 4.0, box.x + box.width - 4.0),
    y: (other.y + other.height / 2.0).clamp(box.y + 4.0, box.y + box.height - 4.0),
  }
}

fn Spot.is_in(self, box: BoundingBox) -> Bool {
  box.x < @x < box.x + box.width and box.y < @y < box.y + box.height
}

fn tap_at(tab: BrowserTab, target: Str, spot: Spot) {
  box = tab.bounding_box(target)
  tab.finger_down(target, spot.x - box.x, spot.y - box.y)
  tab.finger_up()
}

// Where the yes will be once `button` is pressed.
fn place_of_yes(tab: BrowserTab, button: Str) -> BoundingBox {
  tab.tap(button)
  wait(1s)
  yes = tab.bounding_box(css(".confirm .danger"))
  tab.press("escape")
  wait(1s)
  yes
}

fn open_five(width: Int, height: Int) -> BrowserTab {
  tab = open_phone(width, height)
  tab.store(:local, "own-reaches", shelf_text(List.filled_by(5, backwater)))
  tab
}

test "a slow double tap on Remove removes nothing, and a tap clear of that spot does" {
  set_time_limit(120s)
  tab = open_five(412, 915)
  tab.tap("Your reaches")
  button = "Remove Backwater 2"
  yes = place_of_yes(tab, button)
  spot = nearest(tab.bounding_box(button), yes)
  tap_at(tab, button, spot)
  wait(each(300ms, 400ms, 900ms))
  tap_at(tab, "Remove it", spot)
  expect tab.is_visible("Remove it")
  tap_at(tab, "Remove it", Spot { x: yes.x + yes.width - 10.0, y: spot.y })
  tab.click("Close")
  expect listed(tab).size == 4
}

fn press_at(tab: BrowserTab, target: Str, spot: Spot, is_by_touch: Bool) {
  if is_by_touch { return tap_at(tab, target, spot) }
  box = tab.bounding_box(target)
  tab.point_at(target, spot.x - box.x, spot.y - box.y)
  tab.pointer_down()
  tab.pointer_up()
}

// Presses `button` twice, as near to the yes as it can. The second press strays toward the yes by
// `stray` pixels. Returns whether it came down on it.
fn press_twice(tab: BrowserTab, button: Str, is_by_touch: Bool, stray: F64) -> Bool {
  yes = place_of_yes(tab, button)
  first = nearest(tab.bounding_box(button), yes)
  second = Spot { ..first, y: first.y + if first.y < yes.y { stray } else { -stray } }
  press_at(tab, button, first, is_by_touch)
  wait(900ms)
  if second.is_in(tab.bounding_box(css(".confirm"))) {
    press_at(tab, css(".confirm"), second, is_by_touch)
  }

  wait(1s)
  if tab.is_visible("Cancel") { tab.press("escape") }
  second.is_in(yes)
}

test "no double press on Remove is a yes, on any line and at any size" {
  set_time_limit(240s)
  (is_by_touch, stray) = each((true, 0.0), (true, 9.0), (false, 0.0))
  tab = open_five(360, 740)
  saved = all_saved(tab)
  tab.tap("Your reaches")
  var hits = 0
  for (width, height) in [(320, 568), (360, 740), (390, 844), (412, 915), (667, 375), (844, 390)] {
    tab.resize(width, height)
    for line in 0..5 {
      if press_twice(tab, "Remove Backwater {line}", is_by_touch, stray) { hits += 1 }
      expect all_saved(tab) == saved
    }
  }

  expect hits > 0
}

test "no double press on Discard is a yes, at any size" {
  set_time_limit(240s)
  (is_by_touch, stray) = each((true, 0.0), (true, 9.0), (false, 0.0))
  tab = open_phone()
  tab.tap("Chart a reach")
  saved = all_saved(tab)
  var hits = 0
  for (width, height) in [
    (320, 568), (360, 740), (412, 915), (412, 1400), (568, 320), (600, 470), (667, 375), (844, 390),
  ] {
    tab.resize(width, height)
    if press_twice(tab, "Discard", is_by_touch, stray) { hits += 1 }
    expect all_saved(tab) == saved
  }

  expect hits > 0
}

test "a tap on the same spot is a yes once a second has passed, and the keys needn't wait" {
  set_time_limit(120s)
  tab = open_five(412, 915)
  tab.tap("Your reaches")
  button = "Remove Backwater 2"
  yes = place_of_yes(tab, button)
  spot = nearest(tab.bounding_box(button), yes)
  tap_at(tab, button, spot)
  if each(true, false) {
    wait(1100ms)
    tap_at(tab, "Remove it", spot)
  } else {
    wait(600ms)
    tab.press_in("Remove it", "enter")
  }

  tab.click("Close")
  expect listed(tab).size == 4
}
