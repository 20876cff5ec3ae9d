// A yes drops only what it was asked about.
import test_tabs { BrowserTab, open_tab }
import ./charted { Charted }
import ./helpers { backwater, eel_pie, open_with_saved, put, shelf_text }

with test_tabs

// A tab that's frozen, or has gone to another page, hears of many saves at once, or of none.
type Hearing = each_step | at_the_end | nothing

// `other` is in a browser of its own, so that the test decides what `tab` hears of its saves.
fn copy_saves(other: BrowserTab, tab: BrowserTab, is_heard: Bool) {
  for key in Set.of(other.stored_keys(:local) + tab.stored_keys(:local)) {
    saved = other.stored(:local, key)
    if saved != tab.stored(:local, key) { tab.store(:local, key, saved, is_heard: is_heard) }
  }
}

// Some of these leave the draft looking as it did.
table DraftStep | is_change: Bool {
  edit_square   | true
  edit_and_undo | true
  rename        | true
  start_again   | true
  edit_nothing  | false
  refused_edit  | false
  come_back     | false
}

fn take_step(tab: BrowserTab, step: DraftStep, number: Int) {
  match step {
    :edit_square => put(tab, "Bank", "j{2 + number}")
    :edit_and_undo => for label in ["Bank", "a2", "Undo"] { tab.click(label) }
    :rename => tab.type("Name", "Ait {number}")
    :start_again => for label in ["Discard", "Discard it", "Chart a reach"] { tab.click(label) }
    :edit_nothing => put(tab, "Bank", "a1")
    :refused_edit => put(tab, "Bank", "f5")
    :come_back => for label in ["Reach 1, Sunbury", "Chart a reach"] { tab.click(label) }
  }
}

type DraftSteps = List<DraftStep> where it.size <= 2

fn expect_discard_is_true_to_its_question(steps: [DraftStep], hearing: Hearing) {
  (tab, other) = (open_tab("/"), open_tab("/", browser: "other"))
  for label in ["Chart a reach", "Discard"] { tab.click(label) }
  copy_saves(tab, other, true)
  other.click("Chart a reach")
  for i, step in steps {
    take_step(other, step, i)
    if hearing == :each_step { copy_saves(other, tab, true) }
  }

  copy_saves(other, tab, hearing != :nothing)
  is_changed = steps.any(step => step.is_change)
  if hearing != :nothing { expect tab.is_visible("Discard it") == not is_changed }
  if tab.is_visible("Discard it") { tab.click("Discard it") }
  expect not tab.is_visible("Discard your draft?")
  if is_changed {
    expect tab.stored(:local, "draft") == other.stored(:local, "draft")
  } else {
    expect (tab.stored(:local, "draft") else "null") == "null"
  }
}

test "a yes drops the draft just when no step has changed or dropped it since the question" {
  set_time_limit(120s)
  expect_discard_is_true_to_its_question([each(DraftStep.all)], each(Hearing.all))
}

test "the same goes for several steps" (steps: DraftSteps, hearing: Hearing) {
  set_time_limit(120s)
  expect_discard_is_true_to_its_question(steps, hearing)
}

test "a yes removes just the reach that it names, if that's still listed" {
  set_time_limit(120s)
  tab = open_with_saved("own-reaches", shelf_text([eel_pie(), backwater(0)]))
  for label in ["Your reaches", "Remove Eel Pie"] { tab.click(label) }
  namesake =
    Charted.checked("Eel Pie", backwater(1).plan, backwater(1).route) else panic("no finish")
  (reaches, is_listed) = each(
    ([eel_pie(), backwater(1)], true),
    ([eel_pie(mark: 7), backwater(0)], true),
    ([backwater(1), backwater(0)], false),
    ([eel_pie(name: "Ait"), backwater(0)], false),
    ([namesake, backwater(0)], false),
  )
  is_heard = each(true, false)
  tab.store(:local, "own-reaches", shelf_text(reaches), is_heard: is_heard)
  if is_heard { expect tab.is_visible("Remove it") == is_listed }
  if tab.is_visible("Remove it") { tab.click("Remove it") }
  expect tab.stored(:local, "own-reaches") == shelf_text(reaches[if is_listed { 1 } else { 0 }..])
}
