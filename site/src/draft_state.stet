// The state of charting, and all that the player can do to the draft.
import storage
import extra/undo
import ./chart { Direction, all_squares }
import ./draft { Draft }
import ./notice
import ./plan { Tool }
import ./river { River }
import ./square { Square }

const no_draft: Draft? = none

live saved_draft = storage.slot("draft", no_draft, on.outside_change: follow_other_tab())

// How often the draft has been changed or dropped. A tab that was frozen meanwhile can't tell that
// from the draft, which may look the same again.
live saved_edition = storage.slot("draft-edition", u32(0))

// Each tab has its own, so that a reload comes back to charting only where it was going on.
live saved_is_open = storage.slot("charting", false, area: :session)

var history = undo.History<Draft>.new()
pub var tool = Tool.paint(:bank)

// The square that the keys are on.
pub var cursor = Square { x: 0, y: 0 }

// The draft, while it's on show.
pub live shown: Draft? = if @saved_is_open.value { @saved_draft.value } else { none }
pub live edition = @saved_edition.value
pub live can_undo = @history.can_undo()

// Undo would erase the other tab's work.
fn follow_other_tab() { @history.clear() }

// Another tab may have dropped the draft, even before this page was loaded.
task close_without_draft {
  run while @saved_is_open.value and @saved_draft.value is none

  close()
}

// `start` is only used if there's no draft.
pub fn open(start: River) {
  notice.clear()
  @saved_draft.change(it => if it is none { it = Draft(start) })
  @saved_is_open.set(true)
  Window.focus(button_id(@cursor))
}

pub fn close() {
  if @saved_is_open.value { @saved_is_open.set(false) }
}

pub fn pick(tool: Tool) { @tool = tool }

pub fn button_id(square: Square) -> HtmlName { "square-{square.name()}" }

pub fn move_cursor(direction: Direction) {
  next = direction.from(@cursor)
  if all_squares.has(next) { @cursor = next }
  Window.focus(button_id(@cursor))
}

pub fn use_tool(square: Square) {
  @cursor = square
  before = newest() else return
  var draft = before
  if draft.apply(@tool, square) is some(fault) { return notice.say(fault.words()) }
  if draft != before { @history.record(before) }
  save(draft)
}

pub fn rename(name: Str) {
  var draft = newest() else return
  draft.name = name
  save(draft)
}

// Typing a name isn't an edit, so the name stays.
pub fn take_back() {
  var draft = newest() else return
  name = copy draft.name
  @history.undo(edit draft)
  draft.name = name
  save(draft)
}

fn discard() {
  @history.clear()
  save(none)
  close()
}

// Another tab may have changed the draft since Discard asked about this edition of it.
pub fn discard_edition(asked_about: Draft?, number: u32) {
  if newest() == asked_about and @edition == number { discard() }
}

// Another tab may have charted on since the trial began, and that work stays.
pub fn discard_if_still(tried: Draft) {
  if newest() == tried { discard() }
}

// This tab may not have heard of another's change yet.
fn newest() -> Draft? {
  @saved_edition.read_again()
  @saved_draft.read_again()
  @saved_draft.value
}

fn save(draft: Draft?) {
  notice.clear()
  if draft != @saved_draft.value { @saved_edition.change(it => it = it +% 1) }
  @saved_draft.set(draft)
}
