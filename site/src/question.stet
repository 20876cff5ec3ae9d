// The question that's asked before Discard or Remove drops something for good. It's withdrawn if
// that thing moves on meanwhile, as it may in another tab. And its yes may appear right under the
// finger that raised it, so a second press there doesn't count.
import browser
import widgets/dialog
import ./charted { Charted }
import ./draft { Draft }
import ./draft_state
import ./shelf_state
import ./turns { in_turn }

const double_press_ms = 1000.0

// A finger never comes down on quite the same pixel twice.
const spot_radius = 20.0

// What a yes would drop, as it was when the question was asked.
type Subject = draft(Draft?, edition: u32) | reach(Charted)

var subject: Subject? = none
var raised_by: PointerEvent? = none

pub action ask_to_discard(click: PointerEvent) {
  skip if running

  (draft, edition) = (copy draft_state.shown, copy draft_state.edition)
  is_yes = await ask(
    click,
    :draft(draft, edition),
    "Discard your draft?",
    "Undo won't bring it back.",
    "Discard it",
  )
  if is_yes { draft_state.discard_edition(draft, edition) }
}

pub action ask_to_remove(click: PointerEvent, reach: Charted) {
  skip if running

  is_yes = await ask(
    click,
    :reach(reach),
    "Remove {reach.name}?",
    "Your best and any unfinished attempt there will be forgotten too.",
    "Remove it",
  )
  if is_yes { await in_turn(turn => shelf_state.remove(turn, reach)) }
}

// `click` is the one that raises it.
fn ask(click: PointerEvent, about: Subject, title: Str, detail: Str, accept: Str) -> Bool {
  (@raised_by, @subject) = (click, about)
  is_yes = await dialog.confirm(title, detail: detail, accept: accept, is_destructive: true)
  @subject = none
  is_yes
}

live has_moved_on = match @subject {
  some(:draft(draft, edition)) => draft_state.shown != draft or draft_state.edition != edition
  some(:reach(reach)) => not shelf_state.shelf.lists(reach)
  none => false
}

// The dialog goes with the action that's waiting for its answer.
task withdraw {
  run while @has_moved_on

  if @subject is some(:reach(_)) { ask_to_remove.stop() } else { ask_to_discard.stop() }
  @subject = none
}

fn repeats(second: PointerEvent, first: PointerEvent) -> Bool {
  second.time_stamp - first.time_stamp <= double_press_ms
    and (second.client_x - first.client_x).hypot(second.client_y - first.client_y) < spot_radius
}

pub view Question() {
  // This goes by where and when a press lands, since its click comes later, and the browser moves a
  // near miss onto the button.
  var is_repeat = false

  fn stop_repeated_yes(click: browser.PointerEvent) {
    if not @is_repeat { return }
    is_by_key = click.detail == 0

    // Stet's dialog draws the buttons, and gives this class to a destructive question's yes.
    is_yes = click.target?.as<browser.Element>()?.closest(".danger") is not none
    if is_yes and not is_by_key { click.stop_propagation() }
  }

  fn guard(element: HTMLElement) {
    element.on_click(click => stop_repeated_yes(click), capture: true)
  }

  <div
    style.display="contents"
    on.mount={guard(element)}
    on.pointerdown={@is_repeat = @raised_by is some(first) and repeats(event, first)}
  >
    <dialog.ConfirmDialog/>
  </div>
}
