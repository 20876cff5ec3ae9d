// The question that's asked before something is dropped for good. Its yes may appear right under
// the finger that raised it, so a second press there doesn't count.
import browser
import widgets/dialog

const double_press_ms = 1000.0

// A finger never comes down on quite the same pixel twice.
const spot_radius = 20.0

var raised_by: PointerEvent? = none

// `click` is the one that raises it.
pub fn ask(click: PointerEvent, title: Str, detail: Str, accept: Str) -> Bool {
  @raised_by = click
  await dialog.confirm(title, detail: detail, accept: accept, is_destructive: true)
}

fn repeats(second: PointerEvent, first: PointerEvent) -> Bool {
  second.time_stamp - first.time_stamp <= double_press_ms
    and (second.client_x - first.client_x).hypot(second.client_y - first.client_y) < spot_radius
}

pub view Question() {
  // This goes by where and when a press lands, since its click comes later, and the browser moves a
  // near miss onto the button.
  var is_repeat = false

  fn stop_repeated_yes(click: browser.PointerEvent) {
    if not @is_repeat { return }
    is_by_key = click.detail == 0
    is_yes = click.target?.as<browser.Element>()?.closest(".danger") is not none
    if is_yes and not is_by_key { click.stop_propagation() }
  }

  fn guard(element: HTMLElement) {
    element.on_click(click => stop_repeated_yes(click), capture: true)
  }

  <div
    style.display="contents"
    on.mount={guard(element)}
    on.pointerdown={@is_repeat = @raised_by is some(first) and repeats(event, first)}
  >
    <dialog.ConfirmDialog/>
  </div>
}
