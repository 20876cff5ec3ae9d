// The button for a stroke, which is an arrow or Hold water, and how it's aimed and taken.
import ./aiming
import ./game { Stroke }
import ./keys
import ./rowing

// A finger can't hover, so its first tap only aims. That's settled before the click, since the
// focus comes first and aims too.
type Press = aims | takes

pub view StrokeButton(stroke: Stroke, children: view(), ...button) {
  var press: Press? = none

  fn only_aims(event: PointerEvent) -> Bool { event.touch and aiming.aim != stroke }

  fn click(event: PointerEvent) {
    match @press.take() {
      some(:aims) => aiming.aim_at(stroke)
      // A short pull ends in a tap, on the arrow that has just appeared under the finger.
      none if event.touch => {}
      else => rowing.take_stroke(stroke)
    }
  }

  <button
    id={aiming.button_id(stroke)}
    on.pointerdown={@press = if only_aims(event) { :aims } else { :takes }}
    // A key may have ended the forecast while the finger was down.
    on.pointerup={if only_aims(event) { @press = :aims }}
    on.pointerenter={if not event.touch { aiming.aim_at(stroke) }}
    on.pointerleave={if not event.touch { aiming.look_away(stroke) }}
    on.focus={aiming.aim_at(stroke)}
    on.blur={aiming.look_away(stroke)}
    on.click={click(event)}
    on.keydown.enter.prevent={keys.confirm(event, stroke)}
    on.keyup.space.prevent={keys.confirm(event, stroke)}
    ...
  >
    children()
  </button>
}
