// The line of news and the buttons under the picture.
import icons { Icon }
import ./aiming
import ./notice
import ./play
import ./stroke_button { StrokeButton }

pub view Controls(is_by_touch: Bool) {
  live awaits_tap = is_by_touch and aiming.aim == :hold

  <div class="controls">
    <p role="status"><News/></p>
    <div class="row outlined-buttons">
      <StrokeButton
        stroke={:hold}
        class="primary"
        class.aimed={@awaits_tap}
        aria-description={if @awaits_tap { "Tap again" }}
        disabled={play.game.is_finished()}
      >
        <Icon name={icons.anchor}/>"Hold water"
        if @awaits_tap { <small aria-hidden="true">"Tap again"</small> }
      </StrokeButton>
      <button disabled={not play.can_undo} on.click={play.take_back()}>
        <Icon name={icons.undo_2}/>"Undo"
      </button>
      <button disabled={play.game.strokes.is_empty()} on.click={play.restart()}>
        <Icon name={icons.rotate_ccw}/>"Restart"
      </button>
      if play.is_trial {
        <button aria-label="Return to charting" on.click={play.chart()}>
          <Icon name={icons.arrow_left}/>"Charting"
        </button>
      } else {
        <button disabled={play.game.is_finished()} on.click={aiming.ask_for_hint()}>
          <Icon name={icons.lightbulb}/>"Hint"
        </button>
      }
    </div>
  </div>
}

view News() {
  if not notice.words.is_empty() {
    <span class="danger">{notice.words}</span>
  } else if aiming.hint is some(hint) {
    "{hint.words()}"
    if hint is :go_back(keep) {
      " "
      <button class="link" on.click={play.rewind_to(keep)}>
        "Take back {(play.game.strokes.size - keep).with_noun("stroke", "strokes")}"
      </button>
    }
  } else if play.scene.news.is_empty() {
    <span class="muted for-mouse">"Drag a boat, or pick one and click an arrow."</span>
    <span class="muted for-touch">
      "Drag a boat, or tap an arrow or Hold water once to look ahead and again to take the stroke."
    </span>
  } else {
    "{play.scene.news}"
  }
}
