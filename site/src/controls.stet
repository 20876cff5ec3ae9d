// The line of news and the buttons under the picture.
import icons { Icon }
import ./keys
import ./play

pub view Controls() {
  <div class="controls">
    <p role="status"><News/></p>
    <div class="row">
      <button
        id={play.button_id(:hold)}
        class="primary"
        disabled={play.game.is_finished()}
        on.click={play.take_stroke(:hold)}
        on.pointerenter={play.aim_at(:hold)}
        on.pointerleave={play.look_away(:hold)}
        on.focus={play.aim_at(:hold)}
        on.blur={play.look_away(:hold)}
        on.keydown.enter.prevent={keys.confirm(event, :hold)}
        on.keyup.space.prevent={keys.confirm(event, :hold)}
      >
        <Icon name={icons.anchor}/>"Hold water"
      </button>
      <button disabled={not play.can_undo} on.click={play.take_back()}>
        <Icon name={icons.undo_2}/>"Undo"
      </button>
      <button disabled={play.game.strokes.is_empty()} on.click={play.restart()}>
        <Icon name={icons.rotate_ccw}/>"Restart"
      </button>
      <button disabled={play.game.is_finished()} on.click={play.ask_for_hint()}>
        <Icon name={icons.lightbulb}/>"Hint"
      </button>
    </div>
  </div>
}

view News() {
  if play.hint is some(hint) {
    "{hint.words()}"
    if hint is :go_back(keep) {
      " "
      <button class="link" on.click={play.rewind_to(keep)}>
        "Take back {(play.game.strokes.size - keep).with_noun("stroke", "strokes")}"
      </button>
    }
  } else if play.scene.news.is_empty() {
    <span class="muted for-mouse">"Drag a boat, or pick one and click an arrow."</span>
    <span class="muted for-touch">
      "Drag a boat, or tap an arrow once to look ahead and again to row."
    </span>
  } else {
    "{play.scene.news}"
  }
}
