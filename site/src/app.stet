import icons { Icon }
import ./board { Board }
import ./choices { Choices, TieOrder }
import ./helm { Helm }
import ./book { Book }
import ./journey { Journey }
import ./keys
import ./play
import ./tally { Heading, Result, Tally }

var shows_ledger = false

view Page() {
  <main on.keydown={keys.press(event)}>
    <header>
      <h1>"Counting the River Swans"</h1>
      <button class="ghost" on.click={@shows_ledger = true}>
        <Icon name={icons.book_open}/>"Ledger"
      </button>
    </header>
    <Journey/>
    <div class="heading"><Heading/></div>
    <div class="table">
      <Stage key={play.reach_index}/>
      <Controls/>
    </div>
    <aside><Tally/><TieOrder/><Choices/></aside>
    if @shows_ledger { <Book on.close={@shows_ledger = false}/> }
  </main>
}

view Stage() {
  <div class="stage" tabindex="-1">
    <Board scene={play.scene} outcome={play.outcome} chosen_boat={play.chosen_boat}/>
    if play.game.is_finished() { <Result on.read_ledger={@shows_ledger = true}/> } else { <Helm/> }
  </div>
}

view Controls() {
  <div class="controls">
    <p role="status">
      if play.scene.news.is_empty() {
        <span class="muted for-mouse">"Drag a boat, or pick one and click an arrow."</span>
        <span class="muted for-touch">
          "Drag a boat, or tap an arrow once to look ahead and again to row."
        </span>
      } else {
        "{play.scene.news}"
      }
    </p>
    <div class="row">
      <button
        class="primary"
        disabled={play.game.is_finished()}
        on.click={play.take_stroke(:hold)}
        on.pointerenter={play.aim_at(:hold)}
        on.pointerleave={play.look_away(:hold)}
      >
        <Icon name={icons.anchor}/>"Hold water"
      </button>
      <button disabled={not play.can_undo} on.click={play.take_back()}>
        <Icon name={icons.undo_2}/>"Undo"
      </button>
      <button disabled={play.game.strokes.is_empty()} on.click={play.restart()}>
        <Icon name={icons.rotate_ccw}/>"Restart"
      </button>
    </div>
  </div>
}
