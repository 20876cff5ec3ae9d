// The card that says how a finish went.
import ./chart { rows }
import ./heading { Title }
import ./ledger_state
import ./play
import ./reaches { reaches }
import ./verdict { Verdict }

pub view Result(verdict: Verdict, on.read_ledger, on.read_shelf) {
  live strokes = play.game.strokes.size

  // The card keeps to the other bank from the last pens, so that they can be seen.
  live pens = play.scene.pens()
  live is_low = 2 * @pens.count(square => square.y < rows / 2) > @pens.size

  <section class="result" class.low={@is_low} aria-label="Result">
    <Title eyebrow="{play.venue.title()} is counted" title="All up!"/>
    <p class="verdict">
      "{play.game.counted.size.with_noun("bird", "birds")} in {@strokes} strokes, {verdict.words(@strokes)}."
    </p>
    <div class="row">
      <button on.click={play.restart()}>"Row it again"</button>
      if play.reach_index is some(index) {
        if ledger_state.ledger.next_after(index) is some(next) {
          <button class="primary" autofocus on.click={play.visit(:thames(reaches[next]))}>
            "On to {reaches[next].name}"
          </button>
        } else {
          <button class="primary" autofocus on.click={on.read_ledger()}>
            "Read the final ledger"
          </button>
        }
      } else if play.is_trial {
        <button class="primary" autofocus on.click={play.chart()}>"Back to the draft"</button>
      } else {
        <button class="primary" autofocus on.click={on.read_shelf()}>"See your reaches"</button>
      }
    </div>
  </section>
}
