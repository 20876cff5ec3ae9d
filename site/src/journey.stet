// The map of the voyage, with a button for each reach.
import ./commentary { against_par }
import ./draft_state
import ./ledger_state
import ./play
import ./reaches { reaches }

pub view Journey() {
  <nav aria-label="Reaches">
    <svg viewBox="0 0 {reaches.size * 100} 30" preserveAspectRatio="none" aria-hidden="true">
      <path d="M-50 15q50 14 100 0{"t100 0".repeat(reaches.size)}"/>
    </svg>
    for i, reach in reaches key i {
      best = ledger_state.ledger.strokes_at(reach.name)
      is_on_show = i == play.reach_index and draft_state.shown is none
      <button
        class="plain"
        class.done={best is not none}
        class.at-par={best is some(strokes) and strokes <= reach.par()}
        aria-label="Reach {i + 1}, {reach.name}"
        aria-description={best.map(strokes => "Counted, {against_par(strokes, reach.par())}")}
        aria-current={if is_on_show { "step" }}
        on.click={if not is_on_show { play.visit(:thames(reach)) }}
      >
        <b>"{i + 1}"</b>
        <span>{reach.name}</span>
      </button>
    }
  </nav>
}
