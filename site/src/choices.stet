// The order that settles ties, and each startled adult's reason for going where it does.
import ./aiming
import ./glide { tie_order }
import ./play
import ./reactions { Reaction }
import ./river { Bird }

pub view TieOrder() {
  <section class="order">
    <svg viewBox="-51 -51 102 102" role="img" aria-label="The order for ties">
      for rank, offset in tie_order key rank {
        <Cell offset={offset} label="{rank + 1}" class.home={rank == 0}/>
      }
    </svg>
    <div>
      <h3>"Where a swan goes"</h3>
      <p>
        "It takes the reachable square that's farthest from the nearest boat. Ties go in this order: stay, one step, then two, clockwise from the right."
      </p>
    </div>
  </section>
}

pub view Choices() {
  live shown = aiming.outcome else play.scene

  <section class="choices">
    <h3>
      if aiming.outcome is none {
        "Startled by the last stroke"
      } else {
        "This stroke would startle"
      }
    </h3>
    <div>
      for reaction in @shown.reactions {
        if reaction.cause is :startled(clearances) {
          <Choice
            bird={@shown.game.river.birds[reaction.bird]}
            reaction={reaction}
            clearances={clearances}
          />
        }
      }
    </div>
    if @shown.reactions.any(reaction => reaction.cause is :startled(_)) {
      <p>"Numbers are steps to the nearest boat. Gold lost a tie."</p>
    } else if aiming.outcome is none and play.game.strokes.is_empty() {
      <p>"Nobody yet. Point at an arrow to look ahead."</p>
    } else {
      <p>"Nobody."</p>
    }
  </section>
}

view Choice(bird: Bird, reaction: Reaction, clearances: [Int?]) {
  live farthest = clearances.filter_map(steps => steps).max()
  live verb = if reaction.to == reaction.from { "stays at" } else { "to" }

  <figure class="family-{bird.family.name}">
    <svg viewBox="-51 -51 102 102" aria-hidden="true">
      for rank, offset in tie_order key rank {
        is_picked = reaction.from.shifted(offset.0, offset.1) == reaction.to
        <Cell
          offset={offset}
          label={clearances[rank].map(steps => "{steps}") else ""}
          class.blocked={clearances[rank] is none}
          class.picked={is_picked}
          class.tied={clearances[rank] == @farthest and not is_picked}
        />
      }
      <circle r="8.5"/>
    </svg>
    <figcaption>"{bird.tag()} {@verb} {reaction.to.name()}"</figcaption>
  </figure>
}

view Cell(offset: (Int, Int), label: Str, ...g) {
  <g transform="translate({offset.0 * 20} {offset.1 * 20})" ...>
    <rect x="-9.3" y="-9.3" width="18.6" height="18.6" rx="3.5"/>
    <text y="4">{label}</text>
  </g>
}
