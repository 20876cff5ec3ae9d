// How the reach is going, and how it went.
import ./chart { rows }
import ./commentary { against_par, members }
import ./game { Standing }
import ./play
import ./reaches { reaches }

pub view Heading() {
  <hgroup>
    <p class="eyebrow">"Reach {play.reach_index + 1} of {reaches.size}"</p>
    <h2>{play.reach.name}</h2>
    <p class="advice">{play.reach.advice}</p>
  </hgroup>
}

pub view DraftHeading() {
  <hgroup>
    <p class="eyebrow">"Charting"</p>
    <h2>"Your draft"</h2>
  </hgroup>
}

table label(standing: Standing) -> Str {
  :loose   => "Loose"
  :penned  => "Penned"
  :counted => "Counted"
}

pub view Tally() {
  <dl class="figures">
    <div><dt>"Strokes"</dt><dd>"{play.game.strokes.size}"</dd></div>
    <div><dt>"Par"</dt><dd>"{play.reach.par()}"</dd></div>
    <div>
      <dt>"Birds counted"</dt><dd>"{play.game.counted.size} of {play.game.river.birds.size}"</dd>
    </div>
  </dl>
  <ul class="families" aria-label="Families">
    for family in play.game.families() {
      standing = play.game.standing(family)
      <li class="family-{family.name}">
        <b aria-hidden="true">{family.letter}</b>
        <span>"{family.title} " <small>{members(play.game.river, family)}</small></span>
        <em class="is-{standing.name}">{label(standing)}</em>
      </li>
    }
  </ul>
}

pub view Result(on.read_ledger) {
  live strokes = play.game.strokes.size

  // The card keeps to the other bank from the last pens, so that they can be seen.
  live pens = play.scene.pens()
  live is_low = 2 * @pens.count(square => square.y < rows / 2) > @pens.size

  <section class="result" class.low={@is_low} aria-label="Result">
    <p class="eyebrow">"{play.reach.name} is counted"</p>
    <h2>"All up!"</h2>
    <p class="verdict">
      "{play.game.counted.size} birds in {@strokes} strokes, {against_par(@strokes, play.reach.par())}."
    </p>
    <div class="row">
      <button on.click={play.restart()}>"Row it again"</button>
      if play.ledger.next_after(play.reach_index) is some(next) {
        <button class="primary" autofocus on.click={play.visit(next)}>
          "On to {reaches[next].name}"
        </button>
      } else {
        <button class="primary" autofocus on.click={on.read_ledger()}>
          "Read the final ledger"
        </button>
      }
    </div>
  </section>
}
