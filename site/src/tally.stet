// How the reach is going: the strokes, the birds counted and each family's standing.
import ./commentary { members }
import ./game { Standing }
import ./play

table label(standing: Standing) -> Str {
  :loose   => "Loose"
  :penned  => "Penned"
  :counted => "Counted"
}

pub view Tally() {
  <dl class="figures">
    <div><dt class="eyebrow">"Strokes"</dt><dd>"{play.game.strokes.size}"</dd></div>
    if play.venue is :thames(reach) {
      <div><dt class="eyebrow">"Par"</dt><dd>"{reach.par()}"</dd></div>
    } else {
      <div>
        <dt class="eyebrow">"Mark"</dt>
        <dd>{play.listing.map(it => "{it.reach.mark()}") else "–"}</dd>
      </div>
    }
    <div>
      <dt class="eyebrow">"Birds counted"</dt>
      <dd>"{play.game.counted.size} of {play.game.river.birds.size}"</dd>
    </div>
  </dl>
  <ul class="families" aria-label="Families">
    for family in play.game.families() {
      standing = play.game.standing(family)
      <li class="family-{family.name}">
        <b aria-hidden="true">{family.letter}</b>
        <span>"{family.title} " <small>{members(play.game.river, family)}</small></span>
        <em class="is-{standing.name}">{label(standing)}</em>
      </li>
    }
  </ul>
}
