// How the reach is going, and how it went.
import ./chart { rows }
import ./charted { longest_route }
import ./commentary { against_mark, against_par, members }
import ./game { Standing }
import ./ledger_state
import ./play
import ./reaches { reaches }
import ./shelf { Arrival, most_listed }
import ./venue { Venue }

pub view Heading() {
  <hgroup>
    <p class="eyebrow">
      if play.reach_index is some(index) {
        "Reach {index + 1} of {reaches.size}"
      } else if play.is_trial {
        "On trial"
      } else {
        "One of your reaches"
      }
    </p>
    <h2>{play.venue.title()}</h2>
    <p class="advice">
      match play.venue {
        :thames(reach) => "{reach.advice}"
        :listed(_) => "The mark is the shortest finish seen so far. There may be a shorter one."
        :trial(
          _
        ) => "Count every family within {longest_route} strokes, and this joins your reaches."
      }
    </p>
  </hgroup>
}

pub view DraftHeading() {
  <hgroup>
    <p class="eyebrow">"Charting"</p>
    <h2>"Your draft"</h2>
  </hgroup>
}

table label(standing: Standing) -> Str {
  :loose   => "Loose"
  :penned  => "Penned"
  :counted => "Counted"
}

pub view Tally() {
  <dl class="figures">
    <div><dt>"Strokes"</dt><dd>"{play.game.strokes.size}"</dd></div>
    if play.venue is :thames(reach) {
      <div><dt>"Par"</dt><dd>"{reach.par()}"</dd></div>
    } else {
      <div><dt>"Mark"</dt><dd>{play.listing.map(it => "{it.reach.mark()}") else "–"}</dd></div>
    }
    <div>
      <dt>"Birds counted"</dt><dd>"{play.game.counted.size} of {play.game.river.birds.size}"</dd>
    </div>
  </dl>
  <ul class="families" aria-label="Families">
    for family in play.game.families() {
      standing = play.game.standing(family)
      <li class="family-{family.name}">
        <b aria-hidden="true">{family.letter}</b>
        <span>"{family.title} " <small>{members(play.game.river, family)}</small></span>
        <em class="is-{standing.name}">{label(standing)}</em>
      </li>
    }
  </ul>
}

pub view Result(on.read_ledger, on.read_shelf) {
  live strokes = play.game.strokes.size

  // The card keeps to the other bank from the last pens, so that they can be seen.
  live pens = play.scene.pens()
  live is_low = 2 * @pens.count(square => square.y < rows / 2) > @pens.size

  <section class="result" class.low={@is_low} aria-label="Result">
    <p class="eyebrow">"{play.venue.title()} is counted"</p>
    <h2>"All up!"</h2>
    <p class="verdict">
      "{play.game.counted.size.with_noun("bird", "birds")} in {@strokes} strokes, {judged(@strokes, play.venue, play.arrival)}."
    </p>
    <div class="row">
      <button on.click={play.restart()}>"Row it again"</button>
      if play.reach_index is some(index) {
        if ledger_state.ledger.next_after(index) is some(next) {
          <button class="primary" autofocus on.click={play.visit(:thames(reaches[next]))}>
            "On to {reaches[next].name}"
          </button>
        } else {
          <button class="primary" autofocus on.click={on.read_ledger()}>
            "Read the final ledger"
          </button>
        }
      } else if play.is_trial {
        <button class="primary" autofocus on.click={play.chart()}>"Back to the draft"</button>
      } else {
        <button class="primary" autofocus on.click={on.read_shelf()}>"See your reaches"</button>
      }
    </div>
  </section>
}

fn judged(strokes: Int, venue: Venue, arrival: Arrival?) -> Text {
  match (venue, arrival) {
    (:thames(reach), _) => against_par(strokes, reach.par())
    (_, some(:first)) => "which sets the mark"
    (_, some(:again(mark))) => against_mark(strokes, mark)
    (_, some(:no_room)) => "but your list is full at {most_listed} reaches, so this stays a draft"
    (:trial(_), none) => "but it takes {longest_route} or fewer to be listed, so this stays a draft"
    (:listed(_), none) => "but this reach has been removed"
  }
}
