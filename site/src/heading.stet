// The heading of the reach or the draft that's on show.
import ./charted { longest_route }
import ./play
import ./reaches { reaches }

pub view Heading() {
  live eyebrow: Text = if play.reach_index is some(index) {
    "Reach {index + 1} of {reaches.size}"
  } else if play.is_trial {
    "On trial"
  } else {
    "One of your reaches"
  }

  <hgroup>
    <Title eyebrow={@eyebrow} title={play.venue.title()}/>
    <p class="advice">
      match play.venue {
        :thames(reach) => "{reach.advice}"
        :listed(_) => "The mark is the shortest finish seen so far. There may be a shorter one."
        :trial(
          _
        ) => "Count every family within {longest_route} strokes, and this joins your reaches."
      }
    </p>
  </hgroup>
}

pub view DraftHeading() {
  <hgroup><Title eyebrow="Charting" title="Your draft"/></hgroup>
}

// The eyebrow is the small line above the title.
pub view Title(eyebrow: Str, title: Str) {
  <p class="eyebrow">{eyebrow}</p>
  <h2>{title}</h2>
}
