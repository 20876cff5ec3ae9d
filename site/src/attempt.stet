// A game together with the reach that it's played on, so that the two can't be mixed up.
import ./charted { Charted }
import ./game { Stroke, leads_to }
import ./reaches { Reach }
import ./scene { Scene }
import ./venue { Venue }

pub type Attempt { pub readonly venue: Venue, pub readonly scene: Scene }
  // The game was played from this reach's start, and its strokes are all that were taken.
  claim if @venue.start() returns start {
    start.strokes.is_empty() and leads_to(start, @scene.game)
  }

pub fn Attempt.new(venue: Venue) -> Attempt {
  claim result.venue == venue and result.scene.game.strokes.is_empty()

  Attempt { venue, scene: Scene(venue.start()) }
}

pub fn Attempt.play(edit self, stroke: Stroke) {
  claim @venue == old @venue and @scene.game.strokes == old @scene.game.strokes + [stroke]

  @scene = @scene.after(stroke)
}

// The attempt as it was after its first `keep` strokes.
pub fn Attempt.rewound_to(self, keep: Int) -> Attempt {
  require 0 <= keep <= @scene.game.strokes.size
  claim result.venue == @venue and result.scene.game.strokes == @scene.game.strokes[..keep]

  var earlier = Attempt(@venue)
  for stroke in @scene.game.strokes[..keep] { earlier.play(stroke) }
  earlier
}

// A trial's game, as an attempt at the listed reach that has the same start.
pub fn Attempt.listed_as(self, reach: Charted) -> Attempt {
  proved require @venue is :trial(draft) and draft.plan == reach.plan
  claim result.venue == :listed(reach) and result.scene == @scene

  Attempt { venue: :listed(reach), scene: @scene }
}

// The ledger credits a reach with its adults and its cygnets, and those are the birds that were
// counted there.
pub proof fn counts_the_reachs_birds(attempt: Attempt, reach: Reach) {
  require attempt.venue == :thames(reach), attempt.scene.game.is_finished()
  claim if reach.adults() returns adults and reach.cygnets() returns cygnets {
    adults + cygnets == attempt.scene.game.counted.size
      and adults == attempt.scene.game.river.birds.count(bird => bird.is_adult)
  }

  game = attempt.scene.game
  pigeonhole_in_range(game.counted, bird => bird, 0, game.river.birds.size)
  pigeonhole(range_list(0, game.river.birds.size), bird => bird, game.counted)
}
