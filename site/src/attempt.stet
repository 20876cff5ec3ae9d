// A game together with the reach that it's played on, so that the two can't be mixed up.
import ./game { Stroke, leads_to }
import ./reaches { Reach }
import ./scene { Scene }
import ./shelf { Arrival }
import ./venue { Venue }

pub type Attempt {
  pub readonly venue: Venue,
  pub readonly scene: Scene,
  // What "Your reaches" made of this finish. It's kept here so that it comes back with Undo.
  pub arrival: Arrival? = none,
}
  // The game was played from this reach's start, and its strokes are all that were taken.
  claim if @venue.start() returns start {
    start.strokes.is_empty() and leads_to(start, @scene.game)
  }

pub fn Attempt.new(venue: Venue) -> Attempt {
  claim result.venue == venue and result.scene.game.strokes.is_empty()

  Attempt { venue, scene: Scene(venue.start()) }
}

pub fn Attempt.play(edit self, stroke: Stroke) {
  claim @venue == old @venue and @scene.game.strokes == old @scene.game.strokes + [stroke]

  @scene = @scene.after(stroke)
}

// Takes back all but the first `keep` strokes.
pub fn Attempt.rewind_to(edit self, keep: Int) {
  require 0 <= keep <= @scene.game.strokes.size
  claim @venue == old @venue and @scene.game.strokes == (old @scene.game.strokes)[..keep]

  var earlier = Attempt(@venue)
  for stroke in @scene.game.strokes[..keep] { earlier.play(stroke) }
  self = earlier
}

// The ledger credits a reach with its adults and its cygnets, and those are the birds that were
// counted there.
pub proof fn counts_the_reachs_birds(attempt: Attempt, reach: Reach) {
  require attempt.venue == :thames(reach), attempt.scene.game.is_finished()
  claim if reach.adults() returns adults and reach.cygnets() returns cygnets {
    adults + cygnets == attempt.scene.game.counted.size
      and adults == attempt.scene.game.river.birds.count(bird => bird.is_adult)
  }

  game = attempt.scene.game
  pigeonhole_in_range(game.counted, bird => bird, 0, game.river.birds.size)
  pigeonhole(range_list(0, game.river.birds.size), bird => bird, game.counted)
}
