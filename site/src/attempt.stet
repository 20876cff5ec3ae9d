// A game together with the reach that it's played on, so that the two can't be mixed up.
import ./game { Stroke, leads_to }
import ./reaches { Reach }
import ./scene { Scene }

pub type Attempt { pub readonly reach: Reach, pub readonly scene: Scene }
  // The game was played from this reach's start, and its strokes are all that were taken.
  claim if @reach.start() returns start {
    start.strokes.is_empty() and leads_to(start, @scene.game)
  }

pub fn Attempt.new(reach: Reach) -> Attempt {
  claim result.reach == reach and result.scene.game.strokes.is_empty()

  Attempt { reach, scene: Scene(reach.start()) }
}

pub fn Attempt.play(edit self, stroke: Stroke) {
  claim @reach == old @reach and @scene.game.strokes == old @scene.game.strokes + [stroke]

  @scene = @scene.after(stroke)
}

// Takes back all but the first `keep` strokes.
pub fn Attempt.rewind_to(edit self, keep: Int) {
  require 0 <= keep <= @scene.game.strokes.size
  claim @reach == old @reach and @scene.game.strokes == (old @scene.game.strokes)[..keep]

  var earlier = Attempt(@reach)
  for stroke in @scene.game.strokes[..keep] { earlier.play(stroke) }
  self = earlier
}

// The ledger credits a reach with its adults and its cygnets, and those are the birds that were
// counted there.
pub proof fn counts_the_reachs_birds(attempt: Attempt) {
  require attempt.scene.game.is_finished()
  claim if attempt.reach.adults() returns adults and attempt.reach.cygnets() returns cygnets {
    adults + cygnets == attempt.scene.game.counted.size
      and adults == attempt.scene.game.river.birds.count(bird => bird.is_adult)
  }

  game = attempt.scene.game
  pigeonhole_in_range(game.counted, bird => bird, 0, game.river.birds.size)
  pigeonhole(range_list(0, game.river.birds.size), bird => bird, game.counted)
}
