// A game together with the reach that it's played on, so that the two can't be mixed up.
import ./game { Game, Stroke, leads_to }
import ./reaches { Reach }
import ./scene { Scene }

pub type Attempt { pub readonly reach: Reach, pub readonly scene: Scene }
  // The game was played from this reach's start, and its strokes are all that were taken.
  claim if @reach.start() returns start {
    start.strokes.is_empty() and leads_to(start, @scene.game)
  }

pub fn Attempt.new(reach: Reach) -> Attempt {
  claim result.reach == reach and result.scene.game.strokes.is_empty()

  Attempt { reach, scene: Scene(reach.start()) }
}

pub fn Attempt.play(edit self, stroke: Stroke) {
  claim @reach == old @reach and @scene.game.strokes == old @scene.game.strokes + [stroke]

  @scene = @scene.after(stroke)
}

// Takes back all but the first `keep` strokes.
pub fn Attempt.rewind_to(edit self, keep: Int) {
  require 0 <= keep <= @scene.game.strokes.size
  claim @reach == old @reach and @scene.game.strokes == (old @scene.game.strokes)[..keep]

  var earlier = Attempt(@reach)
  for stroke in @scene.game.strokes[..keep] { earlier.play(stroke) }
  self = earlier
}
