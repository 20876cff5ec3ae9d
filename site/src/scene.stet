// A game, with what the picture needs to show how it got there.
import ./commentary
import ./river { Bird, Boat }
import ./pens { family_pen }
import ./game { Game, Stroke, is_step }
import ./reactions { Reaction, shows_best_choice, tells_each_move }
import ./square { Square }

pub type Scene {
  pub readonly game: Game,
  // What the birds did after the last stroke.
  pub readonly reactions: List<Reaction> = [],
  pub readonly news: Text = "",
  // Turns add up past a full circle, so that a boat never spins the long way round.
  pub readonly boat_degrees: List<Int>,
  pub readonly faces_left: List<Bool>,
}

pub fn Scene.new(game: Game) -> Scene {
  Scene {
    game,
    boat_degrees: game.river.boats.map(first_degrees),
    faces_left: game.river.birds.map(first_faces_left),
  }
}

// How a boat is turned until it's rowed.
pub fn first_degrees(boat: Boat) -> Int {
  if boat.bow.y == boat.stern.y { 0 } else { 90 }
}

// Which way a bird faces until it swims. A family's second bird faces the other way from the rest,
// so that they don't all look alike. No rule depends on it.
pub fn first_faces_left(bird: Bird) -> Bool { bird.number == 2 }

pub fn Scene.after(self, stroke: Stroke) -> Scene {
  claim is_step(@game, stroke, result.game)
  claim tells_each_move(result.reactions, @game.river.places, result.game.river.places)
  claim every reaction in result.reactions { shows_best_choice(reaction) }

  var next = copy self
  next.reactions = next.game.play(stroke)
  next.news = commentary.describe(@game, next.game)
  if stroke is :row(boat, _) {
    next.boat_degrees[boat] += degrees_turned(@game.river.boats[boat], next.game.river.boats[boat])
  }

  for reaction in next.reactions {
    if reaction.cause != :drifting and reaction.to.x != reaction.from.x {
      next.faces_left[reaction.bird] = reaction.to.x < reaction.from.x
    }
  }

  next
}

// The squares of every pen that holds a family.
pub fn Scene.pens(self) -> List<Square> {
  @game.penned.filter_map(family => family_pen(@game.river, family)).flat_map(pen => pen)
}

// The cross product of the old and new headings is 1 for a clockwise turn, and -1 for the other
// way.
fn degrees_turned(before: Boat, after: Boat) -> Int {
  pivot = after.stern
  tail = if before.bow == pivot { before.stern } else { before.bow }
  90 * ((pivot.x - tail.x) * (after.bow.y - pivot.y) - (pivot.y - tail.y) * (after.bow.x - pivot.x))
}
