// A game, with what the picture needs to show how it got there.
import ./game { Game, Stroke }
import ./reactions { Reaction }

pub type Scene {
  pub readonly game: Game,
  // What the birds did after the last stroke.
  pub readonly reactions: List<Reaction> = [],
  // Turns add up past a full circle, so that a boat never spins the long way round.
  pub readonly boat_degrees: List<Int>,
  pub readonly faces_left: List<Bool>,
}

pub fn Scene.new(game: Game) -> Scene {
  Scene {
    game,
    boat_degrees: game.river.boats.map(boat => if boat.bow.y == boat.stern.y { 0 } else { 90 }),
    faces_left: game.river.birds.map(bird => bird.number == 2),
  }
}
