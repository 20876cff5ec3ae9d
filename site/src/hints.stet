// The Swan Marker's advice.
import ./game { Game, Stroke, leads_to }
import ./solver { shortest_finish }

// `keep` is how many of the player's strokes were on the route.
pub type Hint = try_next(Stroke) | go_back(keep: Int)

// A search this deep is over before the player would notice it.
const lookahead = 4

pub fn hint_for(game: Game, route: [Stroke]) -> Hint? {
  claim (result is none) == game.is_finished()

  // A stroke that's advised is the route's next, or else it begins a shortest finish.
  claim if result is some(:try_next(stroke)) {
    route.starts_with(game.strokes + [stroke]) or any end: Game {
      is_shortest_finish(game, end) and end.strokes.get(game.strokes.size) == stroke
    }
  }

  // The player is only sent back if no finish is near, and no farther than where they left the
  // route.
  claim if result is some(:go_back(keep)) {
    0 <= keep < game.strokes.size
      and route.starts_with(game.strokes[..keep])
      and route.get(keep) != game.strokes[keep]
      and every end: Game {
        if leads_to(game, end) and end.is_finished() { end.strokes.size > game.strokes.size + 4 }
      }
  }

  if game.is_finished() { return none }
  shared = shared_opening(game.strokes, route)
  if shared == game.strokes.size { return :try_next(route[shared]) }
  finish = shortest_finish(game, lookahead) else return :go_back(shared)
  :try_next(finish[0])
}

spec fn is_shortest_finish(game: Game, end: Game) -> Bool {
  leads_to(game, end) and end.is_finished() and every other: Game {
    if leads_to(game, other) and other.is_finished() { end.strokes.size <= other.strokes.size }
  }
}

fn shared_opening(taken: [Stroke], route: [Stroke]) -> Int {
  var shared = 0
  while shared < min(taken.size, route.size) and taken[shared] == route[shared] { shared += 1 }
  shared
}

pub fn Hint.words(self) -> Text {
  match self {
    :try_next(:row(boat, to)) => "The Swan Marker would row boat {boat + 1} to {to.name()}."
    :try_next(:hold) => "The Swan Marker would hold water."
    :go_back(_) => "The Swan Marker sees no quick finish."
  }
}
