// A search of every way to go on. The tests use it to check par, and the hints to find a near
// finish.
import ./game { Game, Stroke }
import ./river { Family }

// The fewest strokes that finish the game, if `limit` strokes are enough.
pub fn shortest_finish(start: Game, limit: Int) -> List<Stroke>? {
  if start.is_finished() { return [] }
  var seen = Set.of([fingerprint(start)])
  var frontier: List<Game> = [start]
  for strokes_left in reverse 0..limit {
    var next_frontier = List<Game>()
    for game in frontier {
      for stroke in game.allowed_strokes() {
        next = game.after(stroke)
        if next.is_finished() { return next.strokes[start.strokes.size..] }
        if fewest_needed(next) <= strokes_left and seen.add(fingerprint(next)) {
          next_frontier.push(next)
        }
      }
    }

    frontier = next_frontier
  }

  none
}

// A loose family needs at least one stroke to pen it, and another to count it.
fn fewest_needed(game: Game) -> Int {
  if game.families().any(family => game.standing(family) == :loose) { 2 } else { 1 }
}

// Two games with the same fingerprint have the same future, whichever way their boats face.
fn fingerprint(game: Game) -> List<Int> {
  var numbers = game.river.places.flat_map(place => [Int(place.x), Int(place.y)])
  for boat in game.river.boats {
    numbers.extend([boat.bow.x + boat.stern.x, boat.bow.y + boat.stern.y])
  }

  for family in Family.all { numbers.push(Int(game.standing(family))) }
  numbers
}
