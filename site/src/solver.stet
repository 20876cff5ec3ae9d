// A search of every way to go on. The tests use it to check par, and the hints to find a near
// finish.
import ./game { Game, Stroke, is_same_reach, is_step, leads_to }
import ./likeness { are_alike, steps_alike }
import ./river { Family }

part proofs/solver

// The fewest strokes that finish the game, if `limit` strokes are enough.
pub fn shortest_finish(start: Game, limit: Int) -> List<Stroke>? {
  require limit >= 0

  // What it finds is a finish.
  claim if result is some(strokes) {
    strokes.size <= limit and any end: Game {
      leads_to(start, end) and end.is_finished() and end.strokes == start.strokes + strokes
    }
  }

  // It misses none that's within the limit, or that's shorter.
  claim every end: Game {
    if leads_to(start, end)
        and end.is_finished()
        and end.strokes.size <= start.strokes.size + limit {
      result is some(strokes) and start.strokes.size + strokes.size <= end.strokes.size
    }
  }

  proof none_beats_fewest(start, limit + 1)
  if start.is_finished() { return [] }
  var seen = Set.of([fingerprint(start)])
  var frontier: List<Game> = [start]

  // How many strokes the frontier is from the start, and from the nearest finish.
  spec var taken = 0, needed = fewest(start, limit + 1)
  for strokes_left in reverse 0..limit {
    // Each round goes one stroke farther along a shortest way.
    invariant taken == limit - strokes_left and taken + needed == fewest(start, limit + 1)
    invariant is_frontier(frontier, start, taken, needed) and all_need(seen, start, needed)
    invariant keeps_a_best(frontier, needed, strokes_left)

    var next_frontier = List<Game>()
    for i, game in frontier {
      invariant is_frontier(next_frontier, start, taken + 1, needed - 1)
        and all_need(seen, start, needed - 1)
      invariant keeps_a_best(next_frontier, needed - 1, strokes_left)
        or (all_need(seen, start, needed)
          and every j in 0..i { not can_finish(frontier[j], needed) })

      strokes = game.allowed_strokes()
      proof every_stroke_was_tried(game, strokes, needed)
      for j, stroke in strokes {
        invariant is_frontier(next_frontier, start, taken + 1, needed - 1)
          and all_need(seen, start, needed - 1)
        invariant keeps_a_best(next_frontier, needed - 1, strokes_left)
          or (all_need(seen, start, needed)
            and (every k in 0..i { not can_finish(frontier[k], needed) })
            and every k in 0..j { is_too_slow(game, strokes[k], needed) })

        next = game.after(stroke)
        prove may_step(game, stroke, next)
        prove leads_to(start, next) and not can_finish(next, needed - 2)
        if next.is_finished() { return next.strokes[start.strokes.size..] }
        proof only_outcome(game, stroke, next, needed)
        proof a_best_is_unseen(seen, start, next, needed)
        if fewest_needed(next) <= strokes_left and seen.add(fingerprint(next)) {
          next_frontier.push(next)
        }
      }
    }

    frontier = next_frontier
    spec taken += 1
    spec needed -= 1
  }

  none
}

// A loose family needs at least one stroke to pen it, and another to count it.
fn fewest_needed(game: Game) -> Int {
  claim game.is_finished()
    or every strokes: Int { strokes >= result or not can_finish(game, strokes) }

  if game.families().any(family => game.standing(family) == :loose) { 2 } else { 1 }
}

// Two games with the same fingerprint have the same future, whichever way their boats face.
fn fingerprint(game: Game) -> List<Int> {
  claim describes(result, game)

  var numbers = game.river.places.flat_map(place => [Int(place.x), Int(place.y)])
  spec birds = numbers
  for i, boat in game.river.boats {
    invariant numbers.size == birds.size + 2 * i and numbers.starts_with(birds)
    invariant every j, it in game.river.boats[..i] {
      numbers[birds.size + 2 * j] == it.bow.x + it.stern.x
        and numbers[birds.size + 2 * j + 1] == it.bow.y + it.stern.y
    }

    numbers.extend([boat.bow.x + boat.stern.x, boat.bow.y + boat.stern.y])
  }

  for family in Family.all { numbers.push(Int(game.standing(family))) }
  numbers
}
