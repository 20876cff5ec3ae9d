// The proof that the search misses nothing. Its frontier always holds a game that's on a shortest
// way to finish, since it only skips one that's too slow, or that's like one it has already kept.
part of solver

// Whether some way of going on finishes the game within so many strokes.
spec fn can_finish(game: Game, strokes: Int) -> Bool {
  decreases strokes

  strokes >= 0
    and (game.is_finished()
      or (strokes > 0 and any stroke: Stroke {
        any next: Game {
          may_step(game, stroke, next) and can_finish(next, strokes - 1)
        }
      }))
}

// A step from this game, or from one that's like it.
spec fn may_step(game: Game, stroke: Stroke, next: Game) -> Bool {
  opaque

  claim if is_step(game, stroke, next) { result }
  claim if result { game.allows(stroke) }

  prove are_alike(game, game)

  any twin: Game { are_alike(twin, game) and is_step(twin, stroke, next) }
}

proof fn more_is_enough(game: Game, few: Int, many: Int) {
  require few <= many, can_finish(game, few)
  decreases few

  about can_finish(game, few), can_finish(game, many)
  claim can_finish(game, many)

  prove every next: Game {
    if can_finish(next, few - 1) { can_finish(next, many - 1) }
  } by {
    more_is_enough(next, few - 1, many - 1)
  }
}

// The fewest strokes that can finish a game, or `cap` if that's less.
spec fn fewest(game: Game, cap: Int) -> Int {
  require cap >= 0
  claim 0 <= result <= cap
    and every strokes in -1..cap { can_finish(game, strokes) == (strokes >= result) }

  if cap == 0 { return 0 }
  if can_finish(game, cap - 1) { fewest(game, cap - 1) } else { cap }
}

// Each game is `taken` strokes from the start, and at least `needed` from a finish.
spec fn is_frontier(games: [Game], start: Game, taken: Int, needed: Int) -> Bool {
  every game in games {
    leads_to(start, game)
      and is_same_reach(start, game)
      and game.strokes.size == start.strokes.size + taken
      and not game.is_finished()
      and not can_finish(game, needed - 1)
  }
}

// One of the games is on a shortest way, unless that's too long in any case.
spec fn keeps_a_best(games: [Game], needed: Int, strokes_left: Int) -> Bool {
  needed > strokes_left or any game in games { can_finish(game, needed) }
}

// Each fingerprint is of a game that's at least `needed` strokes from a finish.
spec fn all_need(seen: Set<List<Int>>, start: Game, needed: Int) -> Bool {
  every numbers in seen {
    any game: Game {
      describes(numbers, game) and is_same_reach(start, game) and not can_finish(game, needed - 1)
    }
  }
}

spec fn is_too_slow(game: Game, stroke: Stroke, needed: Int) -> Bool {
  every next: Game {
    not (may_step(game, stroke, next) and can_finish(next, needed - 1))
  }
}

// What a fingerprint has to hold. The sum of a boat's ends tells which two squares it covers.
spec fn describes(numbers: [Int], game: Game) -> Bool {
  opaque

  birds = game.river.places.size
  pieces = birds + game.river.boats.size
  numbers.size == 2 * pieces + Family.all.size
    and (every i, place in game.river.places {
      numbers[2 * i] == place.x and numbers[2 * i + 1] == place.y
    })
    and (every i, boat in game.river.boats {
      numbers[2 * (birds + i)] == boat.bow.x + boat.stern.x
        and numbers[2 * (birds + i) + 1] == boat.bow.y + boat.stern.y
    })
    and every family: Family {
      numbers[2 * pieces + Int(family)] == Int(game.standing(family))
    }
}

proof fn only_outcome(game: Game, stroke: Stroke, next: Game, needed: Int) {
  require is_step(game, stroke, next)
  claim can_finish(next, needed - 1) or is_too_slow(game, stroke, needed)

  prove every twin: Game {
    every other: Game {
      if are_alike(twin, game) and is_step(twin, stroke, other) and can_finish(other, needed - 1) {
        can_finish(next, needed - 1)
      }
    }
  } by {
    steps_alike(twin, game, stroke, other, next)
    finishes_alike(other, next, needed - 1)
  }
}

proof fn every_stroke_was_tried(game: Game, strokes: [Stroke], needed: Int) {
  require not game.is_finished(),
    every stroke: Stroke { strokes.has(stroke) == game.allows(stroke) }
  claim if every stroke in strokes { is_too_slow(game, stroke, needed) } {
    not can_finish(game, needed)
  }
}

proof fn a_best_is_unseen(seen: Set<List<Int>>, start: Game, game: Game, needed: Int) {
  require is_same_reach(start, game)
  claim if all_need(seen, start, needed) and can_finish(game, needed - 1) {
    every numbers in seen { not describes(numbers, game) }
  }

  prove every numbers: List<Int> {
    every other: Game {
      if describes(numbers, game)
          and describes(numbers, other)
          and is_same_reach(start, other)
          and can_finish(game, needed - 1) {
        can_finish(other, needed - 1)
      }
    }
  } by {
    // Games that share a fingerprint differ in nothing that matters.
    prove are_alike(game, other)
    finishes_alike(game, other, needed - 1)
  }
}

proof fn finishes_alike(a: Game, b: Game, strokes: Int) {
  require are_alike(a, b), can_finish(a, strokes)
  claim can_finish(b, strokes)

  prove every stroke: Stroke {
    every next: Game {
      if may_step(a, stroke, next) { may_step(b, stroke, next) }
    }
  }
}

proof fn none_beats_fewest(start: Game, cap: Int) {
  require cap >= 0
  claim every end: Game {
    if leads_to(start, end) and end.is_finished() {
      start.strokes.size + fewest(start, cap) <= end.strokes.size
    }
  } by {
    finishes_by_way_of(start, end, 0)
  }
}

proof fn finishes_by_way_of(start: Game, game: Game, strokes: Int) {
  require leads_to(start, game), can_finish(game, strokes)
  decreases game.strokes.size
  claim can_finish(start, game.strokes.size - start.strokes.size + strokes)

  prove every before: Game {
    if before.strokes.size < game.strokes.size
        and leads_to(start, before)
        and is_step(before, game.strokes[before.strokes.size], game) {
      can_finish(start, game.strokes.size - start.strokes.size + strokes)
    }
  } by {
    finishes_by_way_of(start, before, strokes + 1)
  }
}
