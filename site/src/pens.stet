// Finding the patches of water that the boats and the bank enclose.
import ./river { Family, River }
import ./square { Square }

// In anything larger, the birds would swim about too much to be counted.
pub const largest_pen = 8

// What it means for some water to be enclosed. This is only for proofs.
spec fn is_enclosed(river: River, squares: [Square]) -> Bool {
  is_water = every square in squares {
    river.chart.is_water(square) and not river.has_boat_at(square)
  }

  is_one_piece = every i in 1..squares.size {
    any j in 0..i { squares[j].is_beside(squares[i]) }
  }

  is_water and is_one_piece and every square in squares { has_no_gap(river, squares, square) }
}

spec fn has_no_gap(river: River, squares: [Square], square: Square) -> Bool {
  every next: Square {
    if square.is_beside(next) {
      squares.has(next) or river.chart.at(next) == :bank or river.has_boat_at(next)
    }
  }
}

// Whether some pen holds the whole of a family. This is only for proofs too.
pub spec fn is_shut_in(river: River, family: Family) -> Bool {
  river.birds.any(bird => bird.family == family)
    and any pen: List<Square> { is_pen_for(river, family, pen) }
}

spec fn is_pen_for(river: River, family: Family, pen: [Square]) -> Bool {
  is_enclosed(river, pen) and pen.size <= 8 and every i, bird in river.birds {
    if bird.family == family { pen.has(river.places[i]) }
  }
}

fn is_wall(river: River, square: Square) -> Bool {
  river.chart.at(square) == :bank or river.has_boat_at(square)
}

// The enclosed water that a square lies in, unless it's open or has more than `limit` squares.
pub fn enclosure(river: River, start: Square, limit: Int) -> List<Square>? {
  require limit >= 1
  claim if result is some(water) {
    is_enclosed(river, water) and water.has(start) and water.size <= limit
  }

  claim every water: List<Square> {
    if is_enclosed(river, water) and water.has(start) and water.size <= limit { result is not none }
  }

  if not river.chart.is_water(start) or river.has_boat_at(start) { return none }
  var found: List<Square> = [start]
  var searched = 0
  while searched < found.size {
    decreases limit - searched
    invariant lies_in_every_enclosure(river, start, found) and found.all_distinct(it => it)
    invariant searched <= found.size
      and every i in 0..searched { has_no_gap(river, found, found[i]) }

    here = found[searched]
    around = here.neighbors()
    for side, next in around {
      invariant lies_in_every_enclosure(river, start, found) and found.all_distinct(it => it)
      invariant found.get(searched) == here
        and every i in 0..searched { has_no_gap(river, found, found[i]) }
      invariant every i in 0..side { found.has(around[i]) or is_wall(river, around[i]) }

      if is_wall(river, next) or found.has(next) { continue }
      proof needs_room(river, start, found, here, next)
      if river.chart.at(next) == :beyond or found.size == limit { return none }
      found.push(next)
    }

    searched += 1
  }

  found
}

spec fn lies_in_every_enclosure(river: River, start: Square, squares: [Square]) -> Bool {
  every water: List<Square> {
    if is_enclosed(river, water) and water.has(start) {
      every square in squares { water.has(square) }
    }
  }
}

// Water that has no gap holds whatever the search finds next, so the search never gives up on it
// too soon.
proof fn needs_room(river: River, start: Square, found: [Square], here: Square, next: Square) {
  require lies_in_every_enclosure(river, start, found), found.all_distinct(it => it)
  require found.has(here), here.is_beside(next), not is_wall(river, next), not found.has(next)
  claim every water: List<Square> {
    if is_enclosed(river, water) and water.has(start) {
      water.has(next) and water.size > found.size
    }
  } by {
    pigeonhole(found + [next], it => it, water)
  }
}

// The one pen that holds every member of a family, if there is one.
pub fn family_pen(river: River, family: Family) -> List<Square>? {
  claim if result is some(pen) { is_pen_for(river, family, pen) }
  claim (result is not none) == is_shut_in(river, family)

  first = try river.birds.find_where(bird => bird.family == family)
  pen = try enclosure(river, river.places[first], largest_pen)
  prove every other: List<Square> {
    if is_pen_for(river, family, other) {
      every square in other { pen.has(square) }
    }
  } by {
    enclosures_that_meet_are_one(river, pen, other, river.places[first])
  }

  for i, bird in river.birds {
    if bird.family == family and not pen.has(river.places[i]) { return none }
  }

  pen
}

proof fn enclosures_that_meet_are_one(
  river: River,
  pen: [Square],
  other: [Square],
  shared: Square,
) {
  require is_enclosed(river, pen), is_enclosed(river, other), pen.has(shared), other.has(shared)
  claim every square in other { pen.has(square) }

  prove every a in other {
    every b in other {
      if a.is_beside(b) and pen.has(a) { pen.has(b) }
    }
  }

  prove every i in 0..other.size { pen.has(other[i]) == pen.has(other[0]) }
}
