// Finding the patches of water that the boats and the bank enclose.
import ./river { Family, River }
import ./square { Square }

// In anything larger, the birds would swim about too much to be counted.
pub const largest_pen = 8

// What it means for some water to be enclosed. This is only for proofs.
spec fn is_enclosed(river: River, squares: [Square]) -> Bool {
  is_water = every square in squares {
    river.chart.is_water(square) and not river.has_boat_at(square)
  }

  is_one_piece = every i in 1..squares.size {
    any j in 0..i { squares[j].is_beside(squares[i]) }
  }

  has_no_gap = every square in squares {
    every next in square.neighbors() {
      squares.has(next) or river.chart.at(next) == :bank or river.has_boat_at(next)
    }
  }

  is_water and is_one_piece and has_no_gap
}

fn is_wall(river: River, square: Square) -> Bool {
  river.chart.at(square) == :bank or river.has_boat_at(square)
}

// The enclosed water that a square lies in, unless it's open or has more than `limit` squares.
pub fn enclosure(river: River, start: Square, limit: Int) -> List<Square>? {
  require limit >= 1
  claim if result is some(water) {
    is_enclosed(river, water) and water.has(start) and water.size <= limit
  }

  if not river.chart.is_water(start) or river.has_boat_at(start) { return none }
  var found: List<Square> = [start]
  var searched = 0
  while searched < found.size {
    here = found[searched]
    for next in here.neighbors() {
      if is_wall(river, next) or found.has(next) { continue }
      if river.chart.at(next) == :beyond or found.size == limit { return none }
      found.push(next)
    }

    searched += 1
  }

  found
}

// The one pen that holds every member of a family, if there is one.
pub fn family_pen(river: River, family: Family) -> List<Square>? {
  claim if result is some(pen) {
    is_enclosed(river, pen) and pen.size <= 8 and every i, bird in river.birds {
      if bird.family == family { pen.has(river.places[i]) }
    }
  }

  first = try river.birds.find_where(bird => bird.family == family)
  pen = try enclosure(river, river.places[first], largest_pen)
  for i, bird in river.birds {
    if bird.family == family and not pen.has(river.places[i]) { return none }
  }

  pen
}
