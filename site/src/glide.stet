// How one bird chooses where to go.
import ./river { River }
import ./square { Square }

// Staying put comes first, then one step, and then two. Each ring goes clockwise from upstream. The
// page draws its diagram from this same list.
pub const tie_order: List<(Int, Int)> = [
  (0, 0),
  (1, 0), (0, 1), (-1, 0), (0, -1),
  (2, 0), (1, 1), (0, 2), (-1, 1), (-2, 0), (-1, -1), (0, -2), (1, -1),
]

// The squares that a bird thinks about, in the order that settles ties.
pub fn candidates(from: Square) -> List<Square> {
  claim every square: Square { result.has(square) == (from.steps_to(square) <= 2) }
  claim result.first() == from
  claim result.size == tie_order.size and every rank, square in result {
    square.x == from.x + tie_order[rank].0 and square.y == from.y + tie_order[rank].1
  }

  tie_order.map(((right, down)) => from.shifted(right, down))
}

// A bird can stay, or swim one or two steps through free water.
pub fn can_reach(river: River, from: Square, to: Square) -> Bool {
  claim result
    == (to == from
      or (river.is_free(to) and any via: Square {
        from.is_beside(via) and river.is_free(via) and (via == to or via.is_beside(to))
      }))

  if to == from { return true }
  if not river.is_free(to) { return false }
  from.is_beside(to) or from.neighbors().any(via => via.is_beside(to) and river.is_free(via))
}

// The steps from a square to the nearest boat.
pub fn clearance(river: River, square: Square) -> Int {
  claim every boat in river.boats { result <= boat.steps_to(square) }
  claim river.boats.is_empty() or any boat in river.boats { result == boat.steps_to(square) }

  river.boats.map(boat => boat.steps_to(square)).min() else Int.max_value()
}

// The steps from a square to the nearest of a cygnet's parents.
pub fn steps_to_nearest(parents: [Square], square: Square) -> Int {
  claim every parent in parents { result <= parent.steps_to(square) }
  claim any parent in parents { result == parent.steps_to(square) }

  parents.map(parent => parent.steps_to(square)).min() else panic("the cygnet has no parent")
}

// Where a startled adult goes.
pub fn open_water(river: River, from: Square) -> Square {
  proved require river.chart.is_water(from)
  claim never panics
  claim can_reach(river, from, result)
  claim every other: Square {
    if can_reach(river, from, other) { clearance(river, other) <= clearance(river, result) }
  }

  // Every reachable square that comes earlier in the order is nearer to a boat.
  claim any rank, chosen in candidates(from) {
    chosen == result and every earlier in candidates(from)[..rank] {
      if can_reach(river, from, earlier) { clearance(river, earlier) < clearance(river, result) }
    }
  }

  // A startled bird never ends up nearer to the boats, and never leaps across the river. That
  // follows from the claims above, but without it `startle_adults` is only proved by a long search.
  claim clearance(river, result) >= clearance(river, from) and from.steps_to(result) <= 2

  best_square(river, from, square => clearance(river, square))
}

// Where a cygnet goes to catch up.
pub fn toward_parents(river: River, from: Square, parents: [Square]) -> Square {
  proved require river.chart.is_water(from) and not parents.is_empty()
  claim never panics
  claim can_reach(river, from, result)
  claim every other: Square {
    if can_reach(river, from, other) {
      steps_to_nearest(parents, result) <= steps_to_nearest(parents, other)
    }
  }

  // Its ties go in the same order as an adult's.
  claim any rank, chosen in candidates(from) {
    chosen == result and every earlier in candidates(from)[..rank] {
      if can_reach(river, from, earlier) {
        steps_to_nearest(parents, earlier) > steps_to_nearest(parents, result)
      }
    }
  }

  best_square(river, from, square => -steps_to_nearest(parents, square))
}

fn best_square(river: River, from: Square, score: pure fn(Square) -> Int) -> Square {
  squares = candidates(from)
  var best = 0
  for rank, square in squares {
    invariant 0 <= best < squares.size and best <= rank and can_reach(river, from, squares[best])
    invariant every i in 0..rank {
      if can_reach(river, from, squares[i]) {
        score(squares[i]) < score(squares[best])
          or (score(squares[i]) == score(squares[best]) and best <= i)
      }
    }

    if score(square) > score(squares[best]) and can_reach(river, from, square) { best = rank }
  }

  squares[best]
}
