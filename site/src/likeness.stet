// The proof that it doesn't matter how a position came about, or which way its boats face. The
// search relies on that when it skips a position that it has seen.
import ./game { Game, Stroke, is_outcome, is_rowed, is_step }
import ./glide { can_reach, clearance, open_water, steps_to_nearest, toward_parents }
import ./pens { is_shut_in }
import ./river { Boat, Family, River }
import ./square { Square }
import ./stir {
  adults_flee, after_tries, birds_react, cygnets_follow, drifted, flees, follows, go_by_stages,
  is_startled, is_stray, is_turn_of, resting, the_rest_drift,
}

pub spec fn are_alike(a: Game, b: Game) -> Bool {
  look_alike(a.river, b.river) and every family: Family { a.standing(family) == b.standing(family) }
}

pub spec fn look_alike(a: River, b: River) -> Bool {
  a.chart == b.chart
    and a.birds == b.birds
    and a.places == b.places
    and a.boats.size == b.boats.size
    and every i, boat in a.boats { lie_alike(boat, b.boats[i]) }
}

pub spec fn lie_alike(a: Boat, b: Boat) -> Bool {
  a == b or (a.bow == b.stern and a.stern == b.bow)
}

// The lemmas go from one bird's choice up to a whole stroke, which is `steps_alike` at the end.
proof fn walls_alike(a: River, b: River) {
  require look_alike(a, b)
  claim every square: Square { a.has_boat_at(square) == b.has_boat_at(square) }
}

proof fn open_water_alike(a: River, b: River, from: Square) {
  require look_alike(a, b), a.chart.is_water(from)
  claim open_water(a, from) == open_water(b, from)

  prove every to: Square { can_reach(a, from, to) == can_reach(b, from, to) }
  prove every to: Square { clearance(a, to) == clearance(b, to) }
}

proof fn toward_parents_alike(a: River, b: River, bird: Int) {
  require look_alike(a, b), 0 <= bird < a.birds.size
  claim toward_parents(a, a.places[bird], a.parents_of(bird))
    == toward_parents(b, a.places[bird], b.parents_of(bird))

  prove every to: Square {
    can_reach(a, a.places[bird], to) == can_reach(b, a.places[bird], to)
  }
}

proof fn adult_alike(bird: Int, a: River, b: River, next_a: River, next_b: River) {
  require look_alike(a, b), flees(bird, a, next_a), flees(bird, b, next_b)
  require every earlier in 0..bird { next_a.places[earlier] == next_b.places[earlier] }

  about look_alike(a, b), flees(bird, a, next_a), flees(bird, b, next_b)
  claim next_a.places[bird] == next_b.places[bird]

  prove every seen_a: River {
    every seen_b: River {
      if is_turn_of(bird, seen_a, a, next_a) and is_turn_of(bird, seen_b, b, next_b) {
        open_water(seen_a, a.places[bird]) == open_water(seen_b, a.places[bird])
      }
    }
  } by {
    open_water_alike(seen_a, seen_b, a.places[bird])
  }
}

proof fn cygnet_alike(bird: Int, a: River, b: River, next_a: River, next_b: River) {
  require look_alike(a, b), follows(bird, a, next_a), follows(bird, b, next_b)
  require every earlier in 0..bird { next_a.places[earlier] == next_b.places[earlier] }

  about look_alike(a, b), follows(bird, a, next_a), follows(bird, b, next_b)
  claim next_a.places[bird] == next_b.places[bird]

  prove every seen_a: River {
    every seen_b: River {
      if is_turn_of(bird, seen_a, a, next_a) and is_turn_of(bird, seen_b, b, next_b) {
        toward_parents(seen_a, a.places[bird], seen_a.parents_of(bird))
          == toward_parents(seen_b, a.places[bird], seen_b.parents_of(bird))
      }
    }
  } by {
    toward_parents_alike(seen_a, seen_b, bird)
  }
}

proof fn flights_alike(
  a: River,
  b: River,
  boat_a: Boat?,
  boat_b: Boat?,
  next_a: River,
  next_b: River,
) {
  require look_alike(a, b), adults_flee(a, boat_a, next_a), adults_flee(b, boat_b, next_b)
  require every bird in 0..a.birds.size {
    is_startled(a, boat_a, bird) == is_startled(b, boat_b, bird)
  }

  claim look_alike(next_a, next_b)
  claim resting(a, boat_a, next_a) == resting(b, boat_b, next_b)

  prove every bird in 0..a.birds.size { next_a.places[bird] == next_b.places[bird] }
}

proof fn following_alike(a: River, b: River, next_a: River, next_b: River) {
  require look_alike(a, b), cygnets_follow(a, next_a), cygnets_follow(b, next_b)

  claim look_alike(next_a, next_b)

  prove every bird in 0..a.birds.size { next_a.places[bird] == next_b.places[bird] }
}

proof fn tries_alike(a: River, b: River, is_resting: [Bool], places: [Square], tries: Int) {
  require look_alike(a, b), tries <= places.size, places.size == a.places.size
  claim after_tries(a, is_resting, places, tries) == after_tries(b, is_resting, places, tries)

  if tries > 0 { tries_alike(a, b, is_resting, places, tries - 1) }
}

proof fn rounds_alike(a: River, b: River, is_resting: [Bool], rounds: Int) {
  require look_alike(a, b)
  claim drifted(a, is_resting, rounds) == drifted(b, is_resting, rounds)

  if rounds > 0 {
    rounds_alike(a, b, is_resting, rounds - 1)
    tries_alike(a, b, is_resting, drifted(a, is_resting, rounds - 1), a.places.size)
  }
}

proof fn drifts_alike(a: River, b: River, is_resting: [Bool], next_a: River, next_b: River) {
  require look_alike(a, b),
    the_rest_drift(a, is_resting, next_a),
    the_rest_drift(b, is_resting, next_b)

  claim look_alike(next_a, next_b)

  rounds_alike(a, b, is_resting, a.birds.size)
}

proof fn reactions_alike(
  a: River,
  b: River,
  boat_a: Boat?,
  boat_b: Boat?,
  next_a: River,
  next_b: River,
) {
  require look_alike(a, b), birds_react(a, boat_a, next_a), birds_react(b, boat_b, next_b)
  require every bird in 0..a.birds.size {
    is_startled(a, boat_a, bird) == is_startled(b, boat_b, bird)
  }

  claim look_alike(next_a, next_b)

  prove every fled_a: River {
    every followed_a: River {
      every fled_b: River {
        every followed_b: River {
          if go_by_stages(a, boat_a, fled_a, followed_a, next_a)
              and go_by_stages(b, boat_b, fled_b, followed_b, next_b) {
            look_alike(next_a, next_b)
          }
        }
      }
    }
  } by {
    flights_alike(a, b, boat_a, boat_b, fled_a, fled_b)
    following_alike(fled_a, fled_b, followed_a, followed_b)
    drifts_alike(followed_a, followed_b, resting(a, boat_a, fled_a), next_a, next_b)
  }
}

proof fn outcomes_alike(a: River, b: River, stroke: Stroke, next_a: River, next_b: River) {
  require look_alike(a, b), is_outcome(a, stroke, next_a), is_outcome(b, stroke, next_b)
  claim look_alike(next_a, next_b)

  if stroke is :row(boat, to) {
    prove every rowed_a: River {
      every rowed_b: River {
        if is_rowed(a, boat, to, rowed_a)
            and is_rowed(b, boat, to, rowed_b)
            and birds_react(rowed_a, rowed_a.boats[boat], next_a)
            and birds_react(rowed_b, rowed_b.boats[boat], next_b) {
          look_alike(next_a, next_b)
        }
      }
    } by {
      reactions_alike(rowed_a, rowed_b, rowed_a.boats[boat], rowed_b.boats[boat], next_a, next_b)
    }
  } else {
    reactions_alike(a, b, none, none, next_a, next_b)
  }
}

proof fn pens_alike(a: River, b: River, family: Family) {
  require look_alike(a, b)
  claim is_shut_in(a, family) == is_shut_in(b, family)

  walls_alike(a, b)
}

pub proof fn steps_alike(a: Game, b: Game, stroke: Stroke, next_a: Game, next_b: Game) {
  require are_alike(a, b), is_step(a, stroke, next_a), is_step(b, stroke, next_b)
  claim are_alike(next_a, next_b)

  outcomes_alike(a.river, b.river, stroke, next_a.river, next_b.river)
  prove every family: Family {
    is_shut_in(next_a.river, family) == is_shut_in(next_b.river, family)
  } by {
    pens_alike(next_a.river, next_b.river, family)
  }
}
