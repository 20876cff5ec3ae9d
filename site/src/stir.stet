// The rules of what the birds do in a stroke, told by where they were and where they end up. This
// is only for proofs, and reactions.stet is what moves them.
import ./glide { open_water, toward_parents }
import ./river { Boat, River }
import ./square { Square }

// Each bird belongs to just one of the three stages of a stroke, and stays put in the other two.
// `rowed` is the boat that moved, in its new place.
pub spec fn birds_react(before: River, rowed: Boat?, after: River) -> Bool {
  opaque

  claim if result { only_birds_moved(before, after) }

  any fled: River {
    any followed: River { go_by_stages(before, rowed, fled, followed, after) }
  }
}

pub spec fn go_by_stages(
  before: River,
  rowed: Boat?,
  fled: River,
  followed: River,
  after: River,
) -> Bool {
  opaque

  adults_flee(before, rowed, fled)
    and cygnets_follow(fled, followed)
    and the_rest_drift(followed, resting(before, rowed, fled), after)
}

pub spec fn adults_flee(before: River, rowed: Boat?, after: River) -> Bool {
  only_birds_moved(before, after) and every bird, from in before.places {
    if is_startled(before, rowed, bird) {
      flees(bird, before, after)
    } else {
      after.places[bird] == from
    }
  }
}

pub spec fn flees(bird: Int, before: River, after: River) -> Bool {
  any seen: River {
    0 <= bird < seen.birds.size
      and is_turn_of(bird, seen, before, after)
      and after.places[bird] == open_water(seen, before.places[bird])
  }
}

pub spec fn cygnets_follow(before: River, after: River) -> Bool {
  only_birds_moved(before, after) and every bird, from in before.places {
    if is_stray(before, bird) { follows(bird, before, after) } else { after.places[bird] == from }
  }
}

pub spec fn follows(bird: Int, before: River, after: River) -> Bool {
  any seen: River {
    0 <= bird < seen.birds.size
      and is_turn_of(bird, seen, before, after)
      and after.places[bird] == toward_parents(seen, before.places[bird], seen.parents_of(bird))
  }
}

// A resting bird goes one square downstream, unless there's no room there even at the end.
pub spec fn the_rest_drift(before: River, is_resting: [Bool], after: River) -> Bool {
  only_birds_moved(before, after)
    and after.places == drifted(before, is_resting, before.birds.size)
    and every bird, from in before.places {
      if is_resting.get(bird) == true and before.chart.downstream_of(from) is some(to) {
        after.places[bird] == to or (after.places[bird] == from and not after.is_free(to))
      } else {
        after.places[bird] == from
      }
    }
}

// Where two currents meet, it matters who goes first. The birds try in the order of their tags,
// round after round, and this is where they are after so many rounds.
pub spec fn drifted(river: River, is_resting: [Bool], rounds: Int) -> [Square] {
  claim result.size == river.places.size

  if rounds <= 0 { return river.places }
  after_tries(river, is_resting, drifted(river, is_resting, rounds - 1), river.places.size)
}

// Where they are partway through a round that began at `places`.
pub spec fn after_tries(
  river: River,
  is_resting: [Bool],
  places: [Square],
  tries: Int,
) -> [Square] {
  require tries <= places.size, places.size == river.places.size
  claim result.size == places.size

  if tries <= 0 { return places }
  bird = tries - 1
  now = after_tries(river, is_resting, places, bird)
  to = river.chart.downstream_of(river.places[bird]) else return now
  is_waiting = is_resting.get(bird) == true and now[bird] == river.places[bird]
  has_room = river.chart.is_water(to) and not river.has_boat_at(to) and not now.has(to)
  if is_waiting and has_room { now.with_item_at(bird, to) } else { now }
}

pub spec fn is_startled(river: River, rowed: Boat?, bird: Int) -> Bool {
  0 <= bird < river.birds.size
    and river.birds[bird].is_adult
    and rowed is some(boat)
    and boat.steps_to(river.places[bird]) <= 2
}

// A cygnet that isn't beside a parent.
pub spec fn is_stray(river: River, bird: Int) -> Bool {
  0 <= bird < river.birds.size
    and not river.birds[bird].is_adult
    and every i, other in river.birds {
      if other.is_adult and other.family == river.birds[bird].family {
        not river.places[i].is_beside(river.places[bird])
      }
    }
}

// For each bird, whether it has neither fled nor followed.
pub spec fn resting(before: River, rowed: Boat?, fled: River) -> [Bool] {
  range_list(0, before.birds.size)
    .map(bird => not (is_startled(before, rowed, bird) or is_stray(fled, bird)))
}

// What a bird sees when its turn comes: those with earlier tags have moved, and the rest haven't.
pub spec fn is_turn_of(bird: Int, seen: River, before: River, after: River) -> Bool {
  only_birds_moved(before, seen)
    and only_birds_moved(before, after)
    and every other, place in seen.places {
      place == if other < bird { after.places[other] } else { before.places[other] }
    }
}

pub spec fn only_birds_moved(before: River, after: River) -> Bool {
  after.chart == before.chart and after.boats == before.boats and after.birds == before.birds
}
