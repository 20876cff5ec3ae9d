// What the birds do after a stroke: adults flee, cygnets follow, and the rest drift.
import ./glide
import ./river { Boat, River }
import ./square { Square }
import ./stir { after_tries, drifted, is_startled, is_stray, is_turn_of }

// A boat that has just been rowed startles the adults within this many steps.
pub const alarm_range = 2

pub fn alarm_zone(river: River, boat: Boat) -> List<Square> {
  river.chart.water().filter(square => boat.steps_to(square) <= alarm_range)
}

// A startled adult's `clearances` are what it saw, in the order of `glide.tie_order`. A square that
// it couldn't reach has none.
pub type Cause = startled(clearances: List<Int?>) | following | drifting

pub data Reaction { key bird: Int, from: Square, to: Square, cause: Cause }

// The reactions tell of every bird that moved, and of none twice.
pub spec fn tells_each_move(reactions: [Reaction], before: [Square], after: [Square]) -> Bool {
  is_true = every reaction in reactions {
    before.get(reaction.bird) == reaction.from and after.get(reaction.bird) == reaction.to
  }

  has_none_twice = every i in 0..reactions.size {
    every j in 0..i { reactions[i].bird != reactions[j].bird }
  }

  is_complete = every bird, from in before {
    has_reacted(reactions, bird) or after.get(bird) == from
  }

  is_true and has_none_twice and is_complete
}

fn has_reacted(reactions: [Reaction], bird: Int) -> Bool {
  reactions.any(reaction => reaction.bird == bird)
}

// Moves the birds, each at most once, and returns what they did in the order that they did it.
// `rowed` is none if every boat held still.
pub fn react(edit river: River, rowed: Boat?) -> List<Reaction> {
  // No bird is lost, and nothing but the birds moves.
  claim river.birds == old river.birds and river.boats == old river.boats
  claim stir.birds_react(old river, rowed, river)
  claim every reaction in result { shows_best_choice(reaction) }
  claim tells_each_move(result, old river.places, river.places)
  claim every bird in 0..river.birds.size {
    is_startled(old river, rowed, bird)
      == result.any(it => it.bird == bird and it.cause is :startled(_))
  }

  // Whatever happens, no bird ends a stroke more than one glide from where it began.
  claim every bird, from in old river.places { from.steps_to(river.places[bird]) <= 2 }

  var reactions = startle_adults(edit river, rowed)
  spec fled = river
  reactions += call_cygnets(edit river)
  spec followed = river
  prove tells_each_move(reactions, old river.places, river.places)
  prove every bird in 0..river.birds.size {
    has_reacted(reactions, bird) == (is_startled(old river, rowed, bird) or is_stray(fled, bird))
  }

  drifts = carry_resting_birds(edit river, reactions)
  prove stir.the_rest_drift(followed, stir.resting(old river, rowed, fled), river)
  reactions + drifts
}

fn startle_adults(edit river: River, rowed: Boat?) -> List<Reaction> {
  claim stir.adults_flee(old river, rowed, river)
  claim tells_each_move(result, old river.places, river.places)
  claim every bird: Int {
    has_reacted(result, bird) == is_startled(old river, rowed, bird)
  }

  claim every reaction in result {
    reaction.cause is :startled(_) and reaction.from.steps_to(reaction.to) <= 2
  }

  claim every reaction in result { shows_best_choice(reaction) }

  var reactions = List<Reaction>()
  boat = rowed else return reactions
  for bird in 0..river.birds.size {
    // The river as it is now is the one that this bird sees.
    invariant is_turn_of(bird, river, old river, river)
    invariant tells_each_move(reactions, old river.places, river.places)

    // Of the birds before it, just the startled ones have reacted.
    invariant every i: Int {
      has_reacted(reactions, i) == (i < bird and is_startled(old river, rowed, i))
    }

    invariant every i in 0..bird {
      if is_startled(old river, rowed, i) {
        any seen: River {
          is_turn_of(i, seen, old river, river)
            and river.places[i] == glide.open_water(seen, (old river).places[i])
        }
      }
    }

    invariant every reaction in reactions { shows_best_choice(reaction) }

    from = river.places[bird]
    if not river.birds[bird].is_adult or boat.steps_to(from) > alarm_range { continue }
    to = glide.open_water(river, from)
    reactions.push(Reaction { bird, from, to, cause: :startled(clearances_around(river, from)) })
    river.move_bird(bird, to)
  }

  reactions
}

// The numbers that are shown for a startled adult bear out its choice: none beats the one it took.
pub spec fn shows_best_choice(reaction: Reaction) -> Bool {
  opaque

  :startled(clearances) = reaction.cause else return true
  any rank, offset in glide.tie_order {
    reaction.to.x == reaction.from.x + offset.0
      and reaction.to.y == reaction.from.y + offset.1
      and clearances.get(rank) is some(some(best))
      and every other in clearances {
        if other is some(steps) { steps <= best }
      }
  }
}

fn clearances_around(river: River, from: Square) -> List<Int?> {
  glide.candidates(from).map(square => {
    if glide.can_reach(river, from, square) { some(glide.clearance(river, square)) } else { none }
  })
}

fn call_cygnets(edit river: River) -> List<Reaction> {
  claim stir.cygnets_follow(old river, river)
  claim tells_each_move(result, old river.places, river.places)
  claim every bird: Int { has_reacted(result, bird) == is_stray(old river, bird) }
  claim every reaction in result {
    reaction.cause == :following and reaction.from.steps_to(reaction.to) <= 2
  }

  var reactions = List<Reaction>()
  for bird in 0..river.birds.size {
    // The river as it is now is the one that this bird sees.
    invariant is_turn_of(bird, river, old river, river)
    invariant tells_each_move(reactions, old river.places, river.places)
    invariant every i: Int {
      has_reacted(reactions, i) == (i < bird and is_stray(old river, i))
    }

    invariant every i in 0..bird {
      if is_stray(old river, i) {
        any seen: River {
          is_turn_of(i, seen, old river, river)
            and river.places[i]
              == glide.toward_parents(seen, (old river).places[i], seen.parents_of(i))
        }
      }
    }

    if river.birds[bird].is_adult { continue }
    from = river.places[bird]
    parents = river.parents_of(bird)
    if parents.any(parent => parent.is_beside(from)) { continue }
    to = glide.toward_parents(river, from, parents)
    reactions.push(Reaction { bird, from, to, cause: :following })
    river.move_bird(bird, to)
  }

  reactions
}

// A bird that drifts may make room for the one behind it, so this goes round until none can.
fn carry_resting_birds(edit river: River, earlier: [Reaction]) -> List<Reaction> {
  spec is_resting = range_list(0, old river.birds.size).map(bird => not has_reacted(earlier, bird))
  claim stir.the_rest_drift(old river, is_resting, river)
  claim tells_each_move(result, old river.places, river.places)
  claim every reaction in result {
    reaction.cause == :drifting
      and not has_reacted(earlier, reaction.bird)
      and river.chart.downstream_of(reaction.from) == reaction.to
  }

  var reactions = List<Reaction>()
  spec var rounds = 0
  loop {
    decreases river.birds.size - reactions.size
    invariant 0 <= rounds <= reactions.size <= river.birds.size
    invariant river.places == drifted(old river, is_resting, rounds)
    invariant tells_each_move(reactions, old river.places, river.places)

    reacted_before = reactions.size
    spec began = river.places
    for bird in 0..river.birds.size {
      invariant tells_each_move(reactions, old river.places, river.places)
      invariant river.places == after_tries(old river, is_resting, began, bird)
      invariant reactions.size > reacted_before
        or (reactions.size == reacted_before and river.places == began)
      invariant if reactions.size == reacted_before {
        every i in 0..bird {
          if river.chart.downstream_of(river.places[i]) is some(next) and river.is_free(next) {
            has_reacted(earlier, i) or has_reacted(reactions, i)
          }
        }
      }

      if has_reacted(earlier, bird) or has_reacted(reactions, bird) { continue }
      from = river.places[bird]
      to = river.chart.downstream_of(from) else continue
      if not river.is_free(to) { continue }
      reactions.push(Reaction { bird, from, to, cause: :drifting })
      river.move_bird(bird, to)
    }

    if reactions.size == reacted_before {
      prove every later in rounds..river.birds.size + 1 {
        drifted(old river, is_resting, later) == began
      }

      return reactions
    }

    spec rounds += 1
    proof pigeonhole_in_range(reactions, reaction => reaction.bird, 0, river.birds.size)
  }
}
