// What the birds do after a stroke: adults flee, cygnets follow, and the rest drift.
import ./glide
import ./river { Boat, River }
import ./square { Square }

// A boat that has just been rowed startles the adults within this many steps.
pub const alarm_range = 2

pub fn alarm_zone(river: River, boat: Boat) -> List<Square> {
  river.chart.water().filter(square => boat.steps_to(square) <= alarm_range)
}

// A startled adult's `clearances` are what it saw, in the order of `glide.tie_order`. A square that
// it couldn't reach has none.
pub type Cause = startled(clearances: List<Int?>) | following | drifting

pub data Reaction { key bird: Int, from: Square, to: Square, cause: Cause }

// Moves the birds, each at most once, and returns what they did in the order that they did it.
// `rowed` is none if every boat held still.
pub fn react(edit river: River, rowed: Boat?) -> List<Reaction> {
  // No bird is lost, and nothing but the birds moves.
  claim river.birds == old river.birds and river.boats == old river.boats

  var reactions = List<Reaction>()
  if rowed is some(boat) { startle_adults(edit river, boat, edit reactions) }
  call_cygnets(edit river, edit reactions)
  carry_resting_birds(edit river, edit reactions)
  reactions
}

fn startle_adults(edit river: River, boat: Boat, edit reactions: List<Reaction>) {
  for bird in 0..river.birds.size {
    from = river.places[bird]
    if not river.birds[bird].is_adult or boat.steps_to(from) > alarm_range { continue }
    to = glide.open_water(river, from)
    reactions.push(Reaction { bird, from, to, cause: :startled(clearances_around(river, from)) })
    river.move_bird(bird, to)
  }
}

fn clearances_around(river: River, from: Square) -> List<Int?> {
  glide.candidates(from).map(square => {
    if glide.can_reach(river, from, square) { some(glide.clearance(river, square)) } else { none }
  })
}

fn call_cygnets(edit river: River, edit reactions: List<Reaction>) {
  for bird in 0..river.birds.size {
    if river.birds[bird].is_adult { continue }
    from = river.places[bird]
    family = river.birds[bird].family
    parents = river.places_where(other => other.family == family and other.is_adult)
    if parents.any(parent => parent.is_beside(from)) { continue }
    to = glide.toward_parents(river, from, parents)
    reactions.push(Reaction { bird, from, to, cause: :following })
    river.move_bird(bird, to)
  }
}

// A bird that drifts may make room for the one behind it, so this goes round until none can.
fn carry_resting_birds(edit river: River, edit reactions: List<Reaction>) {
  loop {
    reacted_before = reactions.size
    for bird in 0..river.birds.size {
      if reactions.any(reaction => reaction.bird == bird) { continue }
      from = river.places[bird]
      to = river.chart.downstream_of(from) else continue
      if not river.is_free(to) { continue }
      reactions.push(Reaction { bird, from, to, cause: :drifting })
      river.move_bird(bird, to)
    }

    if reactions.size == reacted_before { return }
  }
}
