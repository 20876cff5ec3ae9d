// The start of a reach as a player charts it. Unlike a River, it may have a cygnet with no parent.
// There's only one way to write each start, so two reaches are the same when their plans are equal.
import json { Json }
import ./chart { Chart, Ground, across, all_squares, columns, rows }
import ./river { Bird, Boat, Family, River }
import ./square { Square }

pub const most_boats = 3
pub const most_adults = 2
pub const most_cygnets = 4

// The grounds that a player can give a square.
pub table Surface | title: Str     | ground: Ground {
  bank            | "Bank"         | :bank
  still           | "Still water"  | :still
  left            | "Current left" | :current(:left)
  up              | "Current up"   | :current(:up)
  down            | "Current down" | :current(:down)
}

pub Surface is Json {
  bank as "#"
  still as "."
  left as "<"
  up as "^"
  down as "v"
}

table flip_surface(surface: Surface) -> Surface {
  :up   => :down
  :down => :up
  else  => surface
}

// Where a boat lies, whichever way it faces. `corner` is its left or upper end.
pub data Berth { corner: Square, is_upright: Bool }
  where 0 <= corner.x < columns and 0 <= corner.y < rows

pub Berth is Json

pub fn Berth.boat(self) -> Boat {
  Boat {
    stern: @corner,
    bow: if @is_upright { @corner.shifted(0, 1) } else { @corner.shifted(1, 0) },
  }
}

pub fn berth_of(boat: Boat) -> Berth {
  Berth {
    corner: Square { x: min(boat.bow.x, boat.stern.x), y: min(boat.bow.y, boat.stern.y) },
    is_upright: boat.bow.x == boat.stern.x,
  }
}

fn flip_berth(berth: Berth) -> Berth {
  boat = berth.boat()
  berth_of(Boat { bow: across(boat.bow), stern: across(boat.stern) })
}

// One family's birds, in the order that they were placed.
pub data Brood { adults: List<Square>, cygnets: List<Square> }
pub Brood is Json

// There's a surface for each of `all_squares`, and a brood for each of `Family.all`.
pub data Plan { surfaces: List<Surface>, boats: List<Berth>, broods: List<Brood> }
  where surfaces.size == rows * columns and broods.size == 3

pub Plan is Json

pub fn Plan.new(river: River) -> Plan {
  Plan {
    surfaces: all_squares.map(square => surface_for(river.chart.at(square))),
    boats: river.boats.map(berth_of),
    broods: Family.all.map(family => Brood {
      adults: river.places_where(bird => bird.family == family and bird.is_adult),
      cygnets: river.places_where(bird => bird.family == family and not bird.is_adult),
    }),
  }
}

fn surface_for(ground: Ground) -> Surface {
  Surface.all.first_where(it => it.ground == ground) else panic("no chart has this ground")
}

pub fn Plan.key(self) -> Text { json.encode(self) }

pub fn Plan.chart(self) -> Chart { Chart.from_grounds(@surfaces.map(it => it.ground)) }

// Each bird and its square, in the order of their tags.
pub fn Plan.birds(self) -> List<(Bird, Square)> {
  claim result.is_empty() or any brood in @broods { brood.adults.size + brood.cygnets.size > 0 }

  var birds = List<(Bird, Square)>()
  for family in Family.all {
    brood = @broods[Int(family)]
    for i, place in brood.adults + brood.cygnets {
      birds.push((Bird { family, number: i + 1, is_adult: i < brood.adults.size }, place))
    }
  }

  birds
}

// This is none if something has no room, or a cygnet has no parent.
pub fn Plan.laid_out(self) -> River? {
  claim never panics

  var river = River(@chart())
  for berth in @boats {
    boat = berth.boat()
    if not (river.is_free(boat.bow) and river.is_free(boat.stern)) { return none }
    river.add_boat(boat)
  }

  for i, (bird, place) in @birds() {
    invariant every it in river.birds { it.number <= i }

    has_adult = river.birds.any(it => it.family == bird.family and it.is_adult)
    if not (river.is_free(place) and (bird.is_adult or has_adult)) { return none }
    river.add_bird(bird.family, bird.is_adult, place)
  }

  river
}

pub fn Plan.river(self) -> River { @laid_out() else panic("the plan isn't fit to be rowed") }

// The plan upside down. Boats and birds stay in order, so they keep their numbers and tags.
pub fn Plan.flipped(self) -> Plan {
  require @is_between_banks()
  claim never panics
  claim result.is_between_banks()
  claim every y in 0..6 {
    every x in 0..10 {
      result.surfaces[(5 - y) * 10 + x] == match @surfaces[y * 10 + x] {
        :up => Surface.down
        :down => Surface.up
        same => same
      }
    }
  }

  claim result.boats.size == @boats.size and every i, berth in @boats {
    result.boats[i].is_upright == berth.is_upright
      and result.boats[i].corner.x == berth.corner.x
      and result.boats[i].corner.y == (if berth.is_upright { 4 } else { 5 }) - berth.corner.y
  }

  claim every i, brood in @broods {
    are_opposite(brood.adults, result.broods[i].adults)
      and are_opposite(brood.cygnets, result.broods[i].cygnets)
  }

  Plan {
    surfaces: all_squares
      .map(across)
      .map(from => flip_surface(@surfaces[from.y * columns + from.x])),
    boats: @boats.map(flip_berth),
    broods: @broods.map(brood => Brood {
      adults: brood.adults.map(across),
      cygnets: brood.cygnets.map(across),
    }),
  }
}

// Whether each boat and bird is within the rows, and so has a place across from it.
fn Plan.is_between_banks(self) -> Bool {
  @boats.all(berth => berth.boat().bow.y < rows) and @broods.all(brood => {
    brood.adults.all(it => 0 <= it.y < rows) and brood.cygnets.all(it => 0 <= it.y < rows)
  })
}

spec fn are_opposite(these: [Square], those: [Square]) -> Bool {
  these.size == those.size
    and every i, it in these { those[i].x == it.x and those[i].y + it.y == 5 }
}

pub proof fn flips_back(plan: Plan) {
  require plan.is_between_banks()
  claim plan.flipped().flipped() == plan

  // Each surface is found by its row and column.
  back = plan.flipped().flipped()
  prove every y in 0..6 {
    every x in 0..10 { back.surfaces[y * 10 + x] == plan.surfaces[y * 10 + x] }
  }

  prove every i in 0..60 { back.surfaces[i / 10 * 10 + i % 10] == plan.surfaces[i] }
}

// There's no middle row, so every bird moves.
pub proof fn flips_to_another(plan: Plan) {
  require plan.is_between_banks(), not plan.birds().is_empty()
  claim plan.flipped() != plan
}

pub type Tool = paint(Surface) | boat(is_upright: Bool) | adult(Family) | cygnet(Family) | remove

// What a tool would make of the plan, which may have a fault.
pub fn Plan.after(self, tool: Tool, square: Square) -> Plan {
  require 0 <= square.x < columns and 0 <= square.y < rows

  var next = self
  match tool {
    :paint(surface) => next.surfaces[square.y * columns + square.x] = surface
    :boat(is_upright) => next.boats.push(Berth { corner: square, is_upright })
    :adult(family) => next.broods[Int(family)].adults.push(square)
    :cygnet(family) => next.broods[Int(family)].cygnets.push(square)
    :remove => {
      next.boats.retain(berth => not berth.boat().covers(square))
      for edit brood in next.broods {
        brood.adults.retain(place => place != square)
        brood.cygnets.retain(place => place != square)
      }
    }
  }

  next
}

// The square under each bird, and under each end of each boat.
fn Plan.taken(self) -> List<Square> {
  @boats.map(berth => berth.boat().stern)
    + @boats.map(berth => berth.boat().bow)
    + @broods.flat_map(brood => brood.adults + brood.cygnets)
}

pub type Fault = too_many_boats | too_many_adults | too_many_cygnets | aground | crowded

// The first rule of charting that the plan breaks.
pub fn Plan.fault(self) -> Fault? {
  claim (result is none) == is_sound(self)
  claim if result is none { @is_between_banks() }

  if @boats.size > most_boats { return :too_many_boats }
  if @broods.any(brood => brood.adults.size > most_adults) { return :too_many_adults }
  if @broods.any(brood => brood.cygnets.size > most_cygnets) { return :too_many_cygnets }
  (chart, taken) = (@chart(), @taken())
  if not taken.all(square => chart.is_water(square)) { return :aground }
  for i, square in taken {
    if taken[..i].has(square) { return :crowded }
  }

  none
}

pub spec fn is_sound(plan: Plan) -> Bool {
  plan.boats.size <= 3
    and (every brood in plan.broods { brood.adults.size <= 2 and brood.cygnets.size <= 4 })
    and every i, square in plan.taken() {
      plan.chart().is_water(square) and every j in 0..i { plan.taken()[j] != square }
    }
}

pub fn Fault.words(self) -> Text {
  match self {
    :too_many_boats => "A reach can have only {most_boats} boats."
    :too_many_adults => "A family can have only {most_adults} adults."
    :too_many_cygnets => "A family can have only {most_cygnets} cygnets."
    :aground => "That would leave a boat or a bird aground, or outside the reach."
    :crowded => "That would put two things on one square."
  }
}
