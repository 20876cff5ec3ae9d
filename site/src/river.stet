// Where every boat and bird is. Only this file can move one, so nothing can ever run aground or
// land on something else.
import ./chart { Chart }
import ./square { Square }

// A boat covers two squares. Its ends are alike, and the bow is whichever led the last stroke.
pub data Boat { bow: Square, stern: Square }

pub fn Boat.covers(self, square: Square) -> Bool { @bow == square or @stern == square }

pub fn Boat.steps_to(self, square: Square) -> Int {
  min(@bow.steps_to(square), @stern.steps_to(square))
}

// The nearer end leads, and the other follows into the square that it left.
pub fn Boat.rowed_to(self, to: Square) -> Boat {
  Boat { bow: to, stern: if @bow.is_beside(to) { @bow } else { @stern } }
}

pub table Family | title: Str | letter: Str {
  alder          | "Alder"    | "A"
  bulrush        | "Bulrush"  | "B"
  clover         | "Clover"   | "C"
}

// Birds are numbered from 1 within their family.
pub data Bird { family: Family, number: Int, is_adult: Bool }

pub fn Bird.tag(self) -> Text { "{@family.letter}{@number}" }

// Tags go by letter, and then by number.
spec fn is_tagged_before(bird: Bird, other: Bird) -> Bool {
  bird.family.letter[0] < other.family.letter[0]
    or (bird.family == other.family and bird.number < other.number)
}

pub fn Bird.title(self) -> Text {
  if @is_adult { "Swan {@tag()}" } else { "Cygnet {@tag()}" }
}

// `birds[i]` is at `places[i]`.
pub type River {
  pub readonly chart: Chart,
  pub readonly boats: List<Boat> = [],
  pub readonly birds: List<Bird> = [],
  pub readonly places: List<Square> = [],
}
  claim @places.size == @birds.size
  // The birds are in the order of their tags, which is the order that they choose in.
  claim every i in 0..@birds.size {
    every j in 0..i { is_tagged_before(@birds[j], @birds[i]) }
  }
  // Every cygnet has a parent to follow.
  claim every bird in @birds {
    any other in @birds { other.family == bird.family and other.is_adult }
  }
  // Everything is afloat, and each boat is in one piece.
  claim every place in @places { @chart.is_water(place) }
  claim every boat in @boats {
    @chart.is_water(boat.bow) and @chart.is_water(boat.stern) and boat.bow.is_beside(boat.stern)
  }
  // No square holds two things.
  claim every i in 0..@places.size {
    every j in 0..i { @places[i] != @places[j] }
  }
  claim every boat in @boats {
    every place in @places { not boat.covers(place) }
  }
  claim every i, boat in @boats {
    every j, other in @boats {
      i == j or not (boat.covers(other.bow) or boat.covers(other.stern))
    }
  }

pub fn River.new(chart: Chart) -> River { River { chart } }

pub fn River.add_boat(edit self, boat: Boat) {
  if not boat.bow.is_beside(boat.stern) { panic("the boat's ends are apart") }
  if not (@is_free(boat.bow) and @is_free(boat.stern)) { panic("the boat has no room") }
  @boats.push(boat)
}

// Gives the bird its family's next tag, whichever family came first. A cygnet's parent has to be
// there already.
pub fn River.add_bird(edit self, family: Family, is_adult: Bool, place: Square) {
  if not @is_free(place) { panic("the bird has no room") }
  has_adult = @birds.any(bird => bird.family == family and bird.is_adult)
  if not (is_adult or has_adult) { panic("the cygnet has no parent") }
  at = @birds.find_where(bird => Int(bird.family) > Int(family)) else @birds.size
  number = if at > 0 and @birds[at - 1].family == family { @birds[at - 1].number + 1 } else { 1 }
  @birds.insert(at, Bird { family, number, is_adult })
  @places.insert(at, place)
}

pub fn River.places_where(self, is_wanted: pure fn(Bird) -> Bool) -> List<Square> {
  var found = List<Square>()
  for i, bird in @birds {
    if is_wanted(bird) { found.push(@places[i]) }
  }

  found
}

// Where the adults of a bird's family are.
pub fn River.parents_of(self, bird: Int) -> List<Square> {
  require 0 <= bird < @birds.size
  claim every square: Square {
    result.has(square) == any i, other in @birds {
      other.is_adult and other.family == @birds[bird].family and @places[i] == square
    }
  }

  claim not result.is_empty()

  family = @birds[bird].family
  @places_where(other => other.family == family and other.is_adult)
}

pub fn River.has_boat_at(self, square: Square) -> Bool { @boats.any(boat => boat.covers(square)) }

pub fn River.is_free(self, square: Square) -> Bool {
  @chart.is_water(square) and not @has_boat_at(square) and not @places.has(square)
}

pub fn River.can_row(self, boat: Int, to: Square) -> Bool {
  0 <= boat < @boats.size and @boats[boat].steps_to(to) == 1 and @is_free(to)
}

// The squares that a boat can row to, with the bow's first.
pub fn River.targets(self, boat: Int) -> List<Square> {
  claim every square: Square { result.has(square) == @can_row(boat, square) }

  around = @boats[boat].bow.neighbors() + @boats[boat].stern.neighbors()
  around.filter(square => @is_free(square))
}

pub fn River.row(edit self, boat: Int, to: Square) {
  proved require @can_row(boat, to)

  @boats[boat] = @boats[boat].rowed_to(to)
}

pub fn River.move_bird(edit self, bird: Int, to: Square) {
  proved require 0 <= bird < @places.size and (to == @places[bird] or @is_free(to))

  @places[bird] = to
}
