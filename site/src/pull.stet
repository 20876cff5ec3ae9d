// Where a boat is aimed while it's being dragged.
import ./river { Boat }
import ./shapes { center_x, center_y }
import ./square { Square }

// No pointer gets this far from the picture.
const farthest = 100_000

type Offset = Int where -farthest <= it <= farthest

// A place in the picture's units, of which a square has 100 each way.
pub type Point { x: Offset, y: Offset }

pub fn Point.new(x: F64, y: F64) -> Point {
  Point {
    x: x.floor().to_int_clamped(-farthest, farthest),
    y: y.floor().to_int_clamped(-farthest, farthest),
  }
}

fn Point.is_in(self, square: Square) -> Bool {
  @x.floor_div(100) == square.x and @y.floor_div(100) == square.y
}

fn Point.squared_distance_to(self, square: Square) -> Int {
  (across, down) = (@x - center_x(square), @y - center_y(square))
  across * across + down * down
}

pub fn pulled_to(boat: Boat, pointer: Point) -> Square? {
  require boat.bow.is_beside(boat.stern)

  // However far and whichever way it's pulled, it aims at the nearest of the squares beside it.
  claim (result is none) == (pointer.is_in(boat.bow) or pointer.is_in(boat.stern))
  claim if result is some(to) {
    boat.steps_to(to) == 1 and every other: Square {
      if boat.steps_to(other) == 1 {
        pointer.squared_distance_to(to) <= pointer.squared_distance_to(other)
      }
    }
  }

  if pointer.is_in(boat.bow) or pointer.is_in(boat.stern) { return none }
  around = boat.bow.neighbors() + boat.stern.neighbors()
  around
    .filter(square => not boat.covers(square))
    .min_by(square => pointer.squared_distance_to(square))
}
