// Whether a boat is being dragged, and where it's then aimed.
import ./river { Boat }
import ./shapes { center_x, center_y }
import ./square { Square }

const shortest_drag = 10.0

// A pointer that's down on a boat. A finger is only tapping until it has been `shortest_drag`
// pixels from where it landed, which may be just off the boat.
pub type Grip { pub readonly landing: PointerEvent, pub readonly is_dragging: Bool }

pub fn Grip.new(landing: PointerEvent) -> Grip { Grip { landing, is_dragging: not landing.touch } }

pub fn Grip.follow(edit self, move: PointerEvent) {
  distance = (move.client_x - @landing.client_x).hypot(move.client_y - @landing.client_y)
  if distance >= shortest_drag { @is_dragging = true }
}

// No pointer gets this far from the picture.
const farthest = 100_000

type Offset = Int where -farthest <= it <= farthest

// A place in the picture's units, of which a square has 100 each way.
pub type Point { x: Offset, y: Offset }

pub fn Point.new(x: F64, y: F64) -> Point {
  Point {
    x: x.floor().to_int_clamped(-farthest, farthest),
    y: y.floor().to_int_clamped(-farthest, farthest),
  }
}

fn Point.is_in(self, square: Square) -> Bool {
  @x.floor_div(100) == square.x and @y.floor_div(100) == square.y
}

fn Point.squared_distance_to(self, square: Square) -> Int {
  (across, down) = (@x - center_x(square), @y - center_y(square))
  across * across + down * down
}

pub fn pulled_to(boat: Boat, pointer: Point) -> Square? {
  require boat.bow.is_beside(boat.stern)

  // However far and whichever way it's pulled, it aims at the nearest of the squares beside it.
  claim (result is none) == (pointer.is_in(boat.bow) or pointer.is_in(boat.stern))
  claim if result is some(to) {
    boat.steps_to(to) == 1 and every other: Square {
      if boat.steps_to(other) == 1 {
        pointer.squared_distance_to(to) <= pointer.squared_distance_to(other)
      }
    }
  }

  if pointer.is_in(boat.bow) or pointer.is_in(boat.stern) { return none }
  around = boat.bow.neighbors() + boat.stern.neighbors()
  around
    .filter(square => not boat.covers(square))
    .min_by(square => pointer.squared_distance_to(square))
}
