// The picture's geometry. A square is 100 units wide, and a1 has its top left corner at the origin.
import ./chart { Direction }
import ./river { Boat }
import ./square { Square }

pub fn center_x(square: Square) -> Int { square.x * 100 + 50 }

pub fn center_y(square: Square) -> Int { square.y * 100 + 50 }

pub fn centered_on(square: Square) -> Text { "translate({center_x(square)} {center_y(square)})" }

pub fn middle_of(boat: Boat) -> (Int, Int) {
  ((center_x(boat.bow) + center_x(boat.stern)) / 2, (center_y(boat.bow) + center_y(boat.stern)) / 2)
}

// A number below `limit` that looks random, but is always the same for the same x and y.
pub fn scatter(x: Int, y: Int, limit: Int) -> Int {
  mixed = (x * 7919 + y * 104_729 + 613).floor_mod(65_537)
  mixed * mixed * mixed % 65_537 % limit
}

// One side of a square, at the edge of a region.
data Edge { square: Square, outward: Direction }

// The next edge along, with the region on the right.
fn Edge.next(self, region: [Square]) -> Edge {
  along = @outward.turned(1)
  ahead = along.from(@square)
  if not region.has(ahead) { return Edge { square: @square, outward: along } }
  around = @outward.from(ahead)
  if region.has(around) { return Edge { square: around, outward: @outward.turned(-1) } }
  Edge { square: ahead, outward: @outward }
}

fn Edge.middle(self) -> (Int, Int) {
  (center_x(@square) + 50 * @outward.dx, center_y(@square) + 50 * @outward.dy)
}

// An SVG path round some squares, with its corners rounded.
pub fn outline(region: [Square]) -> Text {
  var path = ""
  var drawn = Set<Edge>()
  for square in region {
    for outward in Direction.all {
      edge = Edge { square, outward }
      if not region.has(outward.from(square)) and not drawn.has(edge) {
        path.add(loop_from(edge, region, edit drawn))
      }
    }
  }

  path
}

// Each curve runs from the middle of one edge to the middle of the next, bent by the corner
// between.
fn loop_from(first: Edge, region: [Square], edit drawn: Set<Edge>) -> Text {
  var path = "M{first.middle().0} {first.middle().1}"
  var edge = first
  while drawn.add(edge) {
    (x, y) = edge.middle()
    along = edge.outward.turned(1)
    edge = edge.next(region)
    path.add("Q{x + 50 * along.dx} {y + 50 * along.dy} {edge.middle().0} {edge.middle().1}")
  }

  path + "Z"
}

expect outline([Square { x: 0, y: 0 }])
  == "M100 50Q100 100 50 100Q0 100 0 50Q0 0 50 0Q100 0 100 50Z"

// Squares that only meet at a corner get an outline each, as no bird can pass between them.
expect outline([Square { x: 0, y: 0 }, Square { x: 1, y: 1 }]).bytes.count(it => it == 'M') == 2
