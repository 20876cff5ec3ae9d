// The part of a reach that never changes: its banks and its current.
import ./square { Square }

pub const columns = 10
pub const rows = 6

// Row by row, from a1.
pub const all_squares: List<Square> =
  List.filled_by(rows * columns, i => Square { x: i % columns, y: i / columns })

// The square in the same column, and as far from the other bank.
pub fn across(square: Square) -> Square { Square { x: square.x, y: rows - 1 - square.y } }

pub table Direction | dx: Int | dy: Int | degrees: Int {
  right             | 1       | 0       | 0
  down              | 0       | 1       | 90
  left              | -1      | 0       | 180
  up                | 0       | -1      | 270
}

pub fn Direction.from(self, square: Square) -> Square { square.shifted(@dx, @dy) }

// Turns clockwise by so many right angles.
pub fn Direction.turned(self, turns: Int) -> Direction {
  Direction.all[(Int(self) + turns).floor_mod(4)]
}

// `beyond` is the river past either end of the reach. Nothing can go there, but it isn't a bank.
pub type Ground = bank | beyond | still | current(Direction)

pub type Chart { grounds: List<Ground> } where grounds.size == rows * columns

// Reads a picture that has a line for each row.
pub fn Chart.new(picture: Str) -> Chart {
  lines = picture.lines()
  if lines.any(line => line.size != columns) { panic("the chart is the wrong width") }
  Chart { grounds: lines.flat_map(line => line.bytes.map(ground_for)) }
}

pub fn Chart.from_grounds(take grounds: List<Ground>) -> Chart { Chart { grounds } }

fn ground_for(mark: u8) -> Ground {
  match mark {
    '#' => :bank
    '.' => :still
    '<' => :current(:left)
    '^' => :current(:up)
    'v' => :current(:down)
    else => panic("the chart has an unknown mark")
  }
}

pub fn Chart.at(self, square: Square) -> Ground {
  if not (0 <= square.y < rows) { return :bank }
  if not (0 <= square.x < columns) { return :beyond }
  @grounds[square.y * columns + square.x]
}

pub fn Chart.is_water(self, square: Square) -> Bool { @at(square) is :still | :current(_) }

pub fn Chart.water(self) -> List<Square> { all_squares.filter(square => @is_water(square)) }

// Where the current leads from a square, if there's one there.
pub fn Chart.downstream_of(self, square: Square) -> Square? {
  :current(direction) = @at(square) else return none
  direction.from(square)
}
