// The squares of the river, which flows from right to left.
import json { Json }

// This leaves room to look past the edges of a chart, and keeps distances from overflowing.
type Coordinate = Int where -99 <= it <= 99

// Column 0 is the downstream end, and row 0 is at the top.
pub data Square { x: Coordinate, y: Coordinate }
pub Square is Json

// The distance in steps, none of which is diagonal.
pub fn Square.steps_to(self, other: Square) -> Int { (@x - other.x).abs() + (@y - other.y).abs() }

pub fn Square.is_beside(self, other: Square) -> Bool { @steps_to(other) == 1 }

pub fn Square.shifted(self, right: Int, down: Int) -> Square {
  Square { x: @x + right, y: @y + down }
}

// The four squares beside this one, clockwise from upstream.
pub fn Square.neighbors(self) -> List<Square> {
  claim every other: Square { result.has(other) == @is_beside(other) }

  [@shifted(1, 0), @shifted(0, 1), @shifted(-1, 0), @shifted(0, -1)]
}

// The name on the chart, from "a1" at the top left.
pub fn Square.name(self) -> Text { "{column_name(@x)}{@y + 1}" }

const column_names = "abcdefghij"

pub fn column_name(x: Int) -> Text { column_names[x..x + 1] }

// This is for names that are written in the source, so it panics at a bad one.
pub fn square(name: Str) -> Square {
  x = column_names.find(name[0]) else panic("no such column")
  row = name[1..].to_int() else panic("no such row")
  Square { x, y: row - 1 }
}

expect square("c5") == Square { x: 2, y: 4 }
expect square("j1").name() == "j1"
expect square("c5").steps_to(square("e2")) == 5
