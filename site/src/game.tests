import ./helpers { after_strokes, bays }
import ./layout { lay_out, route }

fn played(boats: Str, birds: Str, strokes: Str) -> Game {
  after_strokes(Game(lay_out(bays, boats, birds)), route(strokes))
}

test "a family is counted on the stroke after its pen closes" {
  closed = played("b3-c3", "A:c1 a:d1", "1:d3")
  expect closed.standing(:alder) == :penned and closed.counted == []

  held = played("b3-c3", "A:c1 a:d1", "1:d3 hold")
  expect held.standing(:alder) == :counted and held.counted == [0, 1]
  expect held.is_finished() and not closed.is_finished()
}

test "a pen is held for its count by another boat's stroke" {
  expect played("b3-c3 i4-j4", "A:c1 a:d1", "1:d3 2:h4").is_finished()
}

test "a pen that opens too soon starts its count again" {
  expect played("b3-c3", "A:c1 a:d1", "1:d3 1:e3").standing(:alder) == :loose
  expect played("b3-c3", "A:c1 a:d1", "1:d3 1:e3 1:c3").standing(:alder) == :penned
}

test "a family isn't counted again, whether it stays in its pen or is penned anew" {
  game = played("b3-c3", "A:c1 a:d1 B:i1", "1:d3 hold hold 1:e3 1:c3 hold hold")
  expect game.counted == [0, 1] and not game.is_finished()
}

test "two families can be counted in one pen" {
  expect played("b3-c3", "A:c1 B:d1", "1:d3 hold").counted == [0, 1]
}

test "counted birds stay, and get in a boat's way" {
  game = played("b3-c3", "A:c1 A:d1 a:c2 B:i1", "1:d3 hold")
  expect game.counted == [0, 1, 2]
  expect route("1:c2 1:d2").map(stroke => game.allows(stroke)) == [false, true]
}
