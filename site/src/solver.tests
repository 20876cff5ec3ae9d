import ./helpers { bays }
import ./layout { lay_out, route }

fn start() -> Game { Game(lay_out(bays, "a3-b3", "A:c1 a:d1")) }

test "it finds the shortest finish, when the limit is enough" {
  expect shortest_finish(start(), each(3, 4, 6)) == route("1:c3 1:d3 hold")
  expect shortest_finish(start(), each(0, 1, 2)) is none
}

test "it gives only the strokes that are still to come" {
  var game = start()
  for taken, stroke in route("1:c3 1:d3 hold") {
    game.play(stroke)
    expect shortest_finish(game, 3)?.size == 2 - taken
  }
}
