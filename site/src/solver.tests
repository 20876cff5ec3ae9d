import ./helpers { after_strokes, bays }
import ./layout { lay_out, route }
import ./reaches { reaches }

fn start() -> Game { Game(lay_out(bays, "a3-b3", "A:c1 a:d1")) }

test "the search finds the shortest finish, when the limit is enough" {
  expect shortest_finish(start(), each(3, 4, 6)) == route("1:c3 1:d3 hold")
  expect shortest_finish(start(), each(0, 1, 2)) is none
}

test "the search gives only the strokes that are still to come" {
  var game = start()
  for taken, stroke in route("1:c3 1:d3 hold") {
    game.play(stroke)
    expect shortest_finish(game, 3)?.size == 2 - taken
  }
}

// This tries every boat on every square, and remembers and skips nothing.
fn plain_fewest(game: Game, limit: Int) -> Int? {
  if game.is_finished() { return 0 }
  if limit == 0 { return none }
  var strokes: List<Stroke> = [:hold]
  for to in game.river.chart.water() {
    for boat in 0..game.river.boats.size {
      if game.allows(:row(boat, to)) { strokes.push(:row(boat, to)) }
    }
  }

  strokes.filter_map(stroke => plain_fewest(game.after(stroke), limit - 1)).min().map(it => it + 1)
}

// Random strokes seldom come near a finish, so each game strays from the end of a reach's route.
test "the search agrees with a plain one, one stroke off each route" {
  set_time_limit(120s)
  reach = reaches[each(0..reaches.size)]
  near_end = after_strokes(reach.start(), reach.best_route()[..reach.par() - 3])
  for stray in near_end.allowed_strokes() {
    game = near_end.after(stray)
    expect shortest_finish(game, 4)?.size == plain_fewest(game, 4)
  }
}
