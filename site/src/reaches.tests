import ./helpers { after_strokes }
import ./pens { family_pen }
import ./solver { shortest_finish }

test "each reach's route counts every bird, on its last stroke" {
  reach = reaches[each(0..reaches.size)]
  var game = reach.start()
  for stroke in reach.best_route() {
    expect game.allows(stroke) and not game.is_finished()
    game.play(stroke)
  }

  expect game.is_finished() and game.strokes.size == reach.par()
}

test "no family starts in a pen" {
  game = reaches[each(0..reaches.size)].start()
  expect game.families().all(family => family_pen(game.river, family) is none)
}

test "par can't be beaten" {
  set_time_limit(300s)
  reach = reaches[each(0..reaches.size)]
  expect shortest_finish(reach.start(), reach.par() - 1) is none
}

// A search that missed finishes would pass the test above, but not this one.
test "the search finds a finish in par by itself" {
  set_time_limit(600s)
  reach = reaches[each(0..reaches.size)]
  finish = shortest_finish(reach.start(), reach.par()) else []
  expect finish.size == reach.par() and after_strokes(reach.start(), finish).is_finished()
}
