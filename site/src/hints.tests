import test_tabs { css, open_tab }
import ./helpers { after_strokes, boat_place, figures, row, status }
import ./layout
import ./reaches { reaches }

test "following the hints finishes a reach, however it was begun" (which: u8, picks: List<u8>) {
  set_time_limit(120s)
  reach = reaches[Int(which) % reaches.size]
  var game = reach.start()
  for pick in picks {
    allowed = game.allowed_strokes()
    game.play(allowed[Int(pick) % allowed.size])
  }

  for _ in 0..=reach.par() {
    match hint_for(game, reach.best_route()) else break {
      :try_next(stroke) => game.play(stroke)
      :go_back(keep) => game = after_strokes(reach.start(), game.strokes[..keep])
    }
  }

  expect game.is_finished()
}

test "a hint picks the boat and marks the square, until a stroke is taken" with test_tabs {
  tab = open_tab("/")
  tab.click("Reach 2, Shepperton")
  row(tab, layout.route("1:d4 1:e4"))
  tab.click("Hint")
  expect status(tab) == "The Swan Marker would row boat 2 to f4." and figures(tab)[0] == "2"
  expect tab.attribute(css(".hinted"), "aria-label") == "Row to f4"
  tab.click("Row to f4")
  expect tab.count(css(".hinted")) == 0 and not status(tab).contains("Marker")
}

test "off the route, a hint finds a finish that's near" with test_tabs {
  tab = open_tab("/")
  row(tab, layout.route("hold 1:e4 1:f4"))
  tab.press("h")
  expect status(tab) == "The Swan Marker would row boat 1 to g4."
  tab.click("Undo")
  expect not status(tab).contains("Marker")
}

test "far from a finish, a hint offers to go back to the route" with test_tabs {
  tab = open_tab("/")
  row(tab, layout.route("1:e4 1:c4 1:b4 1:b3 1:b2"))
  tab.click("Hint")
  tab.click("Take back 4 strokes")
  expect figures(tab)[0] == "1" and boat_place(tab, 1) == "From d4 to e4"
}
