import ./helpers { bays }
import ./layout { lay_out, route }

fn last_news(boats: Str, birds: Str, strokes: Str) -> Text {
  var game = Game(lay_out(bays, boats, birds))
  var news = ""
  for stroke in route(strokes) {
    news = describe(game, game.after(stroke))
    game.play(stroke)
  }

  news
}

test "a count is announced once" {
  expect last_news("b3-c3", "A:c1 a:d1 a:c2", "1:d3 hold")
    == "The Alder family is counted: 1 adult and 2 cygnets."
  expect last_news("b3-c3", "A:c1 a:d1 a:c2", "1:d3 hold hold") == ""
}

test "each way of missing a count is explained" {
  expect last_news("b3-c3", "A:c1", "1:d3 1:e3")
    == "The Alder family's pen was broken before the count."
  expect last_news("b3-c3", "B:i1 B:c1", "1:d3")
    == "The Bulrush family is split, and has to share one pen."
  expect last_news("b3-b4 c5-d5 e4-f4 g3-g4", "A:c1", "hold")
    == "The Alder family has 10 squares, and a pen can have only 8."
}
