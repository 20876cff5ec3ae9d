import ./helpers { bays }
import ./layout { lay_out }
import ./square { square }

test "either end of a boat can lead, and the other follows" {
  var river = lay_out(bays, "b3-c3", "")
  river.row(0, square("c2"))
  expect river.boats == [Boat { stern: square("c3"), bow: square("c2") }]
  river.row(0, square("d3"))
  expect river.boats == [Boat { stern: square("c3"), bow: square("d3") }]
}

test "a boat can't row onto the bank, a bird, a boat or a distant square, or off the reach" {
  river = lay_out(bays, "a3-b3 a4-a5", "A:c3")
  expect river.can_row(0, square("b4"))
  expect not river.can_row(0, square(each("b2", "c3", "a4", "a3", "c4", "d3")))
  expect not river.can_row(0, square("a3").shifted(-1, 0))
  expect not river.can_row(2, square("b4"))
}

test "birds are numbered within their family" {
  river = lay_out(bays, "", "A:a3 a:b3 B:c3 B:d3 b:e3")
  expect river.birds.map(bird => bird.tag()) == ["A1", "A2", "B1", "B2", "B3"]
  expect river.birds.map(bird => bird.is_adult) == [true, false, true, true, false]
}

test "birds are kept in the order of their tags, however they're listed" {
  river = lay_out(bays, "", "C:a3 A:b3 B:c3 c:d3 a:e3")
  expect river.birds.map(bird => bird.title())
    == ["Swan A1", "Cygnet A2", "Swan B1", "Swan C1", "Cygnet C2"]
  expect river.places.map(place => place.name()) == ["b3", "e3", "c3", "a3", "d3"]
}
