import ./helpers { bays, pond }
import ./layout { lay_out }
import ./square { square }

// Where the first of the birds would flee to.
fn flight(picture: Str, boats: Str, birds: Str) -> Text {
  river = lay_out(picture, boats, birds)
  open_water(river, river.places[0]).name()
}

test "a tie goes to upstream, and then clockwise" {
  // Five squares are all three steps from the boat. Each line blocks the last one's winner.
  expect flight(pond, "b3-c3", "A:d3") == "f3"
  expect flight(pond, "b3-c3", "A:d3 B:f3") == "e4"
  expect flight(pond, "b3-c3", "A:d3 B:f3 B:e4") == "d5"
  expect flight(pond, "b3-c3", "A:d3 B:f3 B:e4 B:d5") == "d1"
  expect flight(pond, "b3-c3", "A:d3 B:f3 B:e4 B:d5 B:d1") == "e2"
}

test "an adult keeps away from every boat" { expect flight(pond, "b3-c3 f4-f5", "A:d3") == "d1" }

test "an adult stays put when nowhere is better" { expect flight(bays, "c3-d3", "A:c1") == "c1" }

test "a short glide beats a long one that's no better" {
  expect flight(bays, "c3-d3", "A:c2") == "c1"
}

test "an adult can't pass through a bird, a boat or the bank" {
  expect flight(bays, "c3-d3", "A:c2 a:c1 a:d2") == "c2"
}

test "a cygnet heads for whichever parent it can get nearest to" {
  river = lay_out(pond, "", "A:a1 A:h3 a:e3")
  expect toward_parents(river, square("e3"), river.places[..2]) == square("g3")
}
