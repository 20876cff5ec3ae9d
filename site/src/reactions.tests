import ./helpers { bays, pond }
import ./layout { lay_out }

// Where the birds end up, by tag, if the first boat has just been rowed to where it is.
fn after(picture: Str, boats: Str, birds: Str) -> Text {
  var river = lay_out(picture, boats, birds)
  rowed = copy river.boats.first()
  _ = react(edit river, rowed)
  river.places.map(place => place.name()).join(" ")
}

test "a boat startles the adults within two steps of either end" {
  expect after(pond, "d3-e3", "A:g3") == "i3"
  expect after(pond, "e3-d3", "A:g3") == "i3"
  expect after(pond, "d3-e3", "A:h3 B:g4") == "h3 g4"
}

test "the zone that the forecast draws is the water within two steps" {
  river = lay_out(bays, "a3-b3", "")
  expect alarm_zone(river, river.boats[0]).map(it => it.name()).join(" ")
    == "c2 a3 b3 c3 d3 a4 b4 c4 a5 b5"
}

test "a boat that lies still startles nobody" { expect after(pond, "a1-b1 f3-g3", "A:h3") == "h3" }

test "adults choose in turn, so the first can take the second's square" {
  expect after(pond, "b3-c3", "B:c4") == "e4"
  expect after(pond, "b3-c3", "A:d3 B:c4 C:f3") == "e4 d5 f3"
}

test "birds choose in the order of their tags, however they're listed" {
  expect after(pond, "a3-b3", each("A:c3 B:d3", "B:d3 A:c3")) == "d4 f3"

  // Both cygnets would like e3.
  expect after(pond, "", each("A:j3 a:c3 B:a3 b:g3", "B:a3 b:g3 A:j3 a:c3")) == "j3 e3 a3 f3"
}

test "a cygnet follows its own parent, and has no fear of boats" {
  expect after(pond, "b3-c3", "A:d3 a:d4") == "f3 f4"
  expect after(pond, "b3-c3", "A:f3 a:e3") == "f3 e3"
  expect after(pond, "", "A:j3 a:d3 B:c3") == "j3 f3 c3"
}

test "the current carries a whole line of resting birds by one square" {
  expect after(bays, "", "A:f4 A:e4 a:d4") == "e4 d4 c4"
}

test "a bird doesn't drift in still water, into a boat or off the reach" {
  expect after(bays, "h1-i1 c4-c5", "A:f3 B:d4 C:a4") == "f3 d4 a4"
}

test "a bird that has fled or followed doesn't drift as well" {
  expect after(bays, "b4-c4", "A:d4 a:d5") == "f4 f5"
}

test "a startled adult that stays put holds its place against the current" {
  expect after(bays, "j3-i3 h5-h4", "A:j5") == "j5"
  expect after(bays, "a3-b3 h5-h4", "A:j5") == "i5"
}

const confluence = """
  ##v#######
  <<<<<<<<<<
  ##########
  ##########
  ##########
  ##########
  """

test "where two currents meet, birds try by tag, and one that's blocked waits for the next round" {
  expect after(confluence, "", each("A:c1 B:d2", "B:d2 A:c1")) == "c2 d2"
  expect after(confluence, "", "A:d2 B:c1") == "c2 c1"
  expect after(confluence, "", "A:c1 B:d2 C:c2") == "c2 d2 b2"
  expect after(confluence, "", "A:c1 B:c2 C:d2") == "c1 b2 c2"
}
