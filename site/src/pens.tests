import ./helpers { bays, pond }
import ./layout { lay_out }

// The squares of the Alder family's pen.
fn pen_of(picture: Str, boats: Str, birds: Str) -> Text? {
  pen = try family_pen(lay_out(picture, boats, birds), :alder)
  pen.map(square => square.name()).sorted().join(" ")
}

test "a boat across the mouth of a bay makes a pen" {
  expect pen_of(bays, "c3-d3", "A:c1 a:d2") == "c1 c2 d1 d2"
  expect pen_of(bays, "b3-c3", "A:c1 a:d2") is none
}

test "a family isn't penned while one of them is outside" {
  expect pen_of(bays, "c3-d3", "A:c1 A:d1 a:e3") is none
  expect pen_of(bays, "c3-d3", "A:e3 A:d1 a:c1") is none
}

test "a family isn't penned while it's split between two pens" {
  expect pen_of(bays, "c3-d3 h3-i3", "A:c1") is not none
  expect pen_of(bays, "c3-d3 h3-i3", "A:h1") is not none
  expect pen_of(bays, "c3-d3 h3-i3", "A:c1 a:h1") is none
}

test "another family's bird may share the pen, but it can't stop a gap" {
  expect pen_of(bays, "c3-d3", "A:c1 B:d2") is not none
  expect pen_of(bays, "b3-c3", "A:c1 B:d3") is none
}

test "corners that touch leave no gap" {
  expect pen_of(bays, "e3-e4 f5-g5 h3-h4", "A:f3") == "f3 f4 g3 g4"
}

test "the end of the reach is no wall" { expect pen_of(pond, "a2-b2 c1-c2", "A:a1") is none }

test "a pen has at most eight squares" {
  expect pen_of(pond, "b1-b2 c3-d3 e3-f3 g1-g2", "A:c1") == "c1 c2 d1 d2 e1 e2 f1 f2"
  expect pen_of(pond, "b1-b2 c3-d3 e3-f3 g2-g3 h1-h2", "A:c1") is none
}

test "a family that isn't on the river has no pen" { expect pen_of(bays, "c3-d3", "B:c1") is none }
