import ./chart { all_squares }
import ./game { Game }
import ./helpers { after_strokes, drafted }
import ./reaches { reaches }
import ./square { square }

fn tags(draft: Draft) -> Text {
  draft.plan.birds().map(((bird, place)) => "{bird.tag()}:{place.name()}").join(" ")
}

test "a draft of each of the twelve has its start, and is finished by its route" {
  reach = reaches[each(0..reaches.size)]
  start = reach.start().river
  river = Draft(start).plan.river()
  expect (river.chart, river.birds, river.places) == (start.chart, start.birds, start.places)
  expect river.boats.size == start.boats.size
  for i, boat in start.boats {
    expect river.boats[i].covers(boat.bow) and river.boats[i].covers(boat.stern)
  }

  expect after_strokes(Game(river), reach.best_route()).is_finished()
}

test "an edit that would ground or crowd something is refused" {
  (tool, place, fault) = each(
    (Tool.paint(:bank), "f5", Fault.aground),
    (:paint(:bank), "c4", :aground),
    (:paint(:bank), "d4", :aground),
    (:cygnet(:alder), "a1", :aground),
    (:boat(false), "h4", :aground),
    (:boat(false), "j2", :aground),
    (:boat(true), "h6", :aground),
    (:adult(:bulrush), "c4", :crowded),
    (:cygnet(:clover), "f4", :crowded),
    (:boat(false), "e4", :crowded),
    (:boat(true), "d3", :crowded),
    (:adult(:alder), "b2", :too_many_adults),
  )
  var draft = drafted([])
  expect draft.apply(tool, square(place)) == fault and draft == drafted([])
}

test "there's room for a third boat and a fourth cygnet, and no more" {
  var draft = drafted([(:boat(false), "a2 a3"), (:cygnet(:alder), "h2 i2 j2")])
  expect draft.apply(:boat(true), square("e2")) == :too_many_boats
  expect draft.apply(:cygnet(:alder), square("e2")) == :too_many_cygnets
  expect draft.apply(:cygnet(:clover), square("e2")) is none
}

test "boats and birds are numbered as they're placed, adults first and without gaps" {
  draft = drafted([
    (:cygnet(:clover), "j3 j2"),
    (:adult(:clover), "i2"),
    (:boat(true), "e2 a2"),
    (:remove, "d4 f5"),
    (:adult(:alder), "b1"),
  ])
  expect tags(draft) == "A1:f6 A2:b1 A3:f4 C1:i2 C2:j3 C3:j2"
  expect draft.plan.boats.map(it => it.corner.name()) == ["e2", "a2"]
}

test "what a draft lacks is found in order" {
  var draft = drafted([(:remove, "c4 f4 f5 f6"), (:paint(:bank), "f4 g4")])
  expect first_lack("", draft.plan) == :no_name
  for (words, tool, place) in [
    ("The reach needs a boat.", Tool.boat(false), "a2"),
    ("The reach needs a bird.", :adult(:alder), "f5"),
    ("The Alder family is already in a pen.", :cygnet(:clover), "j2"),
    ("Cygnet C1 needs a parent: an adult of the Clover family.", :adult(:clover), "j3"),
    ("The Alder family is already in a pen.", :paint(:up), "f4"),
  ] {
    expect first_lack("Ait", draft.plan)?.words() == words
    expect draft.apply(tool, square(place)) is none
  }

  expect first_lack("Ait", draft.plan) is none
}

test "a name has 1 to 24 characters after trimming" {
  plan = drafted([]).plan
  for name in ["", " \t\u{a0}\u{3000}", "x".repeat(25)] {
    expect first_lack(name, plan) == :no_name
  }

  for name in ["x", " {"x".repeat(24)}\u{a0}", "🦢".repeat(24)] {
    expect first_lack(name, plan) is none
  }
}

// A River panics at anything that's aground, crowded or orphaned, by rules of its own.
test "any draft is saved whole, and can be laid out if it lacks nothing" (edits: List<(Tool, u8)>) {
  var draft = drafted([])
  for (tool, pick) in edits {
    _ = draft.apply(tool, all_squares[Int(pick) % all_squares.size])
  }

  expect json.try_decode<Draft>(json.encode(draft)) == draft
  if first_lack("Ait", draft.plan) is not none { return }
  river = draft.plan.river()
  expect draft.plan.birds().map(it => it.0) == river.birds and Plan(river) == draft.plan
}

test "a saved draft that has a fault can't be read" {
  saved = json.encode(drafted([]))
  expect json.try_decode<Draft>(saved.replace(`"."`, `"#"`)) is none
}

test "any draft upside down has no fault, and lacks just what it did" (edits: List<(Tool, u8)>) {
  var draft = drafted([])
  for (tool, pick) in edits {
    _ = draft.apply(tool, all_squares[Int(pick) % all_squares.size])
  }

  flipped = draft.plan.flipped()
  expect flipped.fault() is none and first_lack("Ait", flipped) == first_lack("Ait", draft.plan)
  expect flipped.birds().map(it => it.0) == draft.plan.birds().map(it => it.0)
}
