import ./helpers { charted_from, drafted, eel_pie, the_seven }
import ./layout { lay_out, route }
import ./reaches { reaches }
import ./square { square }

test "a route has to finish first on its last stroke, within 60" {
  plan = eel_pie().plan
  expect Charted.checked(" Eel Pie\n", plan, the_seven(holds: 53)) is some(reach)
    and reach.name == "Eel Pie"
    and reach.mark() == 60
  for strokes in [
    the_seven(holds: 54),
    the_seven() + route("hold"),
    route("1:e4 1:f4 1:f3 1:g3 1:f4 1:g4"),
    route(""),
    route("2:e4"),
    route("0:e4"),
    route("1:j2"),
  ] {
    expect Charted.checked("Eel Pie", plan, strokes) is none
  }
}

test "a finish doesn't make up for a fault or a lack" {
  penned = drafted([(:remove, "f4"), (:paint(:bank), "f4 g4")]).plan
  expect Charted.checked("Pound", penned, route("hold hold")) is none
  expect Charted.checked(" ", eel_pie().plan, the_seven()) is none
  expect Charted.checked("Ait", eel_pie().plan.after(:boat(true), square("a1")), the_seven())
    is none
}

test "a flipped reach is upside down, with its currents, boats, birds and route" {
  flipped = charted_from("Penton Hook").flipped() else panic("it wasn't flipped")
  picture = """
    ##..######
    #...###..#
    <<<.##.v<<
    <<<<##v<<<
    ##.^<<v.##
    ###^<<<###
    """
  expect flipped.plan == Plan(lay_out(picture, "b3-c3 c4-c5", "A:e5 a:e6 a:f5"))
  expect flipped.route == route("hold hold 1:b4 1:c3 2:d4 hold")
}

test "a flipped reach's name keeps 16 characters, trimmed" {
  for (name, wanted) in [
    ("E", "E flipped"),
    ("Eel Pie flipped", "Eel Pie flipped flipped"),
    ("The bend at Old Penton", "The bend at Old flipped"),
    ("E" + "\u{3000}".repeat(22) + "P", "E flipped"),
    ("🦢".repeat(24), "🦢".repeat(16) + " flipped"),
  ] {
    expect eel_pie(name: name).flipped()?.name == wanted
  }
}

test "of the twelve, just Runnymede has a route that doesn't finish upside down" {
  reach = charted_from(reaches[each(0..12)].name)
  expect (reach.flipped() is none) == (reach.name == "Runnymede")
  flipped = reach.flipped() else return
  expect flipped.mark() == reach.mark()
  expect flipped.flipped() is some(back) and back.plan == reach.plan and back.route == reach.route
}

test "a flipped route is cut where it finishes early, and is no use if it ends short of a finish" {
  plan = drafted([(:remove, "f4 f5 f6"), (:paint(:bank), "h2 i3"), (:adult(:alder), "g4")]).plan
  quick = Charted.checked("Fork", plan, route("1:e4 1:f4 1:g4 hold")) else panic("no finish")
  slow = Charted.checked("Fork", plan.flipped(), route("1:e3 1:f3 1:g3 hold 1:f4 1:g4 1:g3 hold"))
    else panic("no finish")
  expect slow.flipped() is some(cut) and cut.plan == plan and cut.route == quick.route
  expect quick.flipped() is none
}
