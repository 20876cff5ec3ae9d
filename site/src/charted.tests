import ./helpers { drafted, eel_pie, the_seven }
import ./layout { route }
import ./square { square }

test "a route has to finish first on its last stroke, within 60" {
  plan = eel_pie().plan
  expect Charted.checked(" Eel Pie\n", plan, the_seven(holds: 53)) is some(reach)
    and reach.name == "Eel Pie"
    and reach.mark() == 60
  for strokes in [
    the_seven(holds: 54),
    the_seven() + route("hold"),
    route("1:e4 1:f4 1:f3 1:g3 1:f4 1:g4"),
    route(""),
    route("2:e4"),
    route("0:e4"),
    route("1:j2"),
  ] {
    expect Charted.checked("Eel Pie", plan, strokes) is none
  }
}

test "a finish doesn't make up for a fault or a lack" {
  penned = drafted([(:remove, "f4"), (:paint(:bank), "f4 g4")]).plan
  expect Charted.checked("Pound", penned, route("hold hold")) is none
  expect Charted.checked(" ", eel_pie().plan, the_seven()) is none
  expect Charted.checked("Ait", eel_pie().plan.after(:boat(true), square("a1")), the_seven())
    is none
}
