import ./helpers { pond }
import ./layout { lay_out, route }

test "a boat turns the way that it's rowed, whichever end leads" {
  var scene = Scene(Game(lay_out(pond, "b3-c3", "")))
  var degrees = List<Int>()
  for stroke in route("1:d3 1:d4 1:c4 1:e4 1:e3 1:f4") {
    scene = scene.after(stroke)
    degrees.push(scene.boat_degrees[0])
  }

  expect degrees == [0, 90, 180, 180, 90, 0]
}

test "a bird faces the way that it swam" {
  scene = Scene(Game(lay_out(pond, "h6-g6", "A:e6")))
  expect scene.faces_left == [false]
  expect scene.after(route("1:f6")[0]).faces_left == [true]
}
