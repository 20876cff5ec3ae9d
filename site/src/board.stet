// The picture of the reach.
import ./chart { Chart }
import ./forecast
import ./pieces { Skiff, Swan }
import ./plan { Plan }
import ./river { Bird, Boat }
import ./scene { Scene, first_degrees, first_faces_left }
import ./scenery { Scenery }
import ./shapes { center_x, center_y, middle_of, outline }
import ./square { Square }

// `outcome` is what would follow from the stroke that the player is thinking about.
pub view Board(scene: Scene, outcome: Scene?, chosen_boat: Int) {
  live pens = scene.pens()

  <Picture chart={scene.game.river.chart}>
    if not @pens.is_empty() { <path class="pen" d={outline(@pens)}/> }
    if outcome is some(next) { <forecast.Zones outcome={next}/> }
    <Boats scene={scene} chosen={chosen_boat}/>
    <Birds scene={scene}/>
    if outcome is some(next) { <forecast.Courses outcome={next}/> }
  </Picture>
}

// Each piece is keyed by its square, so that none glides to another's place when they're
// renumbered.
pub view DraftBoard(plan: Plan) {
  <Picture chart={plan.chart()}>
    for i, berth in plan.boats key (berth.corner.x, berth.corner.y) {
      <BoatAt boat={berth.boat()}>
        <Skiff number={i + 1} degrees={first_degrees(berth.boat())} strokes={0} is_chosen={false}/>
      </BoatAt>
    }
    for (bird, place) in plan.birds() key (place.x, place.y) {
      <BirdAt bird={bird} place={place}>
        <Swan bird={bird} faces_left={first_faces_left(bird)} is_counted={false}/>
      </BirdAt>
    }
  </Picture>
}

view Picture(chart: Chart, children: view()) {
  <svg viewBox="-40 -50 1080 700" role="group" aria-label="The river">
    <g aria-hidden="true"><Scenery chart={chart}/></g>
    children()
  </svg>
}

view Boats(scene: Scene, chosen: Int) {
  for i, boat in scene.game.river.boats key i {
    strokes = scene.game.strokes.count(stroke => stroke is :row(rowed, _) and rowed == i)
    <BoatAt boat={boat}>
      <Skiff
        number={i + 1}
        degrees={scene.boat_degrees[i]}
        strokes={strokes}
        is_chosen={i == chosen}
      />
    </BoatAt>
  }
}

view BoatAt(boat: Boat, children: view()) {
  live middle = middle_of(boat)

  <g class="boat" aria-hidden="true" style.translate="{@middle.0}px {@middle.1}px">children()</g>
}

view Birds(scene: Scene) {
  for i, bird in scene.game.river.birds key i {
    <BirdAt bird={bird} place={scene.game.river.places[i]}>
      <Swan bird={bird} faces_left={scene.faces_left[i]} is_counted={scene.game.counted.has(i)}/>
    </BirdAt>
  }
}

view BirdAt(bird: Bird, place: Square, children: view()) {
  <g
    class="bird family-{bird.family.name}"
    class.cygnet={not bird.is_adult}
    role="img"
    aria-label="{bird.title()} at {place.name()}"
    style.translate="{center_x(place)}px {center_y(place)}px"
  >
    children()
  </g>
}
