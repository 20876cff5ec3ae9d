// The picture of the reach.
import ./forecast
import ./pieces { Skiff, Swan }
import ./scene { Scene }
import ./scenery { Scenery }
import ./shapes { center_x, center_y, middle_of, outline }

// `outcome` is what would follow from the stroke that the player is thinking about.
pub view Board(scene: Scene, outcome: Scene?, chosen_boat: Int) {
  live pens = scene.pens()

  <svg viewBox="-40 -50 1080 700" role="group" aria-label="The river">
    <g aria-hidden="true"><Scenery chart={scene.game.river.chart}/></g>
    if not @pens.is_empty() { <path class="pen" d={outline(@pens)}/> }
    if outcome is some(next) { <forecast.Zones outcome={next}/> }
    <Boats scene={scene} chosen={chosen_boat}/>
    <Birds scene={scene}/>
    if outcome is some(next) { <forecast.Courses outcome={next}/> }
  </svg>
}

view Boats(scene: Scene, chosen: Int) {
  for i, boat in scene.game.river.boats key i {
    (x, y) = middle_of(boat)
    strokes = scene.game.strokes.count(stroke => stroke is :row(rowed, _) and rowed == i)
    <g class="boat" aria-hidden="true" style.translate="{x}px {y}px">
      <Skiff
        number={i + 1}
        degrees={scene.boat_degrees[i]}
        strokes={strokes}
        is_chosen={i == chosen}
      />
    </g>
  }
}

view Birds(scene: Scene) {
  for i, bird in scene.game.river.birds key i {
    place = scene.game.river.places[i]
    <g
      class="bird family-{bird.family.name}"
      class.cygnet={not bird.is_adult}
      role="img"
      aria-label="{bird.title()} at {place.name()}"
      style.translate="{center_x(place)}px {center_y(place)}px"
    >
      <Swan bird={bird} faces_left={scene.faces_left[i]} is_counted={scene.game.counted.has(i)}/>
    </g>
  }
}
