// The picture of the reach.
import ./pieces { Skiff, Swan }
import ./scene { Scene }
import ./scenery { Scenery }
import ./shapes { center_x, center_y, outline }

pub view Board(scene: Scene, chosen_boat: Int) {
  live pens = scene.pens()

  <svg viewBox="-40 -50 1080 700" role="group" aria-label="The river">
    <g aria-hidden="true"><Scenery chart={scene.game.river.chart}/></g>
    if not @pens.is_empty() { <path class="pen" d={outline(@pens)}/> }
    <Boats scene={scene} chosen={chosen_boat}/>
    <Birds scene={scene}/>
  </svg>
}

view Boats(scene: Scene, chosen: Int) {
  for i, boat in scene.game.river.boats key i {
    x = (center_x(boat.bow) + center_x(boat.stern)) / 2
    y = (center_y(boat.bow) + center_y(boat.stern)) / 2
    strokes = scene.game.strokes.count(stroke => stroke is :row(rowed, _) and rowed == i)
    <g class="boat" aria-hidden="true" style.translate="{x}px {y}px">
      <Skiff
        number={i + 1}
        degrees={scene.boat_degrees[i]}
        strokes={strokes}
        is_chosen={i == chosen}
      />
    </g>
  }
}

view Birds(scene: Scene) {
  for i, bird in scene.game.river.birds key i {
    place = scene.game.river.places[i]
    <g
      class="bird family-{bird.family.name}"
      class.cygnet={not bird.is_adult}
      role="img"
      aria-label="{bird.title()} at {place.name()}"
      style.translate="{center_x(place)}px {center_y(place)}px"
    >
      <Swan bird={bird} faces_left={scene.faces_left[i]} is_counted={scene.game.counted.has(i)}/>
    </g>
  }
}
