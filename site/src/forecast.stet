// What a stroke would do, drawn before it's taken.
import ./pieces { hull }
import ./reactions { Reaction, alarm_zone }
import ./scene { Scene }
import ./shapes { center_x, center_y, centered_on, middle_of, outline }

// The part that lies on the water, under the boats and the birds.
pub view Zones(outcome: Scene) {
  live pens = outcome.pens()

  if outcome.game.strokes.last() is some(:row(index, _)) {
    boat = outcome.game.river.boats[index]
    (x, y) = middle_of(boat)
    <path class="alarm" d={outline(alarm_zone(outcome.game.river, boat))}/>
    <path
      class="phantom"
      d={hull}
      transform="translate({x} {y}) rotate({outcome.boat_degrees[index]})"
    />
  }
  if not @pens.is_empty() { <path class="future-pen" d={outline(@pens)}/> }
}

pub view Courses(outcome: Scene) {
  for reaction in outcome.reactions if reaction.to != reaction.from {
    bird = outcome.game.river.birds[reaction.bird]
    <g
      class="course family-{bird.family.name}"
      class.drifting={reaction.cause == :drifting}
      role="img"
      aria-label="{bird.title()} will go to {reaction.to.name()}"
    >
      <Arrow reaction={reaction}/>
    </g>
  }
}

// The arrow is drawn pointing right and then turned. It bows a little, to stay clear of the others.
view Arrow(reaction: Reaction) {
  live across = F64(center_x(reaction.to) - center_x(reaction.from))
  live down = F64(center_y(reaction.to) - center_y(reaction.from))
  live tip = (@across * @across + @down * @down).sqrt() - 8.0
  live shaft = "M34 -6Q{(34.0 + @tip) / 2.0} -22 {@tip} -3"
  live head = "M{@tip - 11.0} -19L{@tip} -3l-19 4"

  <g transform="{centered_on(reaction.from)} rotate({@down.atan2(@across).to_degrees()})">
    <path class="edging" d={@shaft + @head}/>
    <path class="shaft" d={@shaft}/>
    <path d={@head}/>
  </g>
}
