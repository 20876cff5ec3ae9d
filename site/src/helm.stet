// The buttons that lie over the picture: one on each boat, and one on each square that the chosen
// boat can row to.
import icons { Icon }
import ./chart { Direction }
import ./game { Stroke }
import ./play
import ./river { Boat }
import ./square { Square }

pub view Helm() {
  <div class="helm">
    for i, boat in play.game.river.boats key i {
      <BoatButton index={i} boat={boat}/>
      if i == play.chosen_boat {
        for to in play.game.river.targets(i) key (to.x, to.y) {
          <Target index={i} boat={boat} to={to}/>
        }
      }
    }
  </div>
}

view BoatButton(index: Int, boat: Boat) {
  <button
    class="plain grip"
    aria-label="Boat {index + 1}"
    aria-description="From {boat.stern.name()} to {boat.bow.name()}"
    aria-pressed={index == play.chosen_boat}
    style.grid-column-start={min(boat.bow.x, boat.stern.x) + 1}
    style.grid-column-end={max(boat.bow.x, boat.stern.x) + 2}
    style.grid-row-start={min(boat.bow.y, boat.stern.y) + 1}
    style.grid-row-end={max(boat.bow.y, boat.stern.y) + 2}
    on.click={play.choose_boat(index)}
  ></button>
}

view Target(index: Int, boat: Boat, to: Square) {
  live stroke = Stroke.row(index, to)
  live heading = Direction.all.first_where(it => boat.covers(it.turned(2).from(to)))

  <button
    class="plain target"
    aria-label="Row to {to.name()}"
    style.grid-column-start={to.x + 1}
    style.grid-row-start={to.y + 1}
    class.aimed={play.aim == @stroke}
    on.pointerenter={play.aim_at(@stroke)}
    on.pointerleave={play.look_away(@stroke)}
    on.focus={play.aim_at(@stroke)}
    on.blur={play.look_away(@stroke)}
    on.click={play.take_stroke(@stroke)}
  >
    if @heading is some(heading) {
      <span style.rotate="{heading.degrees}deg"><Icon name={icons.arrow_right}/></span>
    }
  </button>
}
