// The buttons that lie over the picture: one on each boat, and one on each square that the chosen
// boat can row to.
import icons { Icon }
import ./aiming
import ./chart { Direction }
import ./game { Stroke }
import ./plan { berth_of }
import ./play
import ./pull { Grip, Point, pulled_to }
import ./river { Boat }
import ./rowing
import ./square { Square }
import ./stroke_button { StrokeButton }

pub view Helm() {
  <div class="helm over-river">
    for i, boat in play.game.river.boats key i {
      <BoatButton index={i} boat={boat}/>
      if i == aiming.chosen_boat {
        for to in play.game.river.targets(i) key (to.x, to.y) {
          <Target index={i} boat={boat} to={to}/>
        }
      }
    }
  </div>
}

view BoatButton(index: Int, boat: Boat) {
  var grip: Grip? = none
  var pulled: Stroke? = none
  live berth = berth_of(boat)
  live corner = @berth.corner
  live wide = if @berth.is_upright { 1 } else { 2 }
  live tall = 3 - @wide

  fn grab(event: PointerEvent) {
    aiming.choose_boat(index)
    @grip = if event.button == 0 { Grip(event) } else { none }
    @pulled = none
  }

  fn drag(event: PointerEvent) {
    if @grip?.landing.id != event.id { return }
    if edit @grip is some(held) { held.follow(event) }
    if @grip?.is_dragging != true { return }
    x = 100.0 * (F64(@corner.x) + event.x / event.width * F64(@wide))
    y = 100.0 * (F64(@corner.y) + event.y / event.height * F64(@tall))
    if @pulled is some(stroke) { aiming.look_away(stroke) }
    @pulled = pulled_to(boat, Point(x, y)).map(to => Stroke.row(index, to))
    if @pulled is some(stroke) { aiming.aim_at(stroke) }
  }

  // A hint, a key or another finger may have aimed since the boat was grabbed.
  fn let_go(event: PointerEvent, is_canceled: Bool = false) {
    if @grip?.landing.id != event.id { return }
    @grip = none
    stroke = @pulled.take() else return
    if aiming.aim != stroke { return }
    if is_canceled { aiming.look_away(stroke) } else { rowing.take_stroke(stroke) }
  }

  <button
    class="plain grip"
    aria-label="Boat {index + 1}"
    aria-description="From {boat.stern.name()} to {boat.bow.name()}"
    aria-pressed={index == aiming.chosen_boat}
    style.grid-column-start={@corner.x + 1}
    style.grid-column-end={@corner.x + 1 + @wide}
    style.grid-row-start={@corner.y + 1}
    style.grid-row-end={@corner.y + 1 + @tall}
    on.click={aiming.choose_boat(index)}
    on.pointerdown={grab(event)}
    on.pointermove={drag(event)}
    on.pointerup={let_go(event)}
    on.pointercancel={let_go(event, is_canceled: true)}
  ></button>
}

view Target(index: Int, boat: Boat, to: Square) {
  live stroke = Stroke.row(index, to)
  live is_hinted = aiming.hint == :try_next(@stroke)
  live heading = Direction.all.first_where(it => boat.covers(it.turned(2).from(to)))

  <StrokeButton
    stroke={@stroke}
    class="plain target"
    aria-label="Row to {to.name()}"
    style.grid-column-start={to.x + 1}
    style.grid-row-start={to.y + 1}
    class.hinted={@is_hinted}
    class.aimed={aiming.aim == @stroke}
  >
    if @heading is some(heading) {
      <span style.rotate="{heading.degrees}deg"><Icon name={icons.arrow_right}/></span>
    }
  </StrokeButton>
}
