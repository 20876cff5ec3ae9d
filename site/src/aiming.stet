// What the player has in mind for the next stroke: a boat, an aim and a hint.
import ./game { Stroke }
import ./hints { Hint, hint_for }
import ./notice
import ./play

pub var chosen_boat = 0

// The stroke that the player is thinking about.
pub var aim: Stroke? = none
pub var hint: Hint? = none

pub live outcome = @aim.map(stroke => play.scene.after(stroke))

pub fn choose_boat(boat: Int) {
  if boat >= play.game.river.boats.size { return }
  @aim = none
  @chosen_boat = boat
}

pub fn aim_at(stroke: Stroke) {
  @aim = if play.can_take(stroke) { stroke } else { none }
}

// Aims at a stroke and gives its button the focus, so that Enter takes it.
pub fn focus_on(stroke: Stroke) {
  Window.focus(button_id(stroke))
  aim_at(stroke)
}

pub fn button_id(stroke: Stroke) -> HtmlName {
  :row(_, to) = stroke else return "hold-water"
  "target-{to.x}-{to.y}"
}

// The pointer may leave one square after the keys have already aimed at another.
pub fn look_away(stroke: Stroke) {
  if @aim == stroke { @aim = none }
}

pub fn ask_for_hint() {
  route = match play.venue {
    :thames(reach) => reach.best_route()
    :listed(_) => play.listing?.reach.route else return
    :trial(_) => return
  }

  notice.clear()
  @hint = hint_for(play.game, route)
  some(:try_next(stroke)) = @hint else return
  if stroke is :row(boat, _) { choose_boat(boat) }
  focus_on(stroke)
}

pub fn clear() { (@aim, @hint) = (none, none) }
