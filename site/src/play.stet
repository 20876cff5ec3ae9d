// The state of play, and all that the player can do to it.
import storage
import extra/undo
import ./game { Stroke }
import ./hints { Hint, hint_for }
import ./ledger { Ledger }
import ./reaches { reaches }
import ./scene { Scene }

live saved_ledger = storage.slot("ledger", Ledger())

// This is only read as the page opens, so that another tab can't change the reach under the player.
live last_visited = storage.slot("reach", "")

pub var reach_index: Int = reaches.find_where(it => it.name == @last_visited.value) else 0
pub var scene = Scene(reaches[@reach_index].start())
pub var chosen_boat = 0

// The stroke that the player is thinking about.
pub var aim: Stroke? = none
pub var hint: Hint? = none
var history = undo.History<Scene>.new()

pub live ledger = @saved_ledger.value
pub live reach = reaches[@reach_index]
pub live game = @scene.game
pub live outcome = @aim.map(stroke => @scene.after(stroke))
pub live can_undo = @history.can_undo()

pub fn visit(index: Int) {
  forget_plans()
  @reach_index = index
  @scene = Scene(reaches[index].start())
  @chosen_boat = 0
  @history.clear()
  @last_visited.set(reaches[index].name)
}

pub fn choose_boat(boat: Int) {
  if boat >= @game.river.boats.size { return }
  @aim = none
  @chosen_boat = boat
}

pub fn can_take(stroke: Stroke) -> Bool { @game.allows(stroke) and not @game.is_finished() }

pub fn aim_at(stroke: Stroke) {
  @aim = if can_take(stroke) { stroke } else { none }
}

// The pointer may leave one square after the keys have already aimed at another.
pub fn look_away(stroke: Stroke) {
  if @aim == stroke { @aim = none }
}

pub fn take_stroke(stroke: Stroke) {
  if not can_take(stroke) { return }
  forget_plans()
  @history.change(edit @scene, it => it = it.after(stroke))
  if @game.is_finished() { enter_in_ledger(copy @reach.name, u32(@game.strokes.size)) }
}

fn enter_in_ledger(name: Str, strokes: u32) { @saved_ledger.change(it => it.record(name, strokes)) }

pub fn take_back() {
  forget_plans()
  @history.undo(edit @scene)
}

// This is a step like any other, so Undo brings the attempt back.
pub fn rewind_to(keep: Int) {
  forget_plans()
  var earlier = Scene(@reach.start())
  for stroke in @game.strokes[..keep] { earlier = earlier.after(stroke) }
  @history.change(edit @scene, it => it = copy earlier)
}

pub fn restart() { rewind_to(0) }

pub fn ask_for_hint() {
  @hint = hint_for(@game, @reach.best_route())
  some(:try_next(stroke)) = @hint else return
  if stroke is :row(boat, _) { choose_boat(boat) }
  aim_at(stroke)
}

// An aim or a hint is only good for the position that it was made in.
fn forget_plans() {
  @aim = none
  @hint = none
}
