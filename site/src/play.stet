// The state of play, and all that the player can do to it.
import extra/undo
import ./game { Stroke }
import ./reaches { reaches }
import ./scene { Scene }

pub var reach_index = 0
pub var scene = Scene(reaches[0].start())
pub var chosen_boat = 0
var history = undo.History<Scene>.new()

pub live reach = reaches[@reach_index]
pub live game = @scene.game
pub live can_undo = @history.can_undo()

pub fn visit(index: Int) {
  @reach_index = index
  @scene = Scene(reaches[index].start())
  @chosen_boat = 0
  @history.clear()
}

pub fn choose_boat(boat: Int) { @chosen_boat = boat }

pub fn take_stroke(stroke: Stroke) {
  if @game.is_finished() or not @game.allows(stroke) { return }
  @history.change(edit @scene, it => it = it.after(stroke))
}

pub fn take_back() { @history.undo(edit @scene) }

// This is a step like any other, so Undo brings the attempt back.
pub fn restart() {
  start = Scene(@reach.start())
  @history.change(edit @scene, it => it = copy start)
}
