// The state of play, and all that the player can do to it.
import storage
import extra/undo
import ./attempt { Attempt }
import ./desk
import ./game { Stroke }
import ./hints { Hint, hint_for }
import ./ledger { Ledger }
import ./logbook { Logbook }
import ./notice
import ./reaches { reaches }

live saved_ledger = storage.slot("ledger", Ledger(), from_text: Ledger.from_text)
live saved_logbook = storage.slot("logbook", Logbook(), from_text: Logbook.from_text)

// This is only read as the page opens, so that another tab can't change the reach under the player.
live last_visited = storage.slot("reach", "")

var attempt = @saved_logbook.value.resume(
  reaches.first_where(it => it.name == @last_visited.value) else reaches[0]
)

pub var chosen_boat = 0

// The stroke that the player is thinking about.
pub var aim: Stroke? = none
pub var hint: Hint? = none
var history = undo.History<Attempt>.new()

pub live ledger = @saved_ledger.value
pub live is_ledger_damaged = @saved_ledger.is_unreadable or @ledger.is_salvaged
pub live reach = @attempt.reach
pub live reach_index: Int = reaches.find(@reach) else panic("no such reach")
pub live scene = @attempt.scene
pub live game = @scene.game
pub live outcome = @aim.map(stroke => @scene.after(stroke))
pub live can_undo = @history.can_undo() or not @game.strokes.is_empty()

pub fn visit(index: Int) {
  desk.close()
  forget_plans()
  @attempt = @saved_logbook.value.resume(reaches[index])
  @chosen_boat = 0
  @history.clear()
  remember_reach()
}

pub fn chart() {
  forget_plans()
  desk.open(@reach.start().river)
}

fn remember_reach() { @last_visited.set(@reach.name) }

pub fn choose_boat(boat: Int) {
  if boat >= @game.river.boats.size { return }
  @aim = none
  @chosen_boat = boat
}

pub fn can_take(stroke: Stroke) -> Bool { @game.allows(stroke) and not @game.is_finished() }

pub fn aim_at(stroke: Stroke) {
  @aim = if can_take(stroke) { stroke } else { none }
}

// Aims at a stroke and gives its button the focus, so that Enter takes it.
pub fn focus_on(stroke: Stroke) {
  Window.focus(button_id(stroke))
  aim_at(stroke)
}

pub fn button_id(stroke: Stroke) -> HtmlName {
  :row(_, to) = stroke else return "hold-water"
  "target-{to.x}-{to.y}"
}

// The pointer may leave one square after the keys have already aimed at another.
pub fn look_away(stroke: Stroke) {
  if @aim == stroke { @aim = none }
}

pub fn take_stroke(stroke: Stroke) {
  if not can_take(stroke) { return }
  forget_plans()
  @history.change(edit @attempt, it => it.play(stroke))
  if @game.is_finished() { enter_in_ledger(copy @attempt) }
  log_attempt()
}

// Another tab may have gone elsewhere since, so this marks the reach too.
fn log_attempt() {
  current = copy @attempt
  @saved_logbook.change(it => it.keep(current))
  remember_reach()
}

fn enter_in_ledger(finished: Attempt) {
  claim Ledger.enter(_, finished) called

  @saved_ledger.change(it => it.enter(finished))
}

pub fn take_back() {
  forget_plans()
  if not @can_undo { return }

  // The history doesn't have the strokes that an attempt was resumed with.
  if not @history.undo(edit @attempt) { @attempt.rewind_to(@game.strokes.size - 1) }
  log_attempt()
}

// This is a step like any other, so Undo brings the attempt back.
pub fn rewind_to(keep: Int) {
  forget_plans()
  if keep == @game.strokes.size { return }
  @history.change(edit @attempt, it => it.rewind_to(keep))
  log_attempt()
}

pub fn restart() { rewind_to(0) }

pub fn ask_for_hint() {
  @hint = hint_for(@game, @reach.best_route())
  some(:try_next(stroke)) = @hint else return
  if stroke is :row(boat, _) { choose_boat(boat) }
  focus_on(stroke)
}

// An aim, a hint or a notice is only good for the position that it was made in.
fn forget_plans() {
  notice.clear()
  @aim = none
  @hint = none
}
