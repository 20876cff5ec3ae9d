// The attempt that's on show, its Undo, and the ways to go to another.
import extra/undo
import ./aiming
import ./attempt { Attempt }
import ./draft { first_lack }
import ./draft_state
import ./game { Stroke }
import ./logbook_state
import ./mooring
import ./notice
import ./reaches { reaches }
import ./shelf { Listing }
import ./shelf_state
import ./venue { Venue }
import ./verdict { Verdict }

// An attempt, with its verdict if it's finished. Undo brings the two back together.
data Position { attempt: Attempt, verdict: Verdict? = none }

var position = resumed(mooring.venue)
var history = undo.History<Position>.new()

pub live attempt = @position.attempt
pub live verdict = @position.verdict
pub live venue = @attempt.venue
pub live is_trial = @venue is :trial(_)
pub live reach_index: Int? = reaches.find_where(reach => @venue == :thames(reach))

// This has the newest mark, which may have been lowered since the attempt began.
pub live listing: Listing? = match @venue {
  :thames(_) => none
  :listed(reach) => shelf_state.shelf.find(reach.plan)
  :trial(draft) => shelf_state.shelf.find(draft.plan)
}

pub live scene = @attempt.scene
pub live game = @scene.game
pub live can_undo = @history.can_undo() or not @game.strokes.is_empty()

// It may have been removed in this tab or in another.
task leave_removed_reach {
  run while @venue is :listed(_) and @listing is none

  start_at(resumed(:thames(reaches[0])))
}

pub fn visit(place: Venue) { go_to(resumed(place)) }

// Goes to the reach that a trial has been listed as, with the finish still on show.
pub fn visit_finish(finished: Attempt, verdict: Verdict) {
  go_to(Position { attempt: finished, verdict })
}

pub fn chart() {
  leave_position()
  draft_state.open(@venue.start().river)
  if @is_trial { start_at(resumed(mooring.venue)) }
}

pub fn try_draft() {
  draft = draft_state.shown else return
  if first_lack(draft.name, draft.plan) is some(lack) { return notice.say(lack.words()) }
  start_at(resumed(:trial(draft)))
  draft_state.close()
}

fn resumed(place: Venue) -> Position { Position { attempt: logbook_state.resume(place) } }

fn go_to(take first: Position) {
  draft_state.close()
  start_at(first)
  mooring.save()
}

// Shows another attempt, with a history of its own.
fn start_at(take first: Position) {
  leave_position()
  @position = first
  @history.clear()
  aiming.choose_boat(0)
  mooring.move_to(copy @venue)
}

pub fn can_take(stroke: Stroke) -> Bool { @game.allows(stroke) and not @game.is_finished() }

// Makes and logs a step that leaves the attempt unfinished.
pub fn advance(next: Attempt) {
  step_to(Position { attempt: next })
  log(next)
}

pub fn show_finish(finished: Attempt, verdict: Verdict) {
  step_to(Position { attempt: finished, verdict })
}

fn step_to(take next: Position) {
  leave_position()
  @history.record(replace(edit @position, next))
}

// Another tab may have gone elsewhere since, so this saves the mooring too.
pub fn log(current: Attempt) {
  logbook_state.keep(current)
  if current.venue is not :trial(_) { mooring.save() }
}

pub fn take_back() {
  leave_position()
  if not @can_undo { return }

  // The history doesn't have the strokes that an attempt was resumed with.
  if not @history.undo(edit @position) {
    @position = Position { attempt: @attempt.rewound_to(@game.strokes.size - 1) }
  }

  log(copy @attempt)
}

// This is a step like any other, so Undo brings the attempt back.
pub fn rewind_to(keep: Int) {
  leave_position()
  if keep != @game.strokes.size { advance(@attempt.rewound_to(keep)) }
}

pub fn restart() { rewind_to(0) }

// An aim, a hint or a notice is only good for the position that it was made in.
fn leave_position() {
  notice.clear()
  aiming.clear()
}
