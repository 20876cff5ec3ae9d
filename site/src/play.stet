// The state of play, and all that the player can do to it.
import extra/undo
import ./aiming
import ./attempt { Attempt }
import ./charted { Charted, longest_route }
import ./draft { Draft, first_lack }
import ./draft_state
import ./game { Stroke }
import ./ledger_state
import ./logbook_state
import ./mooring
import ./notice
import ./reaches { reaches }
import ./shelf { Arrival, Listing }
import ./shelf_state
import ./turns { Turn, in_turn }
import ./venue { Venue }

var attempt = logbook_state.resume(mooring.venue)
var history = undo.History<Attempt>.new()

pub live venue = @attempt.venue
pub live is_trial = @venue is :trial(_)
pub live reach_index: Int? = reaches.find_where(reach => @venue == :thames(reach))

// This has the newest mark, which may have been lowered since the attempt began.
pub live listing: Listing? = match @venue {
  :thames(_) => none
  :listed(reach) => shelf_state.shelf.find(reach.plan)
  :trial(draft) => shelf_state.shelf.find(draft.plan)
}

pub live arrival = @attempt.arrival
pub live scene = @attempt.scene
pub live game = @scene.game
pub live can_undo = @history.can_undo() or not @game.strokes.is_empty()

// It may have been removed in this tab or in another.
task leave_removed_reach {
  run while @venue is :listed(_) and @listing is none

  show(:thames(reaches[0]))
}

fn show(place: Venue) {
  leave_position()
  @attempt = logbook_state.resume(place)
  aiming.choose_boat(0)
  @history.clear()
  mooring.move_to(place)
}

pub fn visit(place: Venue) {
  draft_state.close()
  show(place)
  mooring.save()
}

pub fn chart() {
  leave_position()
  draft_state.open(@venue.start().river)
  if @is_trial { show(copy mooring.venue) }
}

pub fn try_draft() {
  draft = draft_state.shown else return
  if first_lack(draft.name, draft.plan) is some(lack) { return notice.say(lack.words()) }
  show(:trial(draft))
  draft_state.close()
}

pub fn can_take(stroke: Stroke) -> Bool { @game.allows(stroke) and not @game.is_finished() }

pub fn take_stroke(stroke: Stroke) {
  if not can_take(stroke) { return }
  if @venue is not :thames(_) and @game.after(stroke).is_finished() {
    return finish_own_reach(copy @attempt, stroke)
  }

  advance(stroke)
  if @venue is :thames(_) and @game.is_finished() { ledger_state.enter(copy @attempt) }
}

fn advance(stroke: Stroke) {
  leave_position()
  @history.change(edit @attempt, it => it.play(stroke))
  log_attempt()
}

// The last stroke waits for the tab's turn too, so that no finish is shown before it's entered.
action finish_own_reach(before: Attempt, stroke: Stroke) {
  queue if running

  await in_turn(turn => {
    if @attempt != before { return }

    // This comes first, since a trial's finish mustn't be logged over a listed reach's attempt.
    advance(stroke)
    if before.venue is :listed(reach) {
      mark = shelf_state.enter(turn, reach.plan, copy @game.strokes)
      @attempt.arrival = mark.map(it => Arrival.again(it))
    } else if before.venue is :trial(draft) {
      finish_trial(turn, draft)
    }
  })
}

// Another tab may have gone elsewhere since, so this saves the mooring too.
fn log_attempt() {
  logbook_state.keep(copy @attempt)
  if not @is_trial { mooring.save() }
}

fn finish_trial(turn: Turn, draft: Draft) {
  if @game.strokes.size > longest_route { return }
  reach =
    Charted.checked(draft.name, draft.plan, @game.strokes) else panic("the trial isn't a finish")
  reception = shelf_state.add(turn, reach)
  if shelf_state.shelf.find(reach.plan)?.reach is some(listed) {
    // The finish stays on show, but now as one of the listed reach.
    visit(:listed(listed))
    @attempt = Attempt(:listed(listed))
    for stroke in reach.route { @attempt.play(stroke) }
    _ = shelf_state.enter(turn, reach.plan, reach.route)

    // If the list couldn't be saved, the draft is all that will outlast the page.
    if shelf_state.is_saved { draft_state.discard_if_still(draft) }
  }

  @attempt.arrival = reception
}

pub fn take_back() {
  leave_position()
  if not @can_undo { return }

  // The history doesn't have the strokes that an attempt was resumed with.
  if not @history.undo(edit @attempt) { @attempt.rewind_to(@game.strokes.size - 1) }
  log_attempt()
}

// This is a step like any other, so Undo brings the attempt back.
pub fn rewind_to(keep: Int) {
  leave_position()
  if keep == @game.strokes.size { return }
  @history.change(edit @attempt, it => it.rewind_to(keep))
  log_attempt()
}

pub fn restart() { rewind_to(0) }

// An aim, a hint or a notice is only good for the position that it was made in.
fn leave_position() {
  notice.clear()
  aiming.clear()
}
