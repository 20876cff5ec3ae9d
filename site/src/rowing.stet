// Taking a stroke. If it's the last, the finish is entered and then shown with its verdict.
import ./attempt { Attempt }
import ./charted { Charted, longest_route }
import ./draft { Draft }
import ./draft_state
import ./game { Stroke }
import ./ledger_state
import ./play
import ./shelf_state
import ./turns { Turn, in_turn }
import ./verdict { Verdict }

pub fn take_stroke(stroke: Stroke) {
  if not play.can_take(stroke) { return }
  var next = copy play.attempt
  next.play(stroke)
  if not next.scene.game.is_finished() { return play.advance(next) }
  :thames(reach) = next.venue else return finish_own_reach(copy play.attempt, next)
  play.log(next)
  ledger_state.enter(next)
  play.show_finish(next, :against_par(reach.par()))
}

// This finish changes the list, so its last stroke waits for the tab's turn. It isn't taken if the
// attempt has changed by then.
action finish_own_reach(before: Attempt, finished: Attempt) {
  queue if running

  await in_turn(turn => {
    if play.attempt != before { return }
    if finished.venue is :listed(reach) { finish_listed(turn, finished, reach) }
    if finished.venue is :trial(draft) { finish_trial(turn, finished, draft) }
  })
}

fn finish_listed(turn: Turn, finished: Attempt, reach: Charted) {
  play.log(finished)
  mark = shelf_state.enter(turn, reach.plan, finished.scene.game.strokes)
  play.show_finish(finished, mark.map(it => Verdict.against_mark(it)) else :removed)
}

// This isn't logged, so a reach that was already listed keeps its unfinished attempt.
fn finish_trial(turn: Turn, finished: Attempt, draft: Draft) {
  proved require finished.venue == :trial(draft)

  route = finished.scene.game.strokes
  if route.size > longest_route { return play.show_finish(finished, :too_long) }
  reach = Charted.checked(draft.name, draft.plan, route) else panic("the trial isn't a finish")
  arrival = shelf_state.add(turn, reach) else return play.show_finish(finished, :no_room)
  verdict = arrival.earlier_mark.map(it => Verdict.against_mark(it)) else :sets_mark
  play.visit_finish(finished.listed_as(arrival.reach), verdict)
  _ = shelf_state.enter(turn, reach.plan, route)

  // If the list couldn't be saved, the draft is all that will outlast the page.
  if shelf_state.is_saved { draft_state.discard_if_still(draft) }
}
