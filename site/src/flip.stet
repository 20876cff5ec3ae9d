// Listing a reach upside down.
import ./charted { Charted }
import ./draft_state
import ./mooring
import ./play
import ./shelf_state
import ./turns { Turn }

pub type Refusal = no_room | no_finish(name: Text)

// Lists the flipped reach and shows it, or says why not.
pub fn visit_flipped(turn: Turn, reach: Charted) -> Refusal? {
  // It saves neither the draft, nor a best, nor an attempt.
  claim never uses Storage.set except [shelf_state.add, draft_state.close, mooring.save]

  listed = if reach.flipped() is some(flipped) {
    shelf_state.add(turn, flipped)?.reach else return :no_room
  } else {
    // This route is no use upside down, but the flipped reach may be listed with another.
    shelf_state.shelf.find(reach.plan.flipped())?.reach else return :no_finish(reach.name)
  }

  play.visit(:listed(listed))
  none
}
