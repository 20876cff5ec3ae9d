// "Your reaches", as it's saved.
import storage
import ./charted { Charted }
import ./game { Stroke }
import ./logbook_state
import ./plan { Plan }
import ./shelf { Arrival, Shelf }
import ./turns { Turn, list_key }

live saved_shelf = storage.slot(list_key, Shelf(), from_text: Shelf.from_text)

pub live shelf = @saved_shelf.value
pub live is_damaged = @saved_shelf.is_unreadable or @shelf.is_salvaged
pub live is_saved = not @saved_shelf.has_failed

// This is none if there's no room.
pub fn add(_turn: Turn, reach: Charted) -> Arrival? {
  claim if result is some(it) { it.reach.plan == reach.plan }

  @saved_shelf.change(it => it.add(reach))
}

// Returns the mark as it stood before this finish.
pub fn enter(_turn: Turn, plan: Plan, route: [Stroke]) -> Int? {
  @saved_shelf.change(it => it.enter(plan, route))
}

pub fn remove(_turn: Turn, reach: Charted) {
  // Another tab may have removed it already, and listed its river under another name.
  @saved_shelf.read_again()
  if not @shelf.lists(reach) { return }
  @saved_shelf.change(it => it.remove(reach.plan))
  logbook_state.forget(reach)
}
