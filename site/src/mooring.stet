// The reach that this tab comes back to, after a trial or a reload.
import storage
import ./reaches { reaches }
import ./shelf_state
import ./venue { Venue }

// The key of the reach that any tab last went to or rowed.
live last_visited = storage.slot("reach", "")

// The key of the reach that a link brought to this tab, or "" once it has gone to another. Tabs
// that were opened together each come back to their own.
live pinned = storage.slot("linked-reach", "", area: :session)

// The saves are only read as the page opens, so that another tab can't change the reach under the
// player.
pub var venue =
  venue_for(if @pinned.value.is_empty() { @last_visited.value } else { @pinned.value })

fn venue_for(key: Str) -> Venue {
  if shelf_state.shelf.reach_for(key) is some(reach) { return :listed(reach) }
  :thames(reaches.first_where(it => it.name == key) else reaches[0])
}

// Nothing comes back to a trial.
pub fn move_to(place: Venue) {
  if place is not :trial(_) { @venue = place }
}

// Has every tab that isn't pinned elsewhere open here.
pub fn save() {
  key = @venue.key()
  @last_visited.set(key)
  if @pinned.value != key { @pinned.set("") }
}

// Has this tab open here, wherever the others go.
pub fn pin() { @pinned.set(@venue.key()) }
