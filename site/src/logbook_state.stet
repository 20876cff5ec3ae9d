// The unfinished attempts, as they're saved. The twelve have one logbook, and the player's own
// reaches have another. A trial isn't saved.
import storage
import ./attempt { Attempt }
import ./charted { Charted }
import ./logbook { Logbook }
import ./venue { Venue }

live saved_thames = storage.slot("logbook", Logbook(), from_text: Logbook.from_text)
live saved_listed = storage.slot("own-logbook", Logbook(), from_text: Logbook.from_text)

pub fn resume(place: Venue) -> Attempt {
  match place {
    :thames(_) => @saved_thames.value.resume(place)
    :listed(_) => @saved_listed.value.resume(place)
    :trial(_) => Attempt(place)
  }
}

pub fn keep(attempt: Attempt) {
  match attempt.venue {
    :thames(_) => keep_thames(attempt)
    :listed(_) => keep_listed(attempt)
    :trial(_) => {}
  }
}

// These are functions of their own so that the claims in app.stet can tell them apart.
fn keep_thames(attempt: Attempt) { @saved_thames.change(it => it.keep(attempt)) }

fn keep_listed(attempt: Attempt) { @saved_listed.change(it => it.keep(attempt)) }

pub fn forget(reach: Charted) { @saved_listed.change(it => it.forget(reach.plan.key())) }
