// The strokes of each attempt that's still under way, so that it can be taken up again.
import json { Json }
import ./attempt { Attempt }
import ./game { Game, Stroke }
import ./salvage
import ./venue { Venue }

pub type Logbook { strokes: Map<Text, List<Stroke>> = Map() }
pub Logbook is Json

pub fn Logbook.new() -> Logbook { Logbook {} }

pub fn Logbook.from_text(text: Str) -> Logbook? {
  json.try_decode<Logbook>(text)
    else Logbook.salvaged(try salvage.entries<List<Stroke>>(text, "strokes"))
}

fn Logbook.salvaged(saved: Map<Text, List<Stroke>?>) -> Logbook {
  claim every name: Text { result.strokes.get(name) == (saved.get(name) else none) }

  var logbook = Logbook()
  for name, entry in saved {
    if entry is some(strokes) { logbook.strokes[name] = strokes }
  }

  logbook
}

fn Logbook.strokes_at(self, reach: Str) -> List<Stroke> { @strokes.get(reach) else [] }

// A finished attempt is in the ledger or on the shelf, so its reach starts afresh.
pub fn Logbook.keep(edit self, attempt: Attempt) {
  spec played = attempt.scene.game
  claim if played.is_finished() {
    @strokes_at(attempt.venue.key()).is_empty()
  } else {
    @strokes_at(attempt.venue.key()) == played.strokes
  }

  claim every other: Text {
    other == attempt.venue.key() or @strokes_at(other) == old @strokes_at(other)
  }

  game = attempt.scene.game
  @strokes[attempt.venue.key()] = if game.is_finished() { [] } else { game.strokes }
}

pub fn Logbook.forget(edit self, key: Str) {
  claim @strokes_at(key).is_empty()
  claim every other: Text { other == key or @strokes_at(other) == old @strokes_at(other) }

  _ = @strokes.swap_remove(key)
}

// Saved strokes may have been written by hand or for an older chart, so they're played again.
pub fn Logbook.resume(self, venue: Venue) -> Attempt {
  spec logged = @strokes_at(venue.key())
  claim result.venue == venue and logged.starts_with(result.scene.game.strokes)
  claim if logged.get(result.scene.game.strokes.size) is some(next) {
    not stays_under_way(result.scene.game, next)
  }

  var attempt = Attempt(venue)
  for stroke in @strokes_at(venue.key()) {
    if not stays_under_way(attempt.scene.game, stroke) { break }
    attempt.play(stroke)
  }

  attempt
}

fn stays_under_way(game: Game, stroke: Stroke) -> Bool {
  game.allows(stroke) and not game.after(stroke).is_finished()
}
