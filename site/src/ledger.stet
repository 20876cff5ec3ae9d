// The year's record: the fewest strokes that each reach has been counted in.
import json { Json }
import ./attempt { Attempt }
import ./commentary { adults_and_cygnets, against_par }
import ./reaches { Reach, reaches }
import ./salvage

pub type Ledger {
  best: Map<Text, u32> = Map(),
  // Whether this is only the sound part of what's saved. Entering a finish clears it, so it's never
  // saved itself. But it has to be in the JSON, since a slot only saves when that has changed.
  pub readonly is_salvaged: Bool = false,
}
  // No reach is ever under par. Saved text that breaks this can't be read whole.
  claim every reach in reaches {
    if @best.get(reach.name) is some(strokes) { strokes >= reach.par() }
  }

pub Ledger is Json { omits_defaults = true }

pub fn Ledger.new() -> Ledger { Ledger {} }

pub fn Ledger.from_text(text: Str) -> Ledger? {
  json.try_decode<Ledger>(text) else Ledger.salvaged(try salvage.entries<u32>(text, "best"))
}

fn Ledger.salvaged(saved: Map<Text, u32?>) -> Ledger {
  // Whether an entry is kept depends on no other.
  claim every name: Text {
    if saved.get(name) is some(some(strokes)) and is_possible(name, strokes) {
      result.strokes_at(name) == strokes
    } else {
      result.strokes_at(name) is none
    }
  }

  claim result.is_salvaged

  var ledger = Ledger { is_salvaged: true }
  for name, entry in saved {
    if entry is some(strokes) and is_possible(name, strokes) { ledger.record(name, strokes) }
  }

  ledger
}

// A name that no reach has may be from another version, so it has no par to be held to.
fn is_possible(name: Str, strokes: u32) -> Bool {
  claim result == not any reach in reaches { reach.name == name and strokes < reach.par() }

  reaches.all(reach => reach.name != name or strokes >= reach.par())
}

pub fn Ledger.strokes_at(self, reach: Str) -> u32? { @best.get(reach) }

// This is the only way for other files to change a ledger.
pub fn Ledger.enter(edit self, attempt: Attempt) {
  spec game = attempt.scene.game
  spec name = attempt.venue.key()
  claim if attempt.venue is :thames(_)
      and every bird in 0..game.river.birds.size { game.counted.has(bird) } {
    @strokes_at(name) is some(best)
      and best == min(game.strokes.size, old @strokes_at(name) else game.strokes.size)
      and not @is_salvaged
  } else {
    identical(self, old self)
  }

  claim every other: Text {
    other == name or @strokes_at(other) == old @strokes_at(other)
  }

  if attempt.venue is :thames(reach) and attempt.scene.game.is_finished() {
    // allow(slow-guard): that par can't be beaten is only tested, and there are just twelve reaches.
    @record(reach.name, u32(attempt.scene.game.strokes.size))
    @is_salvaged = false
  }
}

fn Ledger.record(edit self, reach: Str, strokes: u32) {
  require is_possible(reach, strokes)
  claim @strokes_at(reach) == min(strokes, old @strokes_at(reach) else strokes)
  claim every other: Text {
    other == reach or @strokes_at(other) == old @strokes_at(other)
  }

  @best[reach] = min(strokes, @strokes_at(reach) else strokes)
}

// The totals go by reach, so rowing one again doesn't count its birds again.
fn Ledger.finished(self) -> List<Reach> { reaches.filter(reach => @best.has(reach.name)) }

pub fn Ledger.is_complete(self) -> Bool {
  claim result == every reach in reaches { @best.has(reach.name) }

  @finished().size == reaches.size
}

// The next reach upriver that isn't counted, or else the first one that was skipped.
pub fn Ledger.next_after(self, index: Int) -> Int? {
  require 0 <= index < reaches.size
  claim (result is none) == every i, reach in reaches { i == index or @best.has(reach.name) }
  claim if result is some(next) {
    next != index and reaches.get(next) is some(reach) and not @best.has(reach.name)
  }

  onward = List.filled_by(reaches.size, i => (index + 1 + i) % reaches.size)
  onward.first_where(i => i != index and not @best.has(reaches[i].name))
}

pub data Totals { reaches: Int, adults: Int, cygnets: Int, strokes: Int, par: Int }

pub fn Ledger.totals(self) -> Totals {
  claim result.reaches == reaches.count(it => @best.has(it.name))
  claim result.adults == reaches.sum(it => if @best.has(it.name) { it.adults() } else { 0 })
  claim result.cygnets == reaches.sum(it => if @best.has(it.name) { it.cygnets() } else { 0 })
  claim result.par == reaches.sum(it => if @best.has(it.name) { it.par() } else { 0 })
  claim result.strokes == reaches.sum(it => Int(@best.get(it.name) else 0))
  claim result.strokes >= result.par

  finished = @finished()
  proof filter_sum(reaches, it => @best.has(it.name), it => it.adults())
  proof filter_sum(reaches, it => @best.has(it.name), it => it.cygnets())
  proof filter_sum(reaches, it => @best.has(it.name), it => it.par())
  proof filter_sum(reaches, it => @best.has(it.name), it => Int(@best.get(it.name) else 0))
  proof sum_le(finished, reach => reach.par(), reach => Int(@best.get(reach.name) else 0))
  Totals {
    reaches: finished.size,
    adults: finished.sum(reach => reach.adults()),
    cygnets: finished.sum(reach => reach.cygnets()),
    strokes: finished.sum(reach => Int(@best.get(reach.name) else 0)),
    par: finished.sum(reach => reach.par()),
  }
}

pub fn Totals.verdict(self) -> Text {
  if @reaches == 0 {
    return "Nothing is entered yet. Count a reach, and it will appear here."
  }

  birds = adults_and_cygnets(@adults, @cygnets)
  "{birds}, counted in {@strokes} strokes against a par of {@par}: {against_par(@strokes, @par)}."
}
