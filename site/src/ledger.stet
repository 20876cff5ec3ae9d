// The year's record: the fewest strokes that each reach has been counted in.
import json { Json }
import ./commentary { against_par }
import ./reaches { Reach, reaches }

pub type Ledger { best: Map<Text, u32> = Map() }
pub Ledger is Json

pub fn Ledger.new() -> Ledger { Ledger {} }

pub fn Ledger.strokes_at(self, reach: Str) -> u32? { @best.get(reach) }

pub fn Ledger.record(edit self, reach: Str, strokes: u32) {
  claim @strokes_at(reach) == min(strokes, old @strokes_at(reach) else strokes)
  claim every other: Text {
    other == reach or @strokes_at(other) == old @strokes_at(other)
  }

  @best[reach] = min(strokes, @strokes_at(reach) else strokes)
}

// The totals go by reach, so rowing one again doesn't count its birds again.
fn Ledger.finished(self) -> List<Reach> { reaches.filter(reach => @best.has(reach.name)) }

pub fn Ledger.is_complete(self) -> Bool { @finished().size == reaches.size }

// The next reach upriver that isn't counted, or else the first one that was skipped.
pub fn Ledger.next_after(self, index: Int) -> Int? {
  onward = List.filled_by(reaches.size, i => (index + 1 + i) % reaches.size)
  onward.first_where(i => i != index and not @best.has(reaches[i].name))
}

pub data Totals { reaches: Int, adults: Int, cygnets: Int, strokes: Int, par: Int }

pub fn Ledger.totals(self) -> Totals {
  finished = @finished()
  Totals {
    reaches: finished.size,
    adults: finished.sum(reach => reach.adults()),
    cygnets: finished.sum(reach => reach.cygnets()),
    strokes: finished.filter_map(reach => @strokes_at(reach.name)).sum(strokes => Int(strokes)),
    par: finished.sum(reach => reach.par()),
  }
}

pub fn Totals.verdict(self) -> Text {
  if @reaches == 0 {
    return "Nothing is entered yet. Count a reach, and it will appear here."
  }

  birds = "{@adults.with_noun("adult", "adults")} and {@cygnets.with_noun("cygnet", "cygnets")}"
  "{birds}, counted in {@strokes} strokes against a par of {@par}: {against_par(@strokes, @par)}."
}
