// "Your reaches": the charted reaches that are listed, newest first.
import json { Json }
import ./charted { Charted, is_finished_by }
import ./game { Stroke }
import ./plan { Plan }
import ./salvage

pub const most_listed = 30

// `best` is the player's own.
pub type Listing { pub readonly reach: Charted, pub readonly best: Int? }
  claim if @best is some(strokes) { strokes >= @reach.route.size }

pub Listing is Json

pub type Shelf {
  pub readonly listings: List<Listing>,
  // Whether this is only the sound part of what's saved. It's in the JSON as the ledger's is.
  pub readonly is_salvaged: Bool = false,
}
  claim @listings.size <= 30
  // No reach is listed twice.
  // allow(slow-guard): there are at most thirty.
  claim every i in 0..@listings.size {
    every j in 0..i { @listings[i].reach.plan != @listings[j].reach.plan }
  }

pub Shelf is Json {
  omits_defaults = true
  is_saved = true
}

pub fn Shelf.new() -> Shelf { Shelf { listings: [] } }

// Wherever a shelf came from, it has no mark that can't be rowed, and no best below a mark.
pub proof fn every_mark_can_be_rowed(shelf: Shelf) {
  claim every it in shelf.listings {
    it.reach.mark() == it.reach.route.size and is_finished_by(it.reach.plan, it.reach.route)
  }

  claim every it in shelf.listings {
    if it.best is some(best) { best >= it.reach.mark() }
  }
}

pub fn Shelf.from_text(text: Str) -> Shelf? {
  Shelf.salvaged(try salvage.items<Listing>(text, "listings"))
}

fn Shelf.salvaged(saved: [Listing?]) -> Shelf {
  // An entry that could be read is only left out if it's a repeat, or there's no room for it.
  claim every entry in saved {
    if entry is some(it) {
      result.listings.size == 30 or result.find(it.reach.plan) is not none
    }
  }

  claim every it in result.listings { saved.has(it) }
  claim result.is_salvaged == (result.listings.size < saved.size)

  var listings = List<Listing>()
  for entry in saved {
    listing = entry else continue
    is_repeat = listings.any(it => it.reach.plan == listing.reach.plan)
    if not is_repeat and listings.size < most_listed { listings.push(listing) }
  }

  Shelf { is_salvaged: listings.size < saved.size, listings }
}

fn Shelf.place_of(self, plan: Plan) -> Int? { @listings.find_where(it => it.reach.plan == plan) }

pub fn Shelf.find(self, plan: Plan) -> Listing? { @listings[try @place_of(plan)] }

// Whether it's still listed under this name, whatever its mark is now.
pub fn Shelf.lists(self, reach: Charted) -> Bool { @find(reach.plan)?.reach.name == reach.name }

pub fn Shelf.reach_for(self, key: Str) -> Charted? {
  @listings.first_where(it => it.reach.plan.key() == key)?.reach
}

// A reach as it's now listed. One that was listed already has its earlier name, and had
// `earlier_mark`.
pub data Arrival { reach: Charted, earlier_mark: Int? }

// This is none, and nothing changes, if there's no room.
pub fn Shelf.add(edit self, reach: Charted) -> Arrival? {
  spec before = old @listings
  claim if (old self).place_of(reach.plan) is some(i) {
    result == Arrival { reach: @listings[i].reach, earlier_mark: before[i].reach.route.size }
      and @listings == before.with_item_at(i, @listings[i])
      and has_lower_mark(@listings[i].reach, before[i].reach, reach.route)
      and @listings[i].best == before[i].best
  } else if before.size < 30 {
    result == Arrival { reach, earlier_mark: none }
      and @listings[0].reach == reach
      and @listings[0].best is none
      and @listings[1..] == before
  } else {
    result is none and identical(self, old self)
  }

  claim result is none or not @is_salvaged

  place = @place_of(reach.plan)
  if place is none and @listings.size == most_listed { return none }
  @is_salvaged = false
  i = place else {
    @listings.insert(0, Listing { reach, best: none })
    return Arrival { reach, earlier_mark: none }
  }

  var kept = @listings[i].reach
  earlier_mark = kept.mark()
  kept.take_lower_mark(reach)
  @listings[i] = Listing { reach: kept, best: @listings[i].best }
  Arrival { reach: kept, earlier_mark }
}

// Listing a reach's flip leaves that reach's own name, mark and best.
pub proof fn a_flip_leaves_its_original(shelf: Shelf, reach: Charted) {
  claim if reach.flipped() is some(flipped) {
    with_added(shelf, flipped).find(reach.plan) == shelf.find(reach.plan)
  }
}

spec fn with_added(shelf: Shelf, reach: Charted) -> Shelf {
  var next = shelf
  _ = next.add(reach)
  next
}

spec fn has_lower_mark(after: Charted, before: Charted, route: [Stroke]) -> Bool {
  after.name == before.name
    and after.plan == before.plan
    and if route.size < before.route.size {
      after.route == route
    } else {
      after.route == before.route
    }
}

// Enters the player's own finish of a reach, and returns the mark that it had. It's none, and
// nothing changes, if the reach isn't listed.
pub fn Shelf.enter(edit self, plan: Plan, route: [Stroke]) -> Int? {
  spec before = old @listings
  claim if (old self).place_of(plan) is some(i) {
    result == before[i].reach.route.size
      and @listings == before.with_item_at(i, @listings[i])
      and has_lower_mark(@listings[i].reach, before[i].reach, route)
      and @listings[i].best == min(route.size, before[i].best else route.size)
      and not @is_salvaged
  } else {
    result is none and identical(self, old self)
  }

  i = try @place_of(plan)
  var reach = @listings[i].reach
  mark = reach.mark()
  if route.size < mark {
    reach = Charted.checked(reach.name, plan, route) else panic("the route isn't a finish")
  }

  @listings[i] = Listing { reach, best: min(route.size, @listings[i].best else route.size) }
  @is_salvaged = false
  mark
}

pub fn Shelf.remove(edit self, plan: Plan) {
  claim @listings == (old @listings).filter(it => it.reach.plan != plan) and not @is_salvaged

  @listings.retain(it => it.reach.plan != plan)
  @is_salvaged = false
}
