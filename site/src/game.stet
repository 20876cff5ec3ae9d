// One attempt at a reach: the strokes so far, and who has been counted.
import json { Json }
import ./pens { family_pen, is_shut_in }
import ./reactions { Reaction, react, shows_best_choice, tells_each_move }
import ./river { Bird, Family, River }
import ./square { Square }
import ./stir { birds_react }

// To hold water is to keep every boat still, and it costs a stroke like any other.
pub type Stroke = row(boat: Int, to: Square) | hold
pub Stroke is Json

pub type Game {
  pub readonly river: River,
  pub readonly strokes: List<Stroke> = [],
  // The families that were in a pen when the last stroke ended.
  pub readonly penned: List<Family> = [],
  // The birds that have been counted, by their positions in `river.birds`.
  pub readonly counted: List<Int> = [],
}
  // No bird is ever counted twice, and none is made up.
  claim every i in 0..@counted.size {
    every j in 0..i { @counted[i] != @counted[j] }
  }
  claim every bird in @counted { 0 <= bird < @river.birds.size }
  // A family is never counted in part.
  claim every bird in @counted {
    every i, other in @river.birds { other.family != @river.birds[bird].family or @counted.has(i) }
  }
  claim every family in @penned { family_pen(@river, family) is not none }
  // No family that a stroke has shut in is overlooked.
  claim every family: Family {
    if is_shut_in(@river, family) and not @strokes.is_empty() { @penned.has(family) }
  }

pub fn Game.new(river: River) -> Game { Game { river } }

pub fn Game.allows(self, stroke: Stroke) -> Bool {
  match stroke {
    :row(boat, to) => @river.can_row(boat, to)
    :hold => true
  }
}

pub fn Game.allowed_strokes(self) -> List<Stroke> {
  claim every stroke: Stroke { result.has(stroke) == @allows(stroke) }

  var strokes: List<Stroke> = [:hold]
  for boat in 0..@river.boats.size {
    invariant every stroke: Stroke {
      strokes.has(stroke) == (@allows(stroke) and not (stroke is :row(later, _) and later >= boat))
    }

    strokes += @river.targets(boat).map(to => Stroke.row(boat, to))
  }

  strokes
}

pub fn Game.after(self, stroke: Stroke) -> Game {
  claim is_step(self, stroke, result)

  var next = self
  next.play(stroke)
  next
}

// Just the one boat moves, by a stroke that's allowed, and the birds react to it in its new place.
pub spec fn is_outcome(before: River, stroke: Stroke, after: River) -> Bool {
  opaque

  claim if result { after.chart == before.chart and after.birds == before.birds }

  :row(boat, to) = stroke else return birds_react(before, none, after)
  any rowed: River {
    is_rowed(before, boat, to, rowed) and birds_react(rowed, rowed.boats[boat], after)
  }
}

pub spec fn is_rowed(before: River, boat: Int, to: Square, after: River) -> Bool {
  before.can_row(boat, to)
    and after.boats == before.boats.with_item_at(boat, before.boats[boat].rowed_to(to))
    and (after.chart, after.birds, after.places) == (before.chart, before.birds, before.places)
}

// All that one stroke does to a game.
pub spec fn is_step(before: Game, stroke: Stroke, after: Game) -> Bool {
  opaque

  claim if result {
    before.allows(stroke)
      and after.strokes == before.strokes + [stroke]
      and after.river.chart == before.river.chart
      and after.river.birds == before.river.birds
  }

  after.strokes == before.strokes + [stroke]
    and is_outcome(before.river, stroke, after.river)
    and every family: Family {
      after.standing(family)
        == standing_after(before.standing(family), is_shut_in(after.river, family))
    }
}

// Whether `end` comes of playing on from `start`, by strokes that are allowed.
pub spec fn leads_to(start: Game, end: Game) -> Bool {
  decreases end.strokes.size
  claim if result {
    is_same_reach(start, end) and end.strokes.starts_with(start.strokes)
  }

  end == start or any before: Game {
    before.strokes.size < end.strokes.size
      and leads_to(start, before)
      and is_step(before, end.strokes[before.strokes.size], end)
  }
}

pub spec fn is_same_reach(a: Game, b: Game) -> Bool {
  a.river.chart == b.river.chart and a.river.birds == b.river.birds
}

spec fn standing_after(before: Standing, is_enclosed: Bool) -> Standing {
  match (before, is_enclosed) {
    (:counted, _) | (:penned, true) => :counted
    (:loose, true) => :penned
    else => :loose
  }
}

// Takes a stroke, and returns what the birds did about it.
pub fn Game.play(edit self, stroke: Stroke) -> ignorable List<Reaction> {
  require @allows(stroke)
  claim never panics
  claim terminates
  claim @strokes == old @strokes + [stroke]
  claim @river.birds == old @river.birds
  claim is_outcome(old @river, stroke, @river)
  claim tells_each_move(result, old @river.places, @river.places)
  claim every reaction in result { shows_best_choice(reaction) }
  claim every family: Family { @penned.has(family) == is_shut_in(@river, family) }

  // A bird is counted just when its family has been penned for two strokes running, and stays so.
  claim every i, bird in @river.birds {
    @counted.has(i)
      == ((old @counted).has(i) or ((old @penned).has(bird.family) and @penned.has(bird.family)))
  }

  claim is_step(old self, stroke, self)

  reactions = move_everything(edit @river, stroke)
  penned = Family.all.filter(family => family_pen(@river, family) is not none)
  held = penned.filter(family => @penned.has(family))
  count_families(held, @river.birds, edit @counted)
  @penned = penned
  @strokes.push(stroke)
  prove every family: Family {
    @standing(family) == standing_after((old self).standing(family), @penned.has(family))
  }

  reactions
}

fn move_everything(edit river: River, stroke: Stroke) -> List<Reaction> {
  proved require if stroke is :row(boat, to) { river.can_row(boat, to) }
  claim is_outcome(old river, stroke, river)
  claim tells_each_move(result, old river.places, river.places)
  claim every reaction in result { shows_best_choice(reaction) }

  :row(boat, to) = stroke else return react(edit river, none)
  river.row(boat, to)
  rowed = copy river.boats[boat]
  react(edit river, rowed)
}

fn count_families(families: [Family], birds: [Bird], edit counted: List<Int>) {
  claim if (old counted).all_distinct(it => it) { counted.all_distinct(it => it) }
  claim every i: Int {
    counted.has(i)
      == ((old counted).has(i) or (birds.get(i) is some(bird) and families.has(bird.family)))
  }

  for i, bird in birds {
    if families.has(bird.family) and not counted.has(i) { counted.push(i) }
  }
}

pub fn Game.families(self) -> List<Family> {
  Family.all.filter(family => @river.birds.any(bird => bird.family == family))
}

pub type Standing = loose | penned | counted

pub fn Game.standing(self, family: Family) -> Standing {
  if @counted.any(bird => @river.birds[bird].family == family) { return :counted }
  if @penned.has(family) { :penned } else { :loose }
}

pub fn Game.is_finished(self) -> Bool {
  claim result == every bird in 0..@river.birds.size { @counted.has(bird) }

  @families().all(family => @standing(family) == :counted)
}
