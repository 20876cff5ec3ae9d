// What the page says about the count.
import ./game { Game }
import ./pens { enclosure, largest_pen }
import ./river { Family, River }

pub const left_out = "Some saved results couldn't be used, and were left out."

// The news from a stroke, which is empty if there's none.
pub fn describe(before: Game, after: Game) -> Text {
  after.families().filter_map(family => news_of(family, before, after)).join(" ")
}

fn news_of(family: Family, before: Game, after: Game) -> Text? {
  name = "The {family.title} family"
  match (before.standing(family), after.standing(family)) {
    (:counted, _) => none
    (_, :counted) => "{name} is counted: {members(after.river, family)}."
    (_, :penned) => "{name} is penned! Keep it shut in for one more stroke."
    (:penned, :loose) => "{name}'s pen was broken before the count."
    (:loose, :loose) => near_miss(after.river, family).map(reason => "{name} {reason}.")
  }
}

// A family that looks shut in may still not be penned, and the player deserves to know why.
fn near_miss(river: River, family: Family) -> Text? {
  places = river.places_where(bird => bird.family == family)
  for place in places {
    water = enclosure(river, place, 2 * largest_pen) else continue
    if not places.all(other => water.has(other)) { return "is split, and has to share one pen" }
    return "has {water.size} squares, and a pen can have only {largest_pen}"
  }

  none
}

pub fn members(river: River, family: Family) -> Text {
  adults = river.birds.count(bird => bird.family == family and bird.is_adult)
  cygnets = river.birds.count(bird => bird.family == family and not bird.is_adult)
  adults_and_cygnets(adults, cygnets)
}

pub fn adults_and_cygnets(adults: Int, cygnets: Int) -> Text {
  "{adults.with_noun("adult", "adults")} and {cygnets.with_noun("cygnet", "cygnets")}"
}

pub fn against_par(strokes: Int, par: Int) -> Text {
  if strokes == par { return "level with par" }
  if strokes > par { "{strokes - par} over par" } else { "{par - strokes} under par" }
}

pub fn against_mark(strokes: Int, mark: Int) -> Text {
  if strokes == mark { return "level with the mark" }
  if strokes > mark { "{strokes - mark} over the mark" } else { "{mark - strokes} under the mark" }
}
