// A reach that a player has charted, with the route of its mark.
import json { Json }
import unicode
import ./chart { across }
import ./draft { first_lack }
import ./game { Game, Stroke, leads_to }
import ./plan { Plan, flips_to_another }

pub const longest_route = 60

// With " flipped" after them, these make a name as long as one can be.
const name_chars_kept = 16

pub type Charted {
  pub readonly name: Text,
  pub readonly plan: Plan,
  pub readonly route: List<Stroke>,
}
  // This is tested as one is read from a save, so there's no way to come by any other kind.
  claim can_be_listed(@name, @plan) and is_finish(@plan, @route)

pub Charted is Json

pub fn Charted.checked(name: Str, plan: Plan, route: [Stroke]) -> Charted? {
  claim never panics
  claim terminates
  claim (result is not none) == (can_be_listed(unicode.trim(name), plan) and is_finish(plan, route))
  claim if result is some(it) {
    it.name == unicode.trim(name) and it.plan == plan and it.route == route
  }

  trimmed = unicode.trim(name)
  if not (can_be_listed(trimmed, plan) and is_finish(plan, route)) { return none }
  Charted { name: trimmed, plan, route }
}

fn can_be_listed(name: Str, plan: Plan) -> Bool {
  name == unicode.trim(name) and plan.fault() is none and first_lack(name, plan) is none
}

// Whether the route is short enough, and first finishes on its last stroke.
fn is_finish(plan: Plan, route: [Stroke]) -> Bool {
  claim if result { route.size <= 60 and is_finished_by(plan, route) }

  if route.size > longest_route { return false }
  var game = Game(plan.laid_out() else return false)
  spec start = game
  for i, stroke in route {
    invariant leads_to(start, game) and game.strokes == route[..i]

    if game.is_finished() or not game.allows(stroke) { return false }
    game.play(stroke)
  }

  game.is_finished()
}

pub spec fn is_finished_by(plan: Plan, route: [Stroke]) -> Bool {
  river = plan.laid_out() else return false
  any end: Game {
    leads_to(Game(river), end) and end.is_finished() and end.strokes == route
  }
}

pub fn Charted.mark(self) -> Int {
  claim result == @route.size and is_finished_by(@plan, @route)

  @route.size
}

// A tie keeps the earlier route.
pub fn Charted.take_lower_mark(edit self, other: Charted) {
  proved require other.plan == @plan
  claim @name == old @name and @plan == old @plan
  claim @route == if other.route.size < old @route.size { other.route } else { old @route }

  if other.mark() < @mark() { @route = other.route }
}

// Ties go clockwise on either bank, so the birds may choose differently upside down. The flipped
// route is cut short if it finishes early, and this is none if it doesn't finish.
pub fn Charted.flipped(self) -> Charted? {
  spec wanted = @route.map(flip_stroke)
  claim if result is some(it) {
    it.plan == @plan.flipped() and it.plan != @plan and wanted.starts_with(it.route)
  }

  // A flip that can be listed is only refused, or given a lower mark, if its route calls for that.
  claim if can_be_listed(unicode.trim(flip_name(@name)), @plan.flipped()) {
    every strokes in 0..=wanted.size {
      if is_finish(@plan.flipped(), wanted[..strokes]) {
        result is some(it) and it.route.size >= strokes
      }
    }
  }

  proof flips_to_another(@plan)
  (name, plan, route) = (flip_name(@name), @plan.flipped(), @route.map(flip_stroke))
  for strokes in reverse 0..=route.size {
    if Charted.checked(name, plan, route[..strokes]) is some(reach) { return reach }
  }

  none
}

fn flip_name(name: Str) -> Text { "{unicode.trim(name.first_chars(name_chars_kept))} flipped" }

fn flip_stroke(stroke: Stroke) -> Stroke {
  :row(boat, to) = stroke else return :hold
  :row(boat, across(to))
}
