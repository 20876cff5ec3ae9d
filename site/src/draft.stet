// The reach that's being charted, and what it needs before it can be tried.
import json { Json }
import unicode
import ./pens { family_pen }
import ./plan { Fault, Plan, Tool }
import ./river { Bird, Family, River }
import ./square { Square }

pub const longest_name = 24

// The name is kept as it's typed.
pub type Draft { pub name: Text, pub readonly plan: Plan }
  claim @plan.fault() is none

pub Draft is Json

pub fn Draft.new(river: River) -> Draft {
  plan = Plan(river)
  if plan.fault() is not none { panic("the reach is past the limits for charting") }
  Draft { name: "", plan }
}

// Makes an edit, or says why not.
pub fn Draft.apply(edit self, tool: Tool, square: Square) -> Fault? {
  spec wanted = (old @plan).after(tool, square)
  claim result == wanted.fault() and @name == old @name
  claim @plan == if result is none { wanted } else { old @plan }

  next = @plan.after(tool, square)
  fault = next.fault()
  if fault is none { @plan = next }
  fault
}

pub type Lack = no_name | no_boat | no_bird | orphan(Bird) | penned(Family)

// The first thing that keeps a plan with no fault from being tried.
pub fn first_lack(name: Str, plan: Plan) -> Lack? {
  claim if result is none {
    1 <= unicode.trim(name).char_count() <= 24
      and not plan.boats.is_empty()
      and not plan.birds().is_empty()
      and if plan.laid_out() is some(river) {
        every family: Family { family_pen(river, family) is none }
      }
  }

  if not (1 <= unicode.trim(name).char_count() <= longest_name) { return :no_name }
  if plan.boats.is_empty() { return :no_boat }
  birds = plan.birds()
  if birds.is_empty() { return :no_bird }
  for (bird, _) in birds {
    if plan.broods[Int(bird.family)].adults.is_empty() { return :orphan(bird) }
  }

  river = try plan.laid_out()
  Family.all.first_where(family => family_pen(river, family) is not none).map(it => Lack.penned(it))
}

pub fn Lack.words(self) -> Text {
  match self {
    :no_name => "The reach needs a name, of 1 to {longest_name} characters."
    :no_boat => "The reach needs a boat."
    :no_bird => "The reach needs a bird."
    :orphan(bird) => "{bird.title()} needs a parent: an adult of the {bird.family.title} family."
    :penned(family) => "The {family.title} family is already in a pen."
  }
}
