// A reach as the part of an address that follows the "#", which no server sees.
import codec
import json { Json }
import ./charted { Charted }
import ./game { Stroke }
import ./plan { Plan }

pub const prefix = "reach="

// Links that have been sent have to go on opening, so this is treated as a saved type.
data Cargo { name: Text, plan: Plan, route: List<Stroke> }
Cargo is Json { is_saved = true }

pub fn write(reach: Charted) -> Text {
  cargo = Cargo { name: reach.name, plan: reach.plan, route: reach.route }
  prefix + codec.base64_url(json.encode(cargo))
}

pub fn reach_in(fragment: Str) -> Charted? {
  bytes = try codec.from_base64_exact(try fragment.strip_prefix(prefix), codec.base64_url_safe)
  cargo = try json.try_decode<Cargo>(try bytes.utf8())
  Charted.checked(cargo.name, cargo.plan, cargo.route)
}

pub proof fn opens_as_the_same_reach(reach: Charted) { claim reach_in(write(reach)) == reach }
