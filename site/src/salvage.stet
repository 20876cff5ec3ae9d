// Reads a damaged save one reach at a time, so that a bad entry doesn't take the others with it.
import json { Json }

// One entry could otherwise spoil the whole text, by repeating a name or by nesting too deeply.
const lenient = json.Options { allow_duplicates: true, keep_deeper_raw: true }

// The entries under `field`, by reach. One is none if it isn't a T, or if its reach is there twice.
pub fn entries<T: Json + Owned>(text: Str, field: Str) -> Map<Text, T?>? {
  saved = json.parse_with(text, lenient) catch _ { return none }
  var found = Map<Text, T?>()
  for entry in try saved.at(field).as_object() {
    is_repeat = found.has(entry.name)
    found[entry.name] = if is_repeat { none } else { json.try_decode<T>(entry.value.json()) }
  }

  found
}

// The items of the list under `field`. One is none if it isn't a T.
pub fn items<T: Json + Owned>(text: Str, field: Str) -> List<T?>? {
  saved = json.parse_with(text, lenient) catch _ { return none }
  var found = List<T?>()
  for item in try saved.at(field).as_list() { found.push(json.try_decode<T>(item.json())) }
  found
}
