// The sentence that says why something was refused. It stays until the player does something else.
pub var words = ""

pub fn say(sentence: Str) { @words = sentence }

pub fn clear() { @words = "" }
