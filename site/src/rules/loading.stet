// Reads the saved text, and rescues what it can if that's damaged.
import json
import ./chest { Chest, Progress }
import ./patterns

// `unreadable` has the surnames of the quilts that were there and couldn't be read. If the text
// `is_garbled`, there may have been others.
pub data Loaded { chest: Chest, unreadable: List<Text> = [], is_garbled: Bool = false }

pub fn load(saved: Str?) -> Loaded {
  // A first visit and a sound save lose nothing, and nothing is said of them.
  claim if saved is none { result == Loaded { chest: Chest() } }
  claim if saved is some(text) and json.try_decode<Chest>(text) is some(chest) {
    result == Loaded { chest }
  }

  text = saved else return Loaded { chest: Chest() }
  if json.try_decode<Chest>(text) is some(chest) { Loaded { chest } } else { rescue(text) }
}

// Each quilt is found by its surname, and not by parsing those before it, so that even a stray
// quote or brace in one doesn't cost another.
fn rescue(text: Str) -> Loaded {
  var quilts = Map<Text, Progress>(), unreadable = List<Text>()
  for pattern in patterns.all {
    rest = after_name(text, pattern.surname) else continue
    match json.try_decode<Progress>(leading_object(rest)) {
      some(progress) => quilts[pattern.surname] = progress
      none => unreadable.push(pattern.surname)
    }
  }

  last_opened = after_name(text, "last_opened")?.strip_prefix(`"`)?.cut('"').0 else ""
  is_json = json.try_decode<json.RawJson>(text) is not none
  is_garbled = not is_json or (quilts.is_empty() and unreadable.is_empty())
  Loaded { chest: Chest(quilts, last_opened), unreadable, is_garbled }
}

// The rest of the text, from where the value with this name begins.
fn after_name(text: Str, name: Str) -> Str? {
  var rest = text
  loop {
    rest = (try rest.cut_text("\"{name}\"").1).trim()
    if rest.strip_prefix(":") is some(value) { return value.trim() }
  }
}

// The text as far as its first brace is closed. No text in a sound quilt has a brace of its own.
fn leading_object(text: Str) -> Str {
  var depth = 0
  for at, byte in text.bytes {
    if byte == '{' { depth += 1 }
    if byte == '}' { depth -= 1 }
    if byte == '}' and depth == 0 { return text[..=at] }
  }

  text
}
