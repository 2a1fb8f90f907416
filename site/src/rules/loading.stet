// Reads the saved text, and rescues what it can if that's damaged.
import json
import ./chest { Chest, Progress }
import ./made { is_code }
import ./patterns

// `unreadable` has the surnames of the quilts that were there and couldn't be read. If the text
// `is_garbled`, there may have been others. `lost` has the made families whose very codes couldn't
// be read, each with its surname if that could.
pub data Loaded {
  chest: Chest,
  unreadable: List<Text> = [],
  lost: List<Text?> = [],
  is_garbled: Bool = false,
}

pub fn load(saved: Str?) -> Loaded {
  // A first visit and a sound save lose nothing, and nothing is said of them.
  claim if saved is none { result == Loaded { chest: Chest() } }
  claim if saved is some(text) and json.try_decode<Chest>(text) is some(chest) {
    if every id, _ in chest.quilts { not is_code(id) or made.from_code(id) is not none } {
      result == Loaded { chest }
    }
  }

  text = saved else return Loaded { chest: Chest() }
  if sound_chest(text) is some(chest) { Loaded { chest } } else { rescue(text) }
}

pub fn sound_chest(text: Str) -> Chest? {
  chest = try json.try_decode<Chest>(text)
  is_sound = chest.quilts.all((id, _) => not is_code(id) or made.from_code(id) is not none)
  if is_sound { chest } else { none }
}

// Each quilt is found by its id, and not by parsing those before it, so that even a stray
// quote or brace in one doesn't cost another.
fn rescue(text: Str) -> Loaded {
  var quilts = Map<Text, Progress>(), unreadable = List<Text>()
  for pattern in patterns.all {
    rest = after_name(text, pattern.surname) else continue
    match json.try_decode<Progress>(leading_object(rest)) {
      some(progress) => quilts[pattern.surname] = progress
      none => unreadable.push(pattern.surname)
    }
  }

  var lost = List<Text?>()
  pieces = text.split('"').list()
  for at, code in pieces {
    if not is_code(code) or (at >= 2 and pieces[at - 2] == "last_opened") { continue }
    if made.from_code(code) is some(family) {
      progress = json.try_decode<Progress>(leading_object(after_name(text, code) else ""))
      if progress is none { unreadable.push(family.surname) }
      quilts[code] = progress else Progress {}
    } else if pieces.get(at + 1) is some(next) and next.trim().starts_with(":") {
      lost.push(made.surname_in(code))
    }
  }

  last_opened = after_name(text, "last_opened")?.strip_prefix(`"`)?.cut('"').0 else ""
  is_json = json.try_decode<json.RawJson>(text) is not none
  is_garbled = not is_json or (quilts.is_empty() and unreadable.is_empty() and lost.is_empty())
  Loaded { chest: Chest(quilts, last_opened), unreadable, lost, is_garbled }
}

// The rest of the text, from where the value with this name begins.
fn after_name(text: Str, name: Str) -> Str? {
  var rest = text
  loop {
    rest = (try rest.cut_text("\"{name}\"").1).trim()
    if rest.strip_prefix(":") is some(value) { return value.trim() }
  }
}

// The text as far as its first brace is closed. No text in a sound quilt has a brace of its own.
fn leading_object(text: Str) -> Str {
  var depth = 0
  for at, byte in text.bytes {
    if byte == '{' { depth += 1 }
    if byte == '}' { depth -= 1 }
    if byte == '}' and depth == 0 { return text[..=at] }
  }

  text
}
