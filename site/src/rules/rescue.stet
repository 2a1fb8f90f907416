// Finds what quilts it can in a damaged save.
import json
import ./chest { Chest, Progress }
import ./made { is_code }
import ./patterns
import ./quilt_ids

// `unreadable` and `lost` are as in a `Loaded`. The chest may still have ids that aren't known.
pub data Rescued { chest: Chest, unreadable: List<Text> = [], lost: List<Text?> = [] }

pub fn Rescued.is_empty(self) -> Bool {
  @chest.quilts.is_empty() and @unreadable.is_empty() and @lost.is_empty()
}

pub fn quilts_in(text: Str) -> Rescued { all_at_once(text) else one_by_one(text) }

// Reads the save's chest, and skips any name that it has no field for. Gives none if that leaves no
// quilt, if a code is damaged, or if anything else in the chest is wrong.
fn all_at_once(text: Str) -> Rescued? {
  chest = try json.try_decode<Chest>(text)
  if has_whole_codes(chest) and not chest.quilts.is_empty() { Rescued { chest } } else { none }
}

pub fn has_whole_codes(chest: Chest) -> Bool {
  chest.quilts.all((id, _) => not is_code(id) or quilt_ids.is_known(id))
}

// Each quilt is found by its id, and not by parsing those before it, so that even a stray
// quote or brace in one doesn't cost another.
fn one_by_one(text: Str) -> Rescued {
  var quilts = Map<Text, Progress>(), unreadable = List<Text>()
  for pattern in patterns.all {
    rest = after_name(text, pattern.surname) else continue
    match json.try_decode<Progress>(leading_object(rest)) {
      some(progress) => quilts[pattern.surname] = progress
      none => unreadable.push(pattern.surname)
    }
  }

  var lost = List<Text?>()
  pieces = text.split('"').list()
  for at, code in pieces {
    if not is_code(code) or (at >= 2 and pieces[at - 2] == "last_opened") { continue }
    if made.from_code(code) is some(family) {
      progress = json.try_decode<Progress>(leading_object(after_name(text, code) else ""))
      if progress is none { unreadable.push(family.surname) }
      quilts[code] = progress else Progress {}
    } else if pieces.get(at + 1) is some(next) and next.trim().starts_with(":") {
      lost.push(made.surname_in(code))
    }
  }

  last_opened = after_name(text, "last_opened")?.strip_prefix(`"`)?.cut('"').0 else ""
  Rescued { chest: Chest(quilts, last_opened), unreadable, lost }
}

// The rest of the text, from where the value with this name begins.
fn after_name(text: Str, name: Str) -> Str? {
  var rest = text
  loop {
    rest = (try rest.cut_text("\"{name}\"").1).trim()
    if rest.strip_prefix(":") is some(value) { return value.trim() }
  }
}

// The text as far as its first brace is closed. No text in a sound quilt has a brace of its own.
fn leading_object(text: Str) -> Str {
  var depth = 0
  for at, byte in text.bytes {
    if byte == '{' { depth += 1 }
    if byte == '}' { depth -= 1 }
    if byte == '}' and depth == 0 { return text[..=at] }
  }

  text
}
