// Reads the saved text, and rescues what it can if that's damaged.
import json { Json }
import ./chest { Chest, Progress }
import ./made { is_code }
import ./patterns

// A chest as it's written, with the names of the journal's changes that it has.
pub data Save {
  quilts: Map<Text, Progress> = Map(),
  last_opened: Text = "",
  changes: List<Text>? = none,
}

pub Save is Json

// `unreadable` has the surnames of the quilts that were there and couldn't be read, and `altered`
// those that were read without a part that has a stray name. If the text `is_garbled`, there may
// have been other quilts. `lost` has the made families whose very codes couldn't be read, each with
// its surname if that could.
pub data Loaded {
  chest: Chest,
  changes: List<Text>? = none,
  unreadable: List<Text> = [],
  altered: List<Text> = [],
  lost: List<Text?> = [],
  is_garbled: Bool = false,
}

pub fn load(saved: Str?) -> Loaded {
  // A first visit and a sound save lose nothing, and nothing is said of them.
  claim if saved is none { result == Loaded { chest: Chest() } }
  claim if saved is some(text) and strictly<Save>(text) is some(save) {
    is_placed = save.last_opened == "" or is_family(save.last_opened)
    if is_placed and every id, _ in save.quilts { is_family(id) } {
      result == Loaded { chest: Chest(save.quilts, save.last_opened), changes: save.changes }
    }
  }

  // A stray name costs no quilt that can be read around it.
  claim if saved is some(text) and strictly<Save>(text) is none {
    if json.try_decode<Chest>(text) is some(chest) and has_whole_codes(chest) {
      every id, progress in chest.quilts {
        if is_family(id) { result.chest.quilts.get(id) == progress }
      }
    }
  }

  text = saved else return Loaded { chest: Chest() }
  if sound_save(text) is some(save) {
    return Loaded { chest: Chest(save.quilts, save.last_opened), changes: save.changes }
  }

  var loaded = skip_stray_names(text) else rescue(text)
  loaded.chest = known_part(loaded.chest)
  loaded.note_stray_names(text)
  loaded
}

// A sound save is in the right form, and has no name that the game never writes.
pub fn sound_save(text: Str) -> Save? {
  save = try strictly<Save>(text)
  is_placed = save.last_opened == "" or is_family(save.last_opened)
  if is_placed and save.quilts.all((id, _) => is_family(id)) { save } else { none }
}

pub fn strictly<T: Json + Owned>(text: Str) -> T? {
  some(json.decode_strict<T>(text)) catch _ { none }
}

pub fn is_family(id: Str) -> Bool { surname_of(id) is not none }

fn surname_of(id: Str) -> Text? {
  if patterns.all.any(pattern => pattern.id() == id) { return Text(id) }
  made.from_code(id)?.surname
}

fn known_part(chest: Chest) -> Chest {
  var quilts = copy chest.quilts
  quilts.retain((id, _) => is_family(id))
  Chest(quilts, if is_family(chest.last_opened) { chest.last_opened } else { "" })
}

// Gives none if that leaves no quilt, or if anything else is wrong.
fn skip_stray_names(text: Str) -> Loaded? {
  chest = try json.try_decode<Chest>(text)
  if has_whole_codes(chest) and not chest.quilts.is_empty() { Loaded { chest } } else { none }
}

fn has_whole_codes(chest: Chest) -> Bool {
  chest.quilts.all((id, _) => not is_code(id) or is_family(id))
}

// A text that isn't JSON is already known to be garbled, and a damaged code to be lost.
fn Loaded.note_stray_names(edit self, text: Str) {
  save = json.parse(text) catch _ { return }
  save.deny_unknown_names(["quilts", "last_opened", "changes"]) catch _ { @is_garbled = true }

  quilts = (save.at("quilts").as_object() else json.no_members).list()
  for quilt in quilts {
    if surname_of(quilt.name) is some(surname) {
      if has_stray_name(quilt.value.json()) { @altered.push(surname) }
    } else if not is_code(quilt.name) {
      cut_short = made.surname_in(quilt.name)
      if cut_short is none { @is_garbled = true } else { @lost.push(cut_short) }
    }
  }

  last = save.at("last_opened").as_text() else ""
  if last != "" and not is_family(last) and not quilts.any(quilt => quilt.name == last) {
    @is_garbled = true
  }
}

fn has_stray_name(quilt: Str) -> Bool {
  strictly<Progress>(quilt) is none and json.try_decode<Progress>(quilt) is not none
}

// Each quilt is found by its id, and not by parsing those before it, so that even a stray
// quote or brace in one doesn't cost another.
fn rescue(text: Str) -> Loaded {
  var quilts = Map<Text, Progress>(), unreadable = List<Text>()
  for pattern in patterns.all {
    rest = after_name(text, pattern.surname) else continue
    match json.try_decode<Progress>(leading_object(rest)) {
      some(progress) => quilts[pattern.surname] = progress
      none => unreadable.push(pattern.surname)
    }
  }

  var lost = List<Text?>()
  pieces = text.split('"').list()
  for at, code in pieces {
    if not is_code(code) or (at >= 2 and pieces[at - 2] == "last_opened") { continue }
    if made.from_code(code) is some(family) {
      progress = json.try_decode<Progress>(leading_object(after_name(text, code) else ""))
      if progress is none { unreadable.push(family.surname) }
      quilts[code] = progress else Progress {}
    } else if pieces.get(at + 1) is some(next) and next.trim().starts_with(":") {
      lost.push(made.surname_in(code))
    }
  }

  last_opened = after_name(text, "last_opened")?.strip_prefix(`"`)?.cut('"').0 else ""
  is_json = json.try_decode<json.RawJson>(text) is not none
  is_garbled = not is_json or (quilts.is_empty() and unreadable.is_empty() and lost.is_empty())
  Loaded { chest: Chest(quilts, last_opened), unreadable, lost, is_garbled }
}

// The rest of the text, from where the value with this name begins.
fn after_name(text: Str, name: Str) -> Str? {
  var rest = text
  loop {
    rest = (try rest.cut_text("\"{name}\"").1).trim()
    if rest.strip_prefix(":") is some(value) { return value.trim() }
  }
}

// The text as far as its first brace is closed. No text in a sound quilt has a brace of its own.
fn leading_object(text: Str) -> Str {
  var depth = 0
  for at, byte in text.bytes {
    if byte == '{' { depth += 1 }
    if byte == '}' { depth -= 1 }
    if byte == '}' and depth == 0 { return text[..=at] }
  }

  text
}
