// Looks through a damaged save for names that the game never writes. It only finds what the player
// has to be told, and has no say in what's loaded.
import json
import ./chest { Progress }
import ./loading { strictly }
import ./made { is_code }
import ./quilt_ids

// `altered` and `lost` are as in a `Loaded`. A name is `unplaced` if there's no telling which
// family it belonged to.
pub data Strays { altered: List<Text> = [], lost: List<Text?> = [], has_unplaced: Bool = false }

// It finds none in a text that can't be parsed.
pub fn find(text: Str) -> Strays {
  save = json.parse(text) catch _ { return Strays {} }
  var found = Strays {}
  save.deny_unknown_names(["quilts", "last_opened", "changes"]) catch _ {
    found.has_unplaced = true
  }

  // A damaged code that's still as long as a code is left to the rescue, which counts it as lost.
  quilts = (save.at("quilts").as_object() else json.no_members).list()
  for quilt in quilts {
    if quilt_ids.surname(quilt.name) is some(surname) {
      if has_stray_field(quilt.value.json()) { found.altered.push(surname) }
    } else if not is_code(quilt.name) {
      cut_short = made.surname_in(quilt.name)
      if cut_short is none { found.has_unplaced = true } else { found.lost.push(cut_short) }
    }
  }

  last = save.at("last_opened").as_text() else ""
  if last != "" and not quilt_ids.is_known(last) and not quilts.any(quilt => quilt.name == last) {
    found.has_unplaced = true
  }

  found
}

fn has_stray_field(quilt: Str) -> Bool {
  strictly<Progress>(quilt) is none and json.try_decode<Progress>(quilt) is not none
}
