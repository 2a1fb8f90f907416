// Reads the saved text. A sound save is taken as it stands. Any other is damaged: rescue.stet finds
// its quilts, stray_names.stet finds what else is amiss, and `load_damaged` puts the two together.
import format { Flat }
import json { Json }
import ./chest { Chest }
import ./quilt_ids
import ./rescue
import ./stray_names

// What's written: the chest's own fields, and beside them the names of the journal's changes that
// it has.
pub data Save { chest: Flat<Chest> = Flat(Chest()), changes: List<Text>? = none }
pub Save is Json

// `unreadable` has the surnames of the quilts that were there and couldn't be read, and `altered`
// those that were read without a part that has a stray name. If the text `is_garbled`, there may
// have been other quilts. `lost` has the made families whose very codes couldn't be read, each with
// its surname if that could.
pub data Loaded {
  chest: Chest,
  changes: List<Text>? = none,
  unreadable: List<Text> = [],
  altered: List<Text> = [],
  lost: List<Text?> = [],
  is_garbled: Bool = false,
}

pub fn load(saved: Str?) -> Loaded {
  // A first visit and a sound save lose nothing, and nothing is said of them.
  claim if saved is none { result == Loaded { chest: Chest() } }
  claim if saved is some(text) and strictly<Save>(text) is some(save) {
    chest = save.chest.value
    is_placed = chest.last_opened == "" or quilt_ids.is_known(chest.last_opened)
    if is_placed and every id, _ in chest.quilts { quilt_ids.is_known(id) } {
      result == Loaded { chest, changes: save.changes }
    }
  }

  // A stray name costs no quilt that can be read around it.
  claim if saved is some(text) and strictly<Save>(text) is none {
    if json.try_decode<Chest>(text) is some(chest) and rescue.has_whole_codes(chest) {
      every id, progress in chest.quilts {
        if quilt_ids.is_known(id) { result.chest.quilts.get(id) == progress }
      }
    }
  }

  text = saved else return Loaded { chest: Chest() }
  save = sound_save(text) else return load_damaged(text)
  Loaded { chest: save.chest.value, changes: save.changes }
}

// A sound save is in the right form, and has no name that the game never writes.
pub fn sound_save(text: Str) -> Save? {
  save = try strictly<Save>(text)
  chest = save.chest.value
  is_placed = chest.last_opened == "" or quilt_ids.is_known(chest.last_opened)
  if is_placed and chest.quilts.all((id, _) => quilt_ids.is_known(id)) { save } else { none }
}

pub fn strictly<T: Json + Owned>(text: Str) -> T? {
  some(json.decode_strict<T>(text)) catch _ { none }
}

// Its list of changes isn't trusted, and is left out.
fn load_damaged(text: Str) -> Loaded {
  rescued = rescue.quilts_in(text)
  strays = stray_names.find(text)
  is_json = json.try_decode<json.RawJson>(text) is not none
  Loaded {
    chest: without_unknown_ids(rescued.chest),
    unreadable: rescued.unreadable,
    altered: strays.altered,
    lost: rescued.lost + strays.lost,
    is_garbled: not is_json or rescued.is_empty() or strays.has_unplaced,
  }
}

fn without_unknown_ids(chest: Chest) -> Chest {
  var quilts = copy chest.quilts
  quilts.retain((id, _) => quilt_ids.is_known(id))
  Chest(quilts, if quilt_ids.is_known(chest.last_opened) { chest.last_opened } else { "" })
}
