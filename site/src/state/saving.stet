// This tab's chest, and the browser's storage that it's kept in.
import page
import storage
import widgets/toasts
import ../rules/catching_up { Overruled }
import ../rules/chest { Chest }
import ../rules/journal { Stored }
import ../rules/loading { Save }
import ../rules/patterns { Pattern }
import ../wording

pub const chest_key = "chest"
const journal_prefix = "chest/"

// What storage held when this tab last looked, and the chest that's shown. They differ by any
// changes that couldn't be saved.
var stored = read_stored()
pub var cedar_chest = @stored.loaded.chest

// The slot only writes, and says so if that fails. It can't be read from, since it stops following
// storage after a failed save.
live slot = storage.slot(chest_key, Save {}, from_text: loading.sound_save)

fn read_stored() -> Stored {
  changes = Storage.keys(:local).filter_map(key => {
    (Text(try key.strip_prefix(journal_prefix)), try Storage.get(:local, key))
  })

  journal.read(Storage.get(:local, chest_key), Map.of(changes, it => it))
}

// Whether a reload would still find this family in the book.
pub fn is_saved(pattern: Pattern) -> Bool { @stored.loaded.chest.has(pattern) }

// Catch up with other tabs before this, and call `save` after it.
pub fn change_chest<E>(make_change: pure fn(edit Chest) fails E) fails E {
  make_change(edit @cedar_chest)
}

// The chest goes first, so that the journal never has a change that couldn't be saved.
pub fn save() {
  next = @stored.with_saved(@cedar_chest, Clock.now(), page.uuid()[..8])
  @slot.set(next.save())
  if @slot.has_failed { return }

  for name in next.counted {
    text = next.journal.get(name)
    if text != @stored.journal.get(name) { _ = Storage.set(:local, journal_prefix + name, text) }
  }

  @stored = next
}

// A save that missed a change is made whole at once, so that it can stand without the journal.
pub fn save_if_behind() {
  if @stored.is_behind and not @slot.has_failed { save() }
}

// Takes what storage holds now into the chest. Gives none if that's what it held before.
pub fn read_again() -> List<Overruled>? {
  newest = read_stored()
  if newest == @stored { return none }

  is_damage_new = wording.damage(newest) != wording.damage(@stored)
  caught_up = catching_up.catch_up(@cedar_chest, @stored, newest)
  @cedar_chest = caught_up.chest
  @stored = newest
  if is_damage_new { tell_of_damage() }
  caught_up.overruled
}

// This stays until it's dismissed, since the next save leaves out what couldn't be read.
pub fn tell_of_damage() {
  if wording.damage(@stored) is some(message) { toasts.show(message, kind: :warning, duration: 0s) }
}
