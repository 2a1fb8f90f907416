// How a tab takes in what other tabs have saved. Their work is joined with its own in two steps,
// each for a different mishap and with its own rules.
//
// 1. Two tabs both saved, and the later save missed the earlier one's change. `journal.read` makes
//    up for that from storage alone, so every tab reads the same chest.
// 2. This tab has changes that it couldn't save, which no other tab knows of. `Chest.merged` puts
//    them on top of the chest that was read.
import ./chest { Chest }
import ./journal { Stored }
import ./patterns

// A quilt that this tab had changed too, in which the saved patches have won. If it hasn't lost
// patches, its change was only to the help or the ribbon.
pub data Overruled { id: Text, surname: Text, has_lost_patches: Bool }

pub data CaughtUp { chest: Chest, overruled: List<Overruled> }

// `shown` is the tab's chest, `seen` is what storage held when it last looked, and `newest` is what
// `journal.read` gives now.
pub fn catch_up(shown: Chest, seen: Stored, newest: Stored) -> CaughtUp {
  was_saved = seen.loaded.chest
  merged = shown.merged(was_saved, newest.loaded.chest)

  // Even patches that this tab saved can lose, if another saved its own just before.
  outrun = newest.overruled_since(seen)
  overruled = in_book(merged).filter_map(((id, surname)) => {
    (own, base) = (shown.quilt(id), was_saved.quilt(id))
    if not outrun.has(id) and (own == base or own == merged.quilt(id)) { return none }
    Overruled { id, surname, has_lost_patches: outrun.has(id) or own.births != base.births }
  })

  CaughtUp { chest: merged, overruled }
}

// Each family's id and surname.
fn in_book(chest: Chest) -> List<(Text, Text)> {
  patterns.all.map(it => (it.id(), it.surname))
    + chest.families().map(it => (it.code(), it.surname))
}
