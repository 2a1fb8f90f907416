// What the page does and says when another tab has saved.
import storage
import widgets/toasts
import ../rules/catching_up { Overruled }
import ../rules/patterns
import ../wording
import ./address
import ./game
import ./saving
import ./workbench

live watcher = storage.watch(saving.chest_key, on.outside_change: hear_other_tab())

fn hear_other_tab() {
  catch_up()
  saving.save_if_behind()
}

// Takes in what other tabs have saved, and brings the page into line with it.
pub fn catch_up() -> ignorable List<Overruled> {
  seen = game.progress
  overruled = saving.read_again() else return []
  if not saving.cedar_chest.has(game.pattern) {
    leave_removed_family()
  } else if game.progress != seen {
    workbench.follow_changed_quilt()
  }

  for quilt in overruled { tell_of(quilt) }
  overruled
}

// A move is called off if another tab has changed what the player was looking at.
pub type Move = goes_ahead | is_called_off

// Catches up, and tells the player if that calls off their move.
pub fn catch_up_before_move() -> Move {
  (id, seen, begun) = (game.pattern.id(), game.family.steps(), workbench.job)
  is_overruled = catch_up().any(quilt => quilt.id == id)

  // Catching up has already told of each of these.
  if is_overruled or game.pattern.id() != id or workbench.job != begun { return :is_called_off }
  if game.family.steps() == seen { return :goes_ahead }

  toasts.show(wording.changed_elsewhere(game.pattern.surname, is_open: true))
  :is_called_off
}

fn leave_removed_family() {
  toasts.show(wording.removed_elsewhere(game.pattern.surname), duration: 0s)
  workbench.clear()
  game.turn_to(patterns.all[0])
  address.show(game.pattern)
}

// Word of lost patches stays, since the player is probably in the other tab just now.
fn tell_of(quilt: Overruled) {
  toasts.show(
    wording.changed_elsewhere(quilt.surname, is_open: quilt.id == game.pattern.id()),
    duration: if quilt.has_lost_patches { 0s } else { 5s },
  )
}
