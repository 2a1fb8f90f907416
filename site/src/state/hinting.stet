// The Hint button.
import widgets/toasts
import ../rules/hints
import ../wording
import ./game
import ./moves
import ./other_tabs
import ./workbench

// The first press chooses the parents and gives a clue, and the next spells the word.
pub fn give_hint() {
  if workbench.job is not :sewing { workbench.clear() }
  if workbench.clue is some(step) {
    workbench.spell(step.word)
    workbench.go_to_word()
  } else {
    give_clue()
  }
}

fn give_clue() {
  if other_tabs.catch_up_before_move() is :is_called_off { return }
  found = hints.hint(game.family, game.pattern) else {
    toasts.show(wording.no_hint)
    return
  }

  if not moves.note_help() { return }
  workbench.show_clue(found.next)
  workbench.go_to_word()
}
