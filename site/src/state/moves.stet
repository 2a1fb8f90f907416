// What the player can do to the open quilt.
import widgets/dialog
import ../rules/chest { Chest }
import ../rules/family { Step }
import ../rules/patterns { Pattern }
import ../wording
import ./game
import ./other_tabs
import ./saving
import ./workbench

pub fn sew() {
  [first, second] = workbench.parents else return

  step = Step { first, second, word: workbench.word }

  // The bench is already saying what's wrong with a word that's refused.
  is_sewn = change_quilt((it, pattern) => { it.sew(pattern, step) }) catch _ { false }
  if not is_sewn { return }

  workbench.clear()
  if not game.family.is_finished() { Window.focus("person-{game.family.people.size - 1}") }
}

pub fn respell() {
  :respelling(id) = workbench.job else return

  // The bench is already saying what's wrong with a word that's refused.
  word = workbench.word
  is_respelled = change_quilt((it, pattern) => { it.respell(pattern, id, word) }) catch _ { false }
  if not is_respelled { return }

  workbench.clear()
  if not game.family.is_finished() { Window.focus("person-{id}") }
}

// Says whether the help may be given.
pub fn note_help() -> Bool { change_quilt((it, pattern) => it.note_help(pattern)) }

pub fn unpick() {
  last = game.family.steps().last() else return
  if change_quilt((it, pattern) => it.unpick(pattern)) { workbench.rework(last) }
}

pub action start_over() {
  skip if running

  asked_of = game.pattern.id()
  (question, detail, accept) = wording.start_over(game.pattern.surname)
  if await dialog.confirm(question, detail, accept: accept, is_destructive: true) {
    // Another tab may have removed the family meanwhile, and left this one on the Alders.
    if game.pattern.id() != asked_of { return }
    if change_quilt((it, pattern) => it.start_over(pattern)) { workbench.clear() }
  }
}

// Every change to the open quilt goes through here, and says whether it was made. It isn't if
// another tab has saved patches that this one hasn't shown yet. Those are shown instead.
fn change_quilt<E>(make_change: pure fn(edit Chest, Pattern) fails E) -> Bool fails E {
  if other_tabs.catch_up_before_move() is :is_called_off { return false }
  pattern = game.pattern
  saving.change_chest(it => make_change(edit it, pattern))
  saving.save()
  true
}
