// The birth or the respelling that's being prepared. Nothing here changes the quilt.
import widgets/toasts
import ../rules/draft
import ../rules/family { Refusal, Step }
import ../rules/respelling { Loss }
import ../wording
import ./game

pub const word_field = "word"
pub const respell_button = "respell"

// What the bench is for just now. Respelling begins with picking a child.
pub type Job = sewing | picking | respelling(id: Int)
pub var job = Job.sewing

// The ids of up to two people, who are allowed to pair up, or whose child is being respelled.
pub var parents = List<Int>()
pub var word = ""

// The birth that a hint has pointed to. It's forgotten when the parents or the quilt change.
pub var clue: Step? = none

tested claim match (@job, @parents) {
  (:sewing, []) => true
  (:sewing, [only]) => 0 <= only < game.family.people.size and game.family.why_closed() is none
  (:sewing, [first, second]) => game.family.pairing_refusal(first, second) is none
  (:picking, []) => game.family.births() > 0
  (:respelling(id), [first, second]) => game.family.people.get(id)?.birth() is some(birth)
    and birth.first == first
    and birth.second == second
  else => false
}

// A clue is for the couple on the bench, and nobody sees one without its counting as help.
tested claim if @clue is some(step) {
  @job is :sewing and @parents == [step.first, step.second] and game.progress.had_help
}

pub live pool = if @parents is [first, second] {
  some(game.family.pool(first, second))
} else {
  none
}

pub live review = @pool.map(both => draft.review(both, @word))
pub live snag = if @job is :respelling(id) { respelling.snag(game.family, id, @word) } else { none }

pub live losses = if @job is :respelling(id) {
  respelling.losses(game.family, id, @word)
} else {
  List<Loss>()
}

// Chooses someone as a parent, or lets them go. A third choice replaces the second, so that it's
// quick to try one word with several partners.
pub fn choose(id: Int) {
  if @job is not :sewing {
    pick_child(id)
    return
  }

  if @parents.has(id) {
    @parents.retain(other => other != id)
    @word = ""
    @clue = none
    return
  }

  if refusal_for(id) is some(refusal) {
    toasts.show(wording.refusal(refusal, game.family, @parents.first() else id, id))
    return
  }

  @parents.truncate(1)
  @parents.push(id)
  @clue = none
  if @parents.size == 2 { go_to_word() }
}

fn refusal_for(id: Int) -> Refusal? {
  if @parents.first() is some(first) {
    game.family.pairing_refusal(first, id)
  } else {
    game.family.why_closed()
  }
}

pub fn is_chosen(id: Int) -> Bool {
  if @job is :sewing { @parents.has(id) } else { @job == :respelling(id) }
}

// Whether this person can't pair up with the parent who was chosen first, or can't be respelled.
pub fn is_barred(id: Int) -> Bool {
  if @job is not :sewing { return game.family.people.get(id)?.birth() is none }
  not @parents.is_empty() and not @parents.has(id) and refusal_for(id) is not none
}

// On a touch screen, the focus would bring up a keyboard that hides the letters to tap.
pub fn go_to_word() {
  if Window.matches_media("(pointer: coarse)") {
    Window.scroll_into_view("bench")
  } else {
    Window.focus(word_field)
  }
}

pub fn spell(typed: Str) { @word = draft.tidy(typed) }

// Adds a parent's letter to the word, or takes it back if it's already there.
pub fn toggle_letter(source: Int) {
  both = @pool else return
  if @review?.slots.find_where(slot => slot.source == source) is some(at) {
    spell(@word[..at] + @word[at + 1..])
  } else {
    spell(@word + both.letters[source].capital())
  }

  go_to_word()
}

pub fn drop_last_letter() {
  spell(@word.first_bytes(max(0, @word.size - 1)))
  go_to_word()
}

pub fn begin_respelling() {
  clear()
  @job = :picking
  Window.focus("person-{game.family.people.size - game.family.births()}")
}

// Puts a child's parents and its word on the bench, or lets it go if it's already there.
fn pick_child(id: Int) {
  person = game.family.people[id]
  birth = person.birth() else {
    toasts.show(wording.not_a_child(person))
    return
  }

  if @job == :respelling(id) {
    clear()
    @job = :picking
    return
  }

  @job = :respelling(id)
  @parents = [birth.first, birth.second]
  @word = person.word
  go_to_word()
}

// Puts a birth that has been unpicked back on the bench.
pub fn rework(step: Step) {
  clear()
  @parents = [step.first, step.second]
  @word = step.word
}

// Chooses a hint's parents, and leaves its word to be spelled.
pub fn show_clue(step: Step) {
  @parents = [step.first, step.second]
  @word = ""
  @clue = step
}

// Empties the bench. After a respelling, the focus goes back to where that began.
pub fn cancel() {
  if @job is not :sewing { Window.focus(respell_button) }
  clear()
}

pub fn clear() {
  @job = :sewing
  @parents = []
  @clue = none
  @word = ""
}

// Another tab may have unpicked someone who is on the bench, or used the last of the cloth. Any
// change of theirs ends a respelling.
pub fn follow_changed_quilt() {
  if @job is not :sewing {
    toasts.show(wording.respelling_ended)
    clear()
  }

  @clue = none
  is_stale = match @parents {
    [first] => first >= game.family.people.size or game.family.why_closed() is not none
    [first, second] => game.family.pairing_refusal(first, second) is not none
    else => false
  }

  if is_stale { clear() }
}
