// The quilt that's open, and the birth or the respelling that's being prepared on it.
import storage
import widgets/dialog
import widgets/toasts
import ../rules/catching_up { Overruled }
import ../rules/chest { Chest }
import ../rules/draft
import ../rules/family { Refusal, Step }
import ../rules/made { Made }
import ../rules/patterns { Pattern }
import ../rules/planner
import ../rules/respelling { Loss }
import ../wording
import ./address
import ./saving

pub const word_field = "word"
pub const respell_button = "respell"

live other_tabs = storage.watch(saving.chest_key, on.outside_change: hear_other_tab())

pub var pattern = address.arrival.pattern

task open_chest {
  saving.tell_of_damage()
  for trouble in address.arrival.troubles {
    toasts.show(wording.trouble(trouble), kind: :warning, duration: 0s)
  }

  if address.arrival.is_received {
    add_and_open(address.arrival.pattern)
  } else if not address.arrival.troubles.is_empty() {
    address.show(@pattern)
  }
}

pub live progress = saving.cedar_chest.progress(@pattern)
pub live family = @progress.replay(@pattern)
pub live is_cut_short = @family.births() < @progress.births.size
pub live ribbon = @progress.ribbon(@family, @pattern)

// What the bench is for just now. Respelling begins with picking a child.
pub type Job = sewing | picking | respelling(id: Int)
pub var job = Job.sewing

// The ids of up to two people, who are allowed to pair up, or whose child is being respelled.
pub var parents = List<Int>()
pub var word = ""

// The birth that a hint has pointed to. It's forgotten when the parents or the quilt change.
pub var hint: Step? = none

tested claim match (@job, @parents) {
  (:sewing, []) => true
  (:sewing, [only]) => 0 <= only < @family.people.size and @family.why_closed() is none
  (:sewing, [first, second]) => @family.pairing_refusal(first, second) is none
  (:picking, []) => @family.births() > 0
  (:respelling(id), [first, second]) => @family.people.get(id)?.birth() is some(birth)
    and birth.first == first
    and birth.second == second
  else => false
}

// A hint is for the couple on the bench, and nobody sees one without its counting as help.
tested claim if @hint is some(step) {
  @job is :sewing and @parents == [step.first, step.second] and @progress.had_help
}

pub live pool = if @parents is [first, second] { some(@family.pool(first, second)) } else { none }
pub live review = @pool.map(both => draft.review(both, @word))
pub live snag = if @job is :respelling(id) { respelling.snag(@family, id, @word) } else { none }

pub live losses = if @job is :respelling(id) {
  respelling.losses(@family, id, @word)
} else {
  List<Loss>()
}

pub fn open(chosen: Pattern) {
  clear_bench()
  @pattern = chosen
  catch_up()
  opened = @pattern
  saving.change_chest(it => it.open(opened))
  saving.save()
  address.show(@pattern)
}

// Says whether it opened. One that breaks a rule stays in the book, with its quilt.
pub fn open_made(own: Made) -> Bool {
  chosen = own.pattern() else {
    toasts.show(wording.trouble(:breaks_a_rule(own.surname)), kind: :warning)
    return false
  }

  open(chosen)
  true
}

pub fn add_and_open(own: Pattern) {
  catch_up()
  saving.change_chest(it => it.add(own))
  open(own)
}

pub fn remove(own: Made) {
  was_open = @pattern.id() == own.code()
  catch_up()
  saving.change_chest(it => it.remove(own))
  if was_open { open(patterns.all[0]) } else { saving.save() }
}

// Chooses someone as a parent, or lets them go. A third choice replaces the second, so that it's
// quick to try one word with several partners.
pub fn choose(id: Int) {
  if @job is not :sewing {
    pick_child(id)
    return
  }

  if @parents.has(id) {
    @parents.retain(other => other != id)
    @word = ""
    @hint = none
    return
  }

  if refusal_for(id) is some(refusal) {
    toasts.show(wording.refusal(refusal, @family, @parents.first() else id, id))
    return
  }

  @parents.truncate(1)
  @parents.push(id)
  @hint = none
  if @parents.size == 2 { go_to_word() }
}

fn refusal_for(id: Int) -> Refusal? {
  if @parents.first() is some(first) {
    @family.pairing_refusal(first, id)
  } else {
    @family.why_closed()
  }
}

pub fn is_chosen(id: Int) -> Bool {
  if @job is :sewing { @parents.has(id) } else { @job == :respelling(id) }
}

// Whether this person can't pair up with the parent who was chosen first, or can't be respelled.
pub fn is_barred(id: Int) -> Bool {
  if @job is not :sewing { return @family.people.get(id)?.birth() is none }
  not @parents.is_empty() and not @parents.has(id) and refusal_for(id) is not none
}

// On a touch screen, the focus would bring up a keyboard that hides the letters to tap.
pub fn go_to_word() {
  if Window.matches_media("(pointer: coarse)") {
    Window.scroll_into_view("bench")
  } else {
    Window.focus(word_field)
  }
}

pub fn spell(typed: Str) { @word = draft.tidy(typed) }

// Adds a parent's letter to the word, or takes it back if it's already there.
pub fn toggle_letter(source: Int) {
  both = @pool else return
  if @review?.slots.find_where(slot => slot.source == source) is some(at) {
    spell(@word[..at] + @word[at + 1..])
  } else {
    spell(@word + both.letters[source].capital())
  }

  go_to_word()
}

pub fn drop_last_letter() {
  spell(@word.first_bytes(max(0, @word.size - 1)))
  go_to_word()
}

pub fn sew() {
  [first, second] = @parents else return

  step = Step { first, second, word: @word }

  // The bench is already saying what's wrong with a word that's refused.
  is_sewn = change_quilt((it, sewing) => { it.sew(sewing, step) }) catch _ { false }
  if not is_sewn { return }

  clear_bench()
  if not @family.is_finished() { Window.focus("person-{@family.people.size - 1}") }
}

pub fn begin_respelling() {
  clear_bench()
  @job = :picking
  Window.focus("person-{@family.people.size - @family.births()}")
}

// Puts a child's parents and its word on the bench, or lets it go if it's already there.
fn pick_child(id: Int) {
  person = @family.people[id]
  birth = person.birth() else {
    toasts.show(wording.not_a_child(person))
    return
  }

  if @job == :respelling(id) {
    clear_bench()
    @job = :picking
    return
  }

  @job = :respelling(id)
  @parents = [birth.first, birth.second]
  @word = person.word
  go_to_word()
}

pub fn respell() {
  :respelling(id) = @job else return

  // The bench is already saying what's wrong with a word that's refused.
  new_word = @word
  is_respelled = change_quilt((it, sewing) => { it.respell(sewing, id, new_word) }) catch _ {
    false
  }

  if not is_respelled { return }

  clear_bench()
  if not @family.is_finished() { Window.focus("person-{id}") }
}

// The first hint chooses the parents and gives a clue, and the next spells the word.
pub fn give_hint() {
  if @job is not :sewing { clear_bench() }
  if @hint is some(step) {
    spell(step.word)
  } else if not is_up_to_date() {
    return
  } else if planner.hint(@family, @pattern) is some(plan) {
    if not note_help() { return }
    @parents = [plan.next.first, plan.next.second]
    @word = ""
    @hint = plan.next
  } else {
    toasts.show("No way to finish was found with the cloth that’s left. Try unpicking a patch.")
    return
  }

  go_to_word()
}

// Says whether the help may be given.
pub fn note_help() -> Bool { change_quilt((it, sewing) => it.note_help(sewing)) }

// Takes off the last patch, and puts its parents and its word back on the bench to be reworked.
pub fn unpick() {
  last = @family.steps().last() else return
  if not change_quilt((it, sewing) => it.unpick(sewing)) { return }

  clear_bench()
  @parents = [last.first, last.second]
  @word = last.word
}

pub action start_over() {
  skip if running

  asked_of = @pattern.id()
  question = "Unpick the whole {@pattern.surname} quilt?"
  detail = "It goes back to its four ancestors, and any hints are forgotten."
  if await dialog.confirm(question, detail, accept: "Unpick it all", is_destructive: true) {
    // Another tab may have removed the family meanwhile, and left this one on the Alders.
    if @pattern.id() != asked_of { return }
    if change_quilt((it, sewing) => it.start_over(sewing)) { clear_bench() }
  }
}

// Every change to the open quilt goes through here, and says whether it was made. It isn't if
// another tab has saved patches that this one hasn't shown yet. Those are shown instead.
fn change_quilt<E>(make_change: pure fn(edit Chest, Pattern) fails E) -> Bool fails E {
  if not is_up_to_date() { return false }
  open_now = @pattern
  saving.change_chest(it => make_change(edit it, open_now))
  saving.save()
  true
}

fn hear_other_tab() {
  catch_up()
  saving.save_if_behind()
}

// Catches up, and says whether the player had already seen the open quilt as it is.
fn is_up_to_date() -> Bool {
  (id, seen, begun) = (@pattern.id(), @family.steps(), @job)
  if catch_up().any(it => it.id == id) or @pattern.id() != id or @job != begun { return false }
  if @family.steps() != seen {
    toasts.show(wording.changed_elsewhere(@pattern.surname, is_open: true))
  }

  @family.steps() == seen
}

// Takes in what other tabs have saved, and brings the page into line with it.
fn catch_up() -> ignorable List<Overruled> {
  seen = @progress
  overruled = saving.read_again() else return []
  if not saving.cedar_chest.has(@pattern) {
    leave_removed_family()
  } else if @progress != seen {
    check_bench()
  }

  for quilt in overruled { tell_of(quilt) }
  overruled
}

// Word of lost patches stays, since the player is probably in the other tab just now.
fn tell_of(quilt: Overruled) {
  toasts.show(
    wording.changed_elsewhere(quilt.surname, is_open: quilt.id == @pattern.id()),
    duration: if quilt.has_lost_patches { 0s } else { 5s },
  )
}

fn leave_removed_family() {
  toasts.show("The {@pattern.surname} family is no longer in the pattern book.", duration: 0s)
  clear_bench()
  @pattern = patterns.all[0]
  address.show(@pattern)
}

// Empties the bench. After a respelling, the focus goes back to where that began.
pub fn cancel() {
  if @job is not :sewing { Window.focus(respell_button) }
  clear_bench()
}

fn clear_bench() {
  @job = :sewing
  @parents = []
  @hint = none
  @word = ""
}

// Another tab may have unpicked someone who is on the bench, or used the last of the cloth. Any
// change of theirs ends a respelling.
fn check_bench() {
  if @job is not :sewing {
    toasts.show("This quilt has changed in another tab, so the respelling has ended.")
    clear_bench()
  }

  @hint = none
  is_stale = match @parents {
    [first] => first >= @family.people.size or @family.why_closed() is not none
    [first, second] => @family.pairing_refusal(first, second) is not none
    else => false
  }

  if is_stale { clear_bench() }
}
