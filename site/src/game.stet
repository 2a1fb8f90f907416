// The quilt that's open, and the birth that's being prepared on it.
import widgets/toasts
import ./rules/draft
import ./rules/patterns
import ./wording

pub const word_field = "word"

pub var family = patterns.all[0].start()

// The ids of up to two people, who are always allowed to pair up.
pub var parents = List<Int>()
pub var word = ""

pub live pool = if @parents is [first, second] { some(@family.pool(first, second)) } else { none }
pub live review = @pool.map(both => draft.review(both, @word))

// Chooses someone as a parent, or lets them go. A third choice replaces the second, so that it's
// quick to try one word with several partners.
pub fn choose(id: Int) {
  if @parents.has(id) {
    @parents.retain(other => other != id)
    @word = ""
    return
  }

  if @parents.first() is some(first) and @family.pairing_refusal(first, id) is some(refusal) {
    toasts.show(wording.refusal(refusal, @family.people[first], @family.people[id]))
    return
  }

  @parents.truncate(1)
  @parents.push(id)
  if @parents.size == 2 { go_to_word() }
}

// Whether choosing this person now would be refused.
pub fn is_barred(id: Int) -> Bool {
  first = @parents.first() else return false
  first != id and @family.pairing_refusal(first, id) is not none
}

// On a touch screen, the focus would bring up a keyboard that hides the letters to tap.
fn go_to_word() {
  if Window.matches_media("(pointer: coarse)") {
    Window.scroll_into_view("bench")
  } else {
    Window.focus(word_field)
  }
}

pub fn spell(typed: Str) { @word = draft.tidy(typed) }

// Adds a parent's letter to the word, or takes it back if it's already there.
pub fn toggle_letter(source: Int) {
  both = @pool else return
  if @review?.slots.find_where(slot => slot.source == source) is some(at) {
    spell(@word[..at] + @word[at + 1..])
  } else {
    spell(@word + both.letters[source].capital())
  }

  go_to_word()
}

pub fn drop_last_letter() {
  spell(@word.first_bytes(max(0, @word.size - 1)))
  go_to_word()
}

pub fn sew() {
  [first, second] = @parents else return

  // The bench is already saying what's wrong with a word that's refused.
  @family.sew(first, second, @word) catch _ { return }
  clear_bench()
  Window.focus("person-{@family.people.size - 1}")
}

pub fn clear_bench() {
  @parents = []
  @word = ""
}
