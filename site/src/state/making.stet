// The family that's being made. What's typed stays until its sewing starts.
import unicode
import widgets/toasts
import ../rules/founders { Fault, Name }
import ../rules/letters { heirloom_count }
import ../rules/made { Made }
import ../rules/maker { Refusal }
import ../rules/patterns { Pattern }
import ../wording
import ./pattern_book
import ./saving

// No attempt begins after this, which leaves a slow device time to finish one and answer in five.
const patience = 2s

pub var surname = ""
pub var names = List.filled(heirloom_count, Name {})

// Faults aren't pointed out until the player has first asked for the family.
var has_asked = false
pub live faults = if @has_asked { founders.faults(@surname, @names) } else { List<Fault>() }
pub var refusal: Refusal? = none

pub data Found { family: Made, pattern: Pattern }
pub var found: Found? = none

pub const riddle_field = "own-riddle"

// There's a riddle once the player has asked to see a legend, and it's for that legend alone.
data Riddle { legend: Text, text: Text = "" }
var written: Riddle? = none
pub live riddle = if @written?.legend == @found?.family.legend { @written?.text } else { none }

pub fn field_for(ancestor: Int?) -> HtmlName {
  if ancestor is some(at) { "ancestor-{at}" } else { "own-surname" }
}

pub fn set_surname(typed: Str) {
  go_back()
  @surname = typed
}

pub fn set_name(at: Int, typed: Str) {
  go_back()
  @names[at] = @names[at].retyped(typed)
}

pub fn set_heirloom(at: Int, position: Int) {
  go_back()
  @names[at].heirloom = position
}

// Forgets the answer, or stops looking for one.
pub fn go_back() {
  search.stop()
  @refusal = none
  @found = none
}

pub action search() {
  skip if running

  @has_asked = true
  @refusal = none
  if @faults.first() is some(fault) { return Window.focus(field_for(fault.ancestor())) }

  deadline = Clock.monotonic() + patience
  legends = maker.legends(@names)
  if legends.is_empty() { return refuse(:no_word) }

  for attempt in 0..maker.most_attempts {
    // This lets the page say that it's looking, and hear the player.
    await sleep(20ms)
    family = maker.proposal(@surname, @names, legends, attempt)
    if family.pattern() is some(pattern) {
      @found = Found { family, pattern }
      return
    }

    if Clock.monotonic() > deadline { break }
  }

  refuse(:no_way)
}

fn refuse(why: Refusal) {
  @refusal = why
  Window.scroll_into_view("no-family")
}

pub fn write_riddle(text: Str) {
  @written = @found.map(it => Riddle { legend: it.family.legend, text })
}

// Says whether the family was added. It isn't if its riddle is too long.
pub fn start_sewing() -> Bool {
  family = @found?.family else return false
  text = @riddle else ""
  pattern = Made {
    ..family,
    riddle: if unicode.trim(text).is_empty() { "" } else { text },
  }.pattern() else {
    Window.focus(riddle_field)
    return false
  }

  if saving.cedar_chest.has(pattern) { toasts.show(wording.already_in_book) }
  pattern_book.add_and_open(pattern)

  go_back()
  @surname = ""
  @names = List.filled(heirloom_count, Name {})
  @has_asked = false
  @written = none
  true
}
