// A family that a player made. Its code holds all of it, and is both what a link carries and what
// its quilt is saved under. So two families share a quilt only if they match in every part.
import codec
import crc
import unicode
import ./chest { Progress }
import ./dictionary
import ./family { Family }
import ./founders { Name }
import ./letters { heirloom_count }
import ./patterns { Pattern }
import ./planner

pub const newcomer_count = 6

// These are written as a Pattern's are. Par isn't among them, since the planner decides it.
pub data Made { surname: Text, ancestors: Text, newcomers: Text, legend: Text, riddle: Text = "" }

// The code hides the legend from a glance, and ends in a checksum that shows any damage.
pub fn Made.code(self) -> Text { sealed(@lines()) }

fn Made.lines(self) -> Text {
  "{@surname}\n{@ancestors}\n{@newcomers}\n{@legend}\n{@riddle}"
}

fn sealed(lines: [u8]) -> Text { "{codec.base64_url(lines)}.{crc.crc32(0, lines).hex(8)}" }

// Every code is longer than this, and no other id is. It goes by size, so that it still knows a
// code that's damaged.
pub fn is_code(id: Str) -> Bool { id.size > 40 }

// Reads a code, with the checks that are quick. `pattern` has the rest.
pub fn from_code(code: Str) -> Made? {
  claim if result is some(made) { made.code() == code and made.is_well_formed() }

  made = try from_lines(try (try unsealed(code)).utf8())
  if made.code() == code and made.is_well_formed() { made } else { none }
}

fn unsealed(code: Str) -> List<u8>? {
  codec.from_base64_exact(code.cut('.').0, codec.base64_url_safe)
}

fn from_lines(lines: Str) -> Made? {
  (surname, some(after_surname)) = lines.cut('\n') else return none
  (ancestors, some(after_ancestors)) = after_surname.cut('\n') else return none
  (newcomers, some(after_newcomers)) = after_ancestors.cut('\n') else return none
  (legend, some(riddle)) = after_newcomers.cut('\n') else return none
  Made { surname, ancestors, newcomers, legend, riddle }
}

// Only a riddle could have a line break and still be read back, since it comes last.
fn Made.has_one_line_each(self) -> Bool {
  not (@surname.has('\n') or @ancestors.has('\n') or @newcomers.has('\n') or @legend.has('\n'))
}

proof fn lines_read_back(made: Made) {
  require made.has_one_line_each()
  claim from_lines(made.lines()) == made

  after_newcomers = "{made.legend}\n{made.riddle}"
  after_ancestors = "{made.newcomers}\n{after_newcomers}"
  after_surname = "{made.ancestors}\n{after_ancestors}"
  prove made.lines() == "{made.surname}\n{after_surname}"
}

// Two families have the same code only if they match in every part.
pub proof fn codes_differ(a: Made, b: Made) {
  require a.is_well_formed() and b.is_well_formed()
  claim (a.code() == b.code()) == (a == b)

  // The same code has the same lines, and each family can be read back from those.
  lines_read_back(a)
  lines_read_back(b)
}

// Nor does a made family have the id of one of the 24, whatever it's called.
pub proof fn code_is_no_surname(made: Made) {
  claim every pattern in patterns.all { pattern.id() != made.code() }
}

// The surname that a damaged code begins with, if there's still one to be made out.
pub fn surname_in(code: Str) -> Text? {
  var lines = List<u8>()
  for group in code.bytes.chunks(4) {
    lines.extend(codec.from_base64_exact(group, codec.base64_url_safe) else break)
  }

  (first, some(_)) = lines.cut('\n') else return none
  surname = try first.utf8()
  if founders.surname_fault(surname) is none { Text(surname) } else { none }
}

pub fn Made.names(self) -> List<Name> { @ancestors.split(' ').list().map(Name.from_marked) }

fn Made.offered(self) -> List<Text> { @newcomers.split(' ').list().map(word => Text(word)) }

fn Made.is_well_formed(self) -> Bool {
  names = @names()
  names.size == heirloom_count
    and founders.faults(@surname, names).is_empty()
    and names.map(name => name.marked()).join(" ") == @ancestors
    and unicode.trim(@surname) == @surname
    and @has_one_line_each()
    and founders.fits_riddle(@riddle)
    and @offered().size == newcomer_count
    and Set.of(names.map(name => name.word()) + @offered()).size == heirloom_count + newcomer_count
}

// The only way to open a made family. It's refused if it breaks a rule, and since that means
// following the plan to the end, it takes as long as several hints.
pub fn Made.pattern(self) -> Pattern? {
  claim if result is some(pattern) {
    planner.plan_ends_on(pattern.start(), pattern.legend, pattern.legend, pattern.par())
  }

  claim if result is some(pattern) {
    pattern == @with_par(pattern.par())
      and @is_well_formed()
      and dictionary.everyday.has(@legend)
      and every word in @offered() { dictionary.everyday.has(word) }
  }

  if not @is_well_formed() { return none }
  if not (@offered() + [@legend]).all(word => dictionary.everyday.has(word)) { return none }
  solution = try planner.follow_plan(@start(), @legend)
  if solution.last_word == @legend { @with_par(solution.steps.size) } else { none }
}

fn Made.with_par(self, par: Int) -> Pattern {
  Pattern {
    surname: @surname,
    source: :made(@code(), par),
    ancestors: @ancestors,
    newcomers: @newcomers,
    legend: @legend,
    riddle: @riddle,
  }
}

// Par has no bearing on who is born, so these needn't wait for it.
pub fn Made.start(self) -> Family { @with_par(0).start() }
pub fn Made.replay(self, progress: Progress) -> Family { progress.replay(@with_par(0)) }
