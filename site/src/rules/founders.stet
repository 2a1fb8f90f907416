// What a player gives to make a family, and what can be wrong with it.
import unicode
import ./letters { heirloom_count }

pub const longest_surname = 20
pub const longest_riddle = 100
pub const shortest_name = 3
pub const longest_name = 9

// An ancestor's name as it's typed, and the position of its heirloom, not counting spaces before
// it.
pub data Name { typed: Text = "", heirloom: Int = 0 }

pub fn Name.word(self) -> Text { unicode.trim(@typed).lower_ascii() }

pub fn Name.is_letters(self) -> Bool { @word().bytes.all(byte => byte is 'a'..='z') }

// The heirloom stays where it was tapped for as long as that letter does.
pub fn Name.retyped(self, typed: Str) -> Name {
  next = Name { ..self, typed }
  if next.treasure() == @treasure() { next } else { Name { typed } }
}

pub fn Name.treasure(self) -> u8? { @word().bytes.get(@heirloom) }

// The name as a pattern has it, with its heirloom as its one capital.
pub fn Name.marked(self) -> Text {
  word = @word()
  word[..@heirloom] + word[@heirloom..=@heirloom].upper_ascii() + word[@heirloom + 1..]
}

pub fn Name.from_marked(word: Str) -> Name {
  Name { typed: word, heirloom: word.bytes.find_where(byte => byte is 'A'..='Z') else word.size }
}

// Each Int is an ancestor's position. Of two that clash, the later is at fault.
pub type Fault =
  | no_surname
  | long_surname
  | no_name(Int)
  | not_letters(Int)
  | wrong_length(Int)
  | no_heirloom(Int)
  | same_name(at: Int, earlier: Int)
  | same_heirloom(at: Int, earlier: Int)

// Which ancestor has to change, or none if it's the surname.
pub fn Fault.ancestor(self) -> Int? {
  match self {
    :no_surname | :long_surname => none
    :no_name(at) | :not_letters(at) | :wrong_length(at) | :no_heirloom(at) => at
    :same_name(at, _) | :same_heirloom(at, _) => at
  }
}

spec fn is_sound(name: Name) -> Bool {
  3 <= name.word().size <= 9
    and 0 <= name.heirloom < name.word().size
    and every byte in name.word().bytes { 'a' <= byte <= 'z' }
}

pub spec fn are_sound(names: [Name]) -> Bool {
  every at, name in names {
    is_sound(name) and every earlier in names[..at] {
      earlier.word() != name.word() and earlier.treasure() != name.treasure()
    }
  }
}

// At most one for the surname, and one for each ancestor.
pub fn faults(surname: Str, names: [Name]) -> List<Fault> {
  require names.size == heirloom_count
  claim result.is_empty() == (surname_fault(surname) is none and are_sound(names))

  var found = List<Fault>()
  if surname_fault(surname) is some(fault) { found.push(fault) }
  for at in 0..names.size {
    if name_fault(names, at) is some(fault) { found.push(fault) }
  }

  found
}

pub fn surname_fault(typed: Str) -> Fault? {
  surname = unicode.trim(typed)
  if surname.is_empty() { return :no_surname }
  if unicode.grapheme_count(surname) > longest_surname { :long_surname } else { none }
}

fn name_fault(names: [Name], at: Int) -> Fault? {
  (name, before) = (names[at], names[..at])
  word = name.word()
  if word.is_empty() { return :no_name(at) }
  if not name.is_letters() { return :not_letters(at) }
  if not (shortest_name <= word.size <= longest_name) { return :wrong_length(at) }
  if name.treasure() is none { return :no_heirloom(at) }
  if before.find_where(it => it.word() == word) is some(earlier) { return :same_name(at, earlier) }
  :same_heirloom(at, try before.find_where(it => it.treasure() == name.treasure()))
}

pub fn fits_riddle(riddle: Str) -> Bool { unicode.grapheme_count(riddle) <= longest_riddle }
