// What always holds in a family. These are worded from a player's side, by who is whose
// parent, so that they don't share a mistake with the lineages that the rules work from.
import ./family { Birth, Family, Person }
import ./kinship
import ./letters { Letter }

spec fn is_parent(family: Family, parent: Int, child: Int) -> Bool {
  0 <= child < family.people.size
    and family.people[child].origin is :child(birth)
    and (birth.first == parent or birth.second == parent)
}

spec fn have_child(family: Family, a: Int, b: Int, child: Int) -> Bool {
  0 <= child < family.people.size
    and family.people[child].origin is :child(birth)
    and ((birth.first == a and birth.second == b) or (birth.first == b and birth.second == a))
}

// Nobody has a child alone, or with their parent or grandparent.
pub proof fn never_in_one_line(family: Family, a: Int, b: Int, child: Int, between: Int) {
  require have_child(family, a, b, child)
  claim a != b and not is_parent(family, a, b)
  claim not (is_parent(family, a, between) and is_parent(family, between, b))
}

// Nor with a sibling or a half sibling, an aunt or an uncle, or a first cousin.
pub proof fn never_near_kin(
  family: Family,
  a: Int,
  b: Int,
  child: Int,
  elder: Int,
  x: Int,
  y: Int,
) {
  require have_child(family, a, b, child)
  claim not (is_parent(family, elder, a) and is_parent(family, elder, b))
  claim not (is_parent(family, elder, a)
    and is_parent(family, elder, y)
    and is_parent(family, y, b))
  claim not (is_parent(family, elder, x)
    and is_parent(family, x, a)
    and is_parent(family, elder, y)
    and is_parent(family, y, b))

  // In each case the elder would be at most two steps above both of them.
  never_close_kin(family, a, b, child)
  one_step_down(family, elder, elder, a, 0)
  one_step_down(family, elder, elder, b, 0)
  one_step_down(family, elder, elder, x, 0)
  one_step_down(family, elder, elder, y, 0)
  one_step_down(family, elder, x, a, 1)
  one_step_down(family, elder, y, b, 1)
}

// Nor with a great-aunt or a great-uncle, `a`, whose parent is a great-grandparent of `b`.
pub proof fn never_a_great_aunt(
  family: Family,
  a: Int,
  b: Int,
  child: Int,
  elder: Int,
  x: Int,
  y: Int,
) {
  require have_child(family, a, b, child) and is_parent(family, elder, a)
  claim not (is_parent(family, elder, x) and is_parent(family, x, y) and is_parent(family, y, b))

  // The elder would be one step above `a`, and three above `b`.
  never_close_kin(family, a, b, child)
  one_step_down(family, elder, elder, a, 0)
  one_step_down(family, elder, elder, x, 0)
  one_step_down(family, elder, x, y, 1)
  one_step_down(family, elder, y, b, 2)
}

// Whether `elder` is reached by going up from child to parent just this many times.
spec fn is_above(family: Family, elder: Int, id: Int, steps: Int) -> Bool {
  if not (0 <= id < family.people.size) or steps < 0 { return false }
  if steps == 0 { return elder == id }
  family.people[id].origin is :child(birth)
    and (is_above(family, elder, birth.first, steps - 1)
      or is_above(family, elder, birth.second, steps - 1))
}

proof fn one_step_down(family: Family, elder: Int, parent: Int, child: Int, steps: Int) {
  claim if is_parent(family, parent, child) {
    is_above(family, parent, parent, 0)
      and if is_above(family, elder, parent, steps) { is_above(family, elder, child, steps + 1) }
  }
}

// One is in the other's direct line, however long, or they're at most four steps apart through a
// forebear that they share.
spec fn are_close_kin(family: Family, a: Int, b: Int) -> Bool {
  any elder: Int {
    any up: Int {
      any down: Int {
        is_above(family, elder, a, up)
          and is_above(family, elder, b, down)
          and (up == 0 or down == 0 or up + down <= 4)
      }
    }
  }
}

// A lineage holds all of a person's real forebears, and nobody else.
proof fn lineage_is_exact(family: Family, elder: Int, id: Int, steps: Int) {
  about is_above

  require 0 <= id < family.people.size

  claim kinship.includes(family.people[id].lineage, elder, steps)
    == is_above(family, elder, id, steps)

  decreases id

  if family.people[id].origin is :child(birth) {
    lineage_is_exact(family, elder, birth.first, steps - 1)
    lineage_is_exact(family, elder, birth.second, steps - 1)
  }
}

proof fn closeness_is_exact(family: Family, a: Int, b: Int) {
  require 0 <= a < family.people.size and 0 <= b < family.people.size
  claim kinship.are_close(family.people[a].lineage, family.people[b].lineage)
    == are_close_kin(family, a, b)

  prove every id in [a, b] {
    every kin in family.people[id].lineage { is_above(family, kin.id, id, kin.steps) }
  } by {
    lineage_is_exact(family, kin.id, id, kin.steps)
  }
}

// No child's parents are close kin.
pub proof fn never_close_kin(family: Family, a: Int, b: Int, child: Int) {
  require have_child(family, a, b, child)
  claim not are_close_kin(family, a, b)

  // A family's type says this of their lineages, which are exact.
  closeness_is_exact(family, a, b)
}

// While a quilt is open, two people are kept apart just when they're close kin or both newcomers.
pub proof fn only_close_kin_are_refused(family: Family, a: Int, b: Int) {
  require 0 <= a < family.people.size and 0 <= b < family.people.size
  require not family.is_finished() and child_count(family) < 8

  spec are_newcomers = family.people[a].origin is :newcomer and family.people[b].origin is :newcomer
  claim (family.pairing_refusal(a, b) is none) == not (are_close_kin(family, a, b) or are_newcomers)
  claim (family.pairing_refusal(a, b) is some(:related(_))) == are_close_kin(family, a, b)

  closeness_is_exact(family, a, b)
}

// Everyone's letters spell their word, whether they're an ancestor, a newcomer or a child.
pub proof fn letters_spell_the_word(family: Family) {
  claim every person in family.people {
    person.letters.map(letter => letter.byte) == person.word.bytes
  }
}

// An heirloom never changes on its way down: wherever it's found, it's its ancestor's own letter.
pub proof fn heirlooms_never_change(family: Family, id: Int, letter: Letter) {
  require 0 <= id < family.people.size and family.people[id].letters.has(letter)
  claim if letter.heirloom is some(heirloom) { family.people[heirloom].letters.has(letter) }
  decreases id

  if family.people[id].origin is :child(birth) {
    heirlooms_are_inherited(family, birth.first, birth.second, id)
    if family.people[birth.first].letters.has(letter) {
      heirlooms_never_change(family, birth.first, letter)
    } else {
      heirlooms_never_change(family, birth.second, letter)
    }
  }
}

// A lost heirloom never comes back: a child has one only if a parent had it, in the same letter.
pub proof fn heirlooms_are_inherited(family: Family, a: Int, b: Int, child: Int) {
  require have_child(family, a, b, child)
  claim every letter in family.people[child].letters {
    family.people[a].letters.has(letter) or family.people[b].letters.has(letter)
  }
}

// A child's patch shows its word, no parent's letter is used twice in it, and neither parent gives
// fewer than two. The first parent's letters are numbered before the second's.
pub proof fn letters_are_traced(family: Family, id: Int, birth: Birth) {
  require 0 <= id < family.people.size and family.people[id].origin == :child(birth)

  spec child = family.people[id]
  spec first = family.people[birth.first].letters
  spec second = family.people[birth.second].letters
  spec sources = birth.sources

  claim child.letters.size == child.word.size and sources.size == child.word.size
  claim every i in 0..sources.size {
    child.letters[i].byte == child.word[i] and (first + second).get(sources[i]) == child.letters[i]
  }

  claim every i in 0..sources.size {
    every j in 0..i { sources[i] != sources[j] }
  }

  claim sources.count(source => source < first.size) >= 2
  claim sources.count(source => source >= first.size) >= 2
}

spec fn is_heir(person: Person) -> Bool {
  every heirloom in 0..4 {
    any letter in person.letters { letter.heirloom == heirloom }
  }
}

spec fn child_count(family: Family) -> Int {
  family.people.count(person => person.origin is :child(_))
}

// A quilt is finished just when someone carries all four heirlooms. That can only be a child, and
// nobody is born after them.
pub proof fn finished_by_the_last_child(family: Family) {
  claim family.is_finished() == any person in family.people { is_heir(person) }
  claim every id, person in family.people {
    if is_heir(person) { person.origin is :child(_) and id == family.people.size - 1 }
  }
}

// There's never a ninth child, and a quilt stays open until it's finished or has eight.
pub proof fn cloth_for_eight(family: Family) {
  claim family.births() == child_count(family) and child_count(family) <= 8
  claim (family.why_closed() == :finished) == family.is_finished()
  claim (family.why_closed() is none) == (not family.is_finished() and child_count(family) < 8)
}

// A newcomer only ever marries into the family.
pub proof fn never_two_newcomers(family: Family, a: Int, b: Int, child: Int) {
  require have_child(family, a, b, child)
  claim not (family.people[a].origin is :newcomer and family.people[b].origin is :newcomer)
}
