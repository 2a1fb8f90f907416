// The people of one quilt, and the rules for a birth.
import json { Json }
import ./dictionary
import ./kinship { Forebear, Kinship }
import ./letters { Heirloom, Letter, Pool, carries, heirloom_count, heirlooms, least_from_each }

// A quilt has cloth for this many children.
pub const most_births = 8

// A person's id is their position in `Family.people`.
pub data Birth { first: Int, second: Int, sources: List<Int> }
pub type Origin = ancestor | newcomer | child(Birth)
pub data Person { word: Text, letters: List<Letter>, lineage: List<Forebear>, origin: Origin }

// An ancestor's word, and the position of its treasured letter.
pub data Ancestor { word: Text, treasure: Size } where treasure < word.size

// A birth as the player asks for it, which is also how it's saved.
pub data Step { first: Int, second: Int, word: Text }
Step is Json

// The ancestors come first, then the newcomers, whether or not they've married in yet, and then
// the children in the order of their births.
pub type Family { pub readonly people: List<Person> }
  claim @people.size >= heirloom_count
  claim every id in 0..@people.size { belongs(@people, id) }
  claim every id in 0..@people.size { has_no_false_forebear(@people, id) }
  claim every person in @people { spells(person.letters, person.word) }
  // Nobody is born beyond the cloth, or after someone who has every heirloom.
  claim @people.count(person => person.origin is :child(_)) <= most_births
  claim every id in 0..@people.size - 1 { not has_every_heirloom(@people[id]) }

spec fn has_every_heirloom(person: Person) -> Bool {
  every heirloom in 0..heirloom_count { carries(person.letters, heirloom) }
}

spec fn spells(row: [Letter], word: [u8]) -> Bool {
  row.size == word.size and every i in 0..row.size { row[i].byte == word[i] }
}

spec fn belongs(people: [Person], id: Int) -> Bool {
  person = people[id]
  kinship.includes(person.lineage, id, 0) and match person.origin {
    :ancestor => id < heirloom_count and has_one_treasure(person, id)
    :newcomer => id >= heirloom_count and person.letters.all(letter => letter.heirloom is none)
    :child(birth) => id >= heirloom_count
      and 0 <= birth.first < id
      and 0 <= birth.second < id
      and is_child_of(person, people[birth.first], people[birth.second], birth.sources)
  }
}

spec fn has_no_false_forebear(people: [Person], id: Int) -> Bool {
  person = people[id]
  :child(birth) = person.origin else return kinship.stands_alone(person.lineage, id)
  people.get(birth.first) is some(first)
    and people.get(birth.second) is some(second)
    and kinship.adds_nobody(person.lineage, id, first.lineage, second.lineage)
}

spec fn has_one_treasure(person: Person, heirloom: Int) -> Bool {
  person.letters.count(letter => letter.heirloom is not none) == 1
    and carries(person.letters, heirloom)
}

proof fn has_no_other_treasure(person: Person, own: Int, other: Int) {
  require has_one_treasure(person, own) and carries(person.letters, other)
  claim other == own
}

spec fn is_child_of(child: Person, first: Person, second: Person, sources: [Int]) -> Bool {
  row = first.letters + second.letters
  not (first.origin is :newcomer and second.origin is :newcomer)
    and not kinship.are_close(first.lineage, second.lineage)
    and kinship.continues(child.lineage, first.lineage)
    and kinship.continues(child.lineage, second.lineage)
    and dictionary.has(child.word)
    and letters.is_legal(row, first.letters.size, child.word, sources, least_from_each)
    and child.letters.size == sources.size
    and every i in 0..sources.size { row.get(sources[i]) == child.letters[i] }
}

pub type Refusal =
  | finished
  | out_of_cloth
  | no_such_person
  | related(Kinship)
  | both_newcomers
  | unknown_word
  | wrong_letters

pub fn Family.new(ancestors: [Ancestor], newcomers: [Text]) -> Family {
  require ancestors.size == heirloom_count

  // The family is just these people, in order, and each heirloom is its ancestor's treasured
  // letter.
  claim result.people.size == heirloom_count + newcomers.size
  claim every id, ancestor in ancestors { is_ancestor(result.people[id], ancestor, id) }
  claim every at, word in newcomers {
    person = result.people[heirloom_count + at]
    person.origin is :newcomer and person.word == word
  }

  var people = List<Person>()
  for id, ancestor in ancestors {
    var letters = plain_letters(ancestor.word)
    letters[ancestor.treasure].heirloom = Heirloom(id)
    people.push(Person {
      word: ancestor.word,
      letters,
      lineage: kinship.founder(id),
      origin: :ancestor,
    })
  }

  for word in newcomers {
    invariant people.size >= heirloom_count and every i in 0..people.size { belongs(people, i) }

    lineage = kinship.founder(people.size)
    people.push(Person { word, letters: plain_letters(word), lineage, origin: :newcomer })
  }

  Family { people }
}

spec fn is_ancestor(person: Person, ancestor: Ancestor, id: Int) -> Bool {
  person.origin is :ancestor
    and person.word == ancestor.word
    and every at, letter in person.letters {
      if at == ancestor.treasure { letter.heirloom == id } else { letter.heirloom is none }
    }
}

fn plain_letters(word: Str) -> List<Letter> { word.bytes.map(byte => Letter { byte }) }

pub fn Person.heirlooms(self) -> List<Heirloom> { letters.heirlooms_in(@letters) }

pub fn Person.birth(self) -> read Birth? {
  if @origin is :child(birth) { birth } else { none }
}

pub fn Family.births(self) -> Int { @people.count(person => person.origin is :child(_)) }

pub fn Family.steps(self) -> List<Step> {
  @people.filter_map(person => {
    birth = try person.birth()
    Step { first: birth.first, second: birth.second, word: person.word }
  })
}

// The letter that an heirloom is, in its ancestor.
pub fn Family.treasure(self, heirloom: Heirloom) -> Letter {
  claim result.heirloom == heirloom and @people[heirloom].letters.has(result)

  found = @people[heirloom].letters.first_where(letter => letter.heirloom == heirloom)
  found else panic("every ancestor has a treasure")
}

// The newcomers who haven't married in.
pub fn Family.waiting(self) -> List<Int> {
  List.filled_by(@people.size, id => id).filter(id => {
    is_parent =
      @people.any(child => child.birth() is some(it) and (it.first == id or it.second == id))
    @people[id].origin is :newcomer and not is_parent
  })
}

// Everyone that a person's heirloom has passed through, from its ancestor down to them. It's
// empty if they don't have that heirloom.
pub fn Family.descent(self, id: Int, heirloom: Heirloom) -> List<Int> {
  claim result.is_empty() == not carries(@people[id].letters, heirloom)
  claim if not result.is_empty() { result[0] == heirloom and result[result.size - 1] == id }
  claim every bearer in result {
    0 <= bearer < @people.size and carries(@people[bearer].letters, heirloom)
  }

  claim every at in 1..result.size {
    @people[result[at]].origin is :child(birth)
      and (birth.first == result[at - 1] or birth.second == result[at - 1])
  }

  position = @people[id].letters.find_where(letter => letter.heirloom == heirloom) else return []
  prove if @people[id].origin is :ancestor { heirloom == id } by {
    has_no_other_treasure(@people[id], id, heirloom)
  }

  birth = @people[id].birth() else return [id]
  is_from_first = birth.sources[position] < @people[birth.first].letters.size
  @descent(if is_from_first { birth.first } else { birth.second }, heirloom) + [id]
}

// The quilt is finished when its last child carries every heirloom.
pub fn Family.is_finished(self) -> Bool {
  claim result == has_every_heirloom(@people[@people.size - 1])

  last = @people[@people.size - 1]
  heirlooms.all(heirloom => carries(last.letters, heirloom))
}

// Says why nobody at all can be born.
pub fn Family.why_closed(self) -> Refusal? {
  if @is_finished() { :finished } else if @births() >= most_births { :out_of_cloth } else { none }
}

// Says why two people can't have a child, whatever its word.
pub fn Family.pairing_refusal(self, first: Int, second: Int) -> Refusal? {
  claim if @why_closed() is some(refusal) { result == refusal }
  claim if result is none { 0 <= first < @people.size and 0 <= second < @people.size }

  // While the quilt is open, any two people may pair up unless they're close or both newcomers.
  claim if @why_closed() is none
      and @people.get(first) is some(a)
      and @people.get(second) is some(b) {
    are_strangers = a.origin is :newcomer and b.origin is :newcomer
    (result is none) == (not kinship.are_close(a.lineage, b.lineage) and not are_strangers)
  }

  if @why_closed() is some(refusal) { return refusal }
  a = @people.get(first) else return :no_such_person
  b = @people.get(second) else return :no_such_person
  if kinship.between(a.lineage, b.lineage) is some(how) { return :related(how) }
  if a.origin is :newcomer and b.origin is :newcomer { return :both_newcomers }
  none
}

pub fn Family.pool(self, first: Int, second: Int) -> Pool {
  claim result.letters == @people[first].letters + @people[second].letters
  claim result.split == @people[first].letters.size

  Pool(@people[first].letters, @people[second].letters)
}

pub fn Family.sew(edit self, first: Int, second: Int, word: Str) {
  spec before = old self
  spec pool = before.pool(first, second)

  // A birth adds one child and changes nobody else, and one that's refused changes nothing.
  claim if fails {
    identical(self, before)
  } else {
    @people.size == before.people.size + 1 and @people[..before.people.size] == before.people
  }

  // The child is the one that was asked for, and no legal assignment would keep more heirlooms.
  claim if succeeds {
    child = @people[before.people.size]
    child.word == word
      and child.origin is :child(birth)
      and birth.first == first
      and birth.second == second
      and every other: List<Int> {
        if pool.allows(word, other, least_from_each) {
          pool.kept(birth.sources) >= pool.kept(other)
        }
      }
  }

  // No birth gets past a closed quilt, or a couple who may not pair up.
  claim if before.pairing_refusal(first, second) is not none { fails }

  // A birth that's within the rules is never refused.
  claim if before.pairing_refusal(first, second) is none and dictionary.has(word) {
    every sources: List<Int> {
      if pool.allows(word, sources, least_from_each) { succeeds }
    }
  }

  if @pairing_refusal(first, second) is some(refusal) { fail refusal }
  if not dictionary.has(word) { fail Refusal.unknown_word }
  parents = @pool(first, second)
  sources = parents.trace(word) else fail Refusal.wrong_letters
  lineage = kinship.lineage_of_child(@people.size, @people[first].lineage, @people[second].lineage)
  letters = parents.inherit(sources)
  @people.push(Person { word, letters, lineage, origin: :child(Birth { first, second, sources }) })
}

// The family sewn again, with another word for the child `id`. Those born later are traced afresh,
// and it stops at a birth that's refused.
pub fn Family.resewn(self, id: Int, word: Str) -> Family {
  require @people.get(id)?.birth() is not none

  // Those born before it are just as they were, and the rest have the same parents.
  claim id <= result.people.size <= @people.size and result.people[..id] == @people[..id]
  claim every at in id..result.people.size { @is_reborn(result.people[at], at, id, word) }

  // Each is traced to keep the most heirlooms that it can, from its parents as they are now.
  claim every at in id..result.people.size {
    if keeps_most(@people, at) { keeps_most(result.people, at) }
  }

  // It's only cut short at a birth that breaks a rule.
  claim if @people.get(result.people.size) is some(next) and next.origin is :child(birth) {
    if result.people.size == id {
      not result.allows(birth.first, birth.second, word)
    } else {
      not result.allows(birth.first, birth.second, next.word)
    }
  }

  var family = Family { people: @people[..id] }
  for at in id..@people.size {
    invariant family.people.size == at and family.people[..id] == @people[..id]
    invariant every born in id..at { @is_reborn(family.people[born], born, id, word) }
    invariant every born in id..at {
      if keeps_most(@people, born) { keeps_most(family.people, born) }
    }

    child = @people[at]
    birth = child.birth() else panic("only children come after a child")
    (first, second) = (birth.first, birth.second)

    // "Show them" tries thousands of words, so a child whose parents are as they were isn't traced.
    is_untouched =
      family.people[first] == @people[first] and family.people[second] == @people[second]
    if at > id and is_untouched and family.why_closed() is none {
      family.add_again(self)
    } else {
      family.sew(first, second, if at == id { word } else { child.word }) catch _ { break }
    }
  }

  family
}

// Adds the next child of `was`, who has the very same parents here.
fn Family.add_again(edit self, was: Family) {
  proved require was.people.get(@people.size) is some(child)
    and child.origin is :child(birth)
    and @people.get(birth.first) == was.people[birth.first]
    and @people.get(birth.second) == was.people[birth.second]
  proved require not @is_finished() and @births() < most_births
  claim @people == old @people + [was.people[old @people.size]]

  @people.push(was.people[@people.size])
}

spec fn Family.is_reborn(self, child: Person, at: Int, id: Int, word: Str) -> Bool {
  child.origin is :child(now)
    and @people[at].origin is :child(was)
    and now.first == was.first
    and now.second == was.second
    and if at == id { child.word == word } else { child.word == @people[at].word }
}

spec fn keeps_most(people: [Person], id: Int) -> Bool {
  :child(birth) = people[id].origin else return true
  first = people.get(birth.first) else return false
  second = people.get(birth.second) else return false
  pool = Pool(first.letters, second.letters)
  every other: List<Int> {
    if pool.allows(people[id].word, other, least_from_each) {
      pool.kept(birth.sources) >= pool.kept(other)
    }
  }
}

spec fn Family.allows(self, first: Int, second: Int, word: Str) -> Bool {
  @pairing_refusal(first, second) is none
    and dictionary.has(word)
    and @pool(first, second).trace(word) is not none
}
