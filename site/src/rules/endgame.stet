// The last two births of a quilt. These searches try every couple and every word, so they miss
// nothing.
import ./dictionary
import ./family { Family, Person, Step, most_births }
import ./kinship
import ./letters { Letter, Pool, carries, heirloom_count, heirlooms, heirlooms_in }

part endgame_lemmas

// This birth is within the rules, and its child would have every heirloom.
pub spec fn would_finish(family: Family, step: Step) -> Bool {
  if family.pairing_refusal(step.first, step.second) is not none { return false }
  pool = family.pool(step.first, step.second)
  dictionary.all.has(step.word)
    and pool.trace(step.word) is some(sources)
    and every heirloom in 0..heirloom_count { carries(pool.inherit(sources), heirloom) }
}

// These two births can be sewn in turn, and the quilt is then finished.
pub spec fn would_finish_in_two(family: Family, step: Step, last: Step) -> Bool {
  after(family, step) is some(next) and after(next, last) is some(end) and end.is_finished()
}

// The claims use this, since a spec function can't assume that a call which edits will return.
pub fn after(family: Family, step: Step) -> Family? {
  var next = family
  next.sew(step.first, step.second, step.word) catch _ { return none }
  next
}

pub fn finishing_births(family: Family) -> List<Step> {
  claim every step: Step { result.has(step) == would_finish(family, step) }

  var found = List<Step>()
  for first in 0..family.people.size {
    invariant every step: Step {
      found.has(step) == (would_finish(family, step) and step.first < first)
    }

    for second in 0..family.people.size {
      invariant every step: Step {
        is_tried = step.first < first or (step.first == first and step.second < second)
        found.has(step) == (would_finish(family, step) and is_tried)
      }

      if family.pairing_refusal(first, second) is not none { continue }
      words = finishing_words(family.pool(first, second), dictionary.all)
      found.extend(words.map(word => Step { first, second, word }))
    }
  }

  found
}

fn finishing_words(pool: Pool, words: [Text]) -> List<Text> {
  claim every word: Text {
    result.has(word) == (words.has(word) and keeps_all(pool, word))
  }

  if not has_all(pool.letters) { return [] }
  words.filter(word => could_keep_all(pool.letters, word) and keeps_all(pool, word))
}

fn has_all(letters: [Letter]) -> Bool { heirlooms.all(heirloom => carries(letters, heirloom)) }

fn keeps_all(pool: Pool, word: Str) -> Bool {
  pool.trace(word) is some(sources) and has_all(pool.inherit(sources))
}

// Rules out most words without tracing them.
fn could_keep_all(letters: [Letter], word: Str) -> Bool {
  claim every pool: Pool {
    if pool.letters == letters and keeps_all(pool, word) { result }
  }

  heirlooms.all(heirloom => {
    letters.any(letter => letter.heirloom == heirloom and word.bytes.has(letter.byte))
  })
}

// These two could have a last child with this word, with either as the first parent.
spec fn finish_together(a: [Letter], b: [Letter], last_word: Str) -> Bool {
  any both: Pool {
    (joins(both, a, b) or joins(both, b, a)) and keeps_all(both, last_word)
  }
}

spec fn joins(pool: Pool, first: [Letter], second: [Letter]) -> Bool {
  pool.letters == first + second and pool.split == first.size
}

// The couple can have a child with this word, who could finish the quilt with `partner`.
spec fn is_link(pool: Pool, word: Str, partner: [Letter], last_word: Str) -> Bool {
  pool.trace(word) is some(sources) and finish_together(pool.inherit(sources), partner, last_word)
}

spec fn may_wed_child(family: Family, first: Int, second: Int, partner: Person) -> Bool {
  (a, b) = (family.people[first], family.people[second])
  not kinship.are_close(
    kinship.lineage_of_child(family.people.size, a.lineage, b.lineage),
    partner.lineage,
  )
}

// What it takes for `step` to be the last birth but one, in terms of the family before it.
spec fn leads_to(family: Family, step: Step, partner: Person, last_word: Text) -> Bool {
  family.pairing_refusal(step.first, step.second) is none
    and may_wed_child(family, step.first, step.second, partner)
    and dictionary.all.has(last_word)
    and spells_heirlooms(family, last_word)
    and is_link(family.pool(step.first, step.second), step.word, partner.letters, last_word)
}

// The child of `step` could be a parent of the last child.
pub spec fn is_linking(family: Family, step: Step) -> Bool {
  any partner in family.people {
    any last_word: Text { leads_to(family, step, partner, last_word) }
  }
}

// Someone that a child could pair up with, and the words that might be their last child.
data Partner { letters: List<Letter>, last_words: List<Text> }

// A birth may drop an heirloom that the child's partner has too, but the bench warns of that. So
// one that drops none ranks first, and then a short word.
data Rank { drops_heirloom: Bool, size: Int }
Rank is Ordered

// Anything beats no rank at all. A tie doesn't, so the first that was found stays.
fn Rank.beats(self, bar: Rank?) -> Bool {
  if bar is some(best) { self < best } else { true }
}

data Link { step: Step, rank: Rank }

// The best birth with one of these words whose child could be a parent of the last one. There may
// be many thousands, so only those that would be better than the best so far are looked into.
pub fn linking_birth(family: Family, words: [Text]) -> Step? {
  claim every step: Step {
    if words.has(step.word) and is_linking(family, step) { result is not none }
  }

  last_words = possible_last_words(family)
  var best: Link? = none
  for first in 0..family.people.size {
    // Every couple with an earlier first parent has been tried.
    invariant every step: Step {
      if words.has(step.word) and is_linking(family, step) and step.first < first {
        best is not none
      }
    }

    for second in 0..family.people.size {
      invariant every step: Step {
        is_tried = step.first < first or (step.first == first and step.second < second)
        if words.has(step.word) and is_linking(family, step) and is_tried { best is not none }
      }

      if family.pairing_refusal(first, second) is not none { continue }
      if linking_word(family, first, second, words, last_words, best?.rank) is some((word, rank)) {
        best = Link { step: Step { first, second, word }, rank }
      }
    }
  }

  best?.step
}

fn linking_word(
  family: Family,
  first: Int,
  second: Int,
  words: [Text],
  last_words: [Text],
  to_beat: Rank?,
) -> (Text, Rank)? {
  proved require every word in dictionary.all {
    if spells_heirlooms(family, word) { last_words.has(word) }
  }

  claim every word in words {
    if is_linking(family, Step { first, second, word }) {
      to_beat is not none or result is not none
    }
  }

  partners =
    family.people.filter_map(person => partner_of_child(family, first, second, person, last_words))
  prove every word: Text {
    every person in family.people {
      every last_word: Text {
        if leads_to(family, Step { first, second, word }, person, last_word) {
          any partner in partners {
            partner.letters == person.letters and partner.last_words.has(last_word)
          }
        }
      }
    }
  }

  pool = family.pool(first, second)
  found = child_for(pool, partners, words, to_beat)
  prove every word in words {
    every person in family.people {
      every last_word: Text {
        if leads_to(family, Step { first, second, word }, person, last_word) {
          to_beat is not none or found is not none
        }
      }
    }
  }

  found
}

// The words that have every heirloom's spelling.
fn possible_last_words(family: Family) -> List<Text> {
  claim every word in dictionary.all {
    if spells_heirlooms(family, word) { result.has(word) }
  }

  treasures = family.people.flat_map(it => it.letters).filter(it => it.heirloom is not none)

  // These steps spare the prover a long search.
  prove every person in family.people {
    every letter in person.letters {
      if letter.heirloom is not none { treasures.has(letter) }
    }
  }

  prove every word: Text {
    if spells_heirlooms(family, word) { could_keep_all(treasures, word) }
  }

  dictionary.all.filter(word => could_keep_all(treasures, word))
}

spec fn spells_heirlooms(family: Family, word: Str) -> Bool {
  every heirloom in heirlooms {
    any person in family.people {
      any letter in person.letters { letter.heirloom == heirloom and word.bytes.has(letter.byte) }
    }
  }
}

// Gives none if this person can't finish the quilt with any child of the couple.
fn partner_of_child(
  family: Family,
  first: Int,
  second: Int,
  person: Person,
  last_words: [Text],
) -> Partner? {
  claim every word: Text {
    every last_word: Text {
      if last_words.has(last_word)
          and leads_to(family, Step { first, second, word }, person, last_word) {
        result is some(partner)
          and partner.letters == person.letters
          and partner.last_words.has(last_word)
      }
    }
  } by {
    link_comes_from(
      family.pool(first, second),
      word,
      person.letters,
      last_word,
      family.people[first].letters + family.people[second].letters + person.letters,
    )
  }

  (a, b) = (family.people[first], family.people[second])
  all_three = a.letters + b.letters + person.letters
  if not has_all(all_three) { return none }
  lineage = kinship.lineage_of_child(family.people.size, a.lineage, b.lineage)
  if kinship.between(lineage, person.lineage) is not none { return none }
  within_reach = spellable(all_three, last_words)
  if within_reach.is_empty() { return none }
  Partner { letters: person.letters, last_words: within_reach }
}

// The best of these words that would let the couple's child finish the quilt with one of the
// partners, if it beats that rank.
fn child_for(pool: Pool, partners: [Partner], words: [Text], to_beat: Rank?) -> (Text, Rank)? {
  claim every word in words {
    every partner in partners {
      every last_word in partner.last_words {
        if is_link(pool, word, partner.letters, last_word) {
          to_beat is not none or result is not none
        }
      }
    }
  }

  if partners.is_empty() { return none }
  offered = heirlooms_in(pool.letters)
  var best: (Text, Rank)? = none
  candidates = spellable(pool.letters, words)
  for at, word in candidates {
    // A word is only skipped once there's one to beat.
    invariant to_beat is not none or best is not none or every tried in candidates[..at] {
      every partner in partners {
        every last_word in partner.last_words {
          not is_link(pool, tried, partner.letters, last_word)
        }
      }
    }

    bar = best?.1 else to_beat

    // Tracing is slow, so skip a word that wouldn't win even if it dropped no heirloom.
    at_best = Rank { drops_heirloom: false, size: word.size }
    if not at_best.beats(bar) { continue }

    child = pool.inherit(pool.trace(word) else continue)
    rank = Rank { drops_heirloom: heirlooms_in(child) != offered, size: word.size }
    if not rank.beats(bar) { continue }
    if partners.any(partner => partner.can_finish_with(child)) { best = (word, rank) }
  }

  best
}

fn Partner.can_finish_with(self, child: [Letter]) -> Bool {
  claim every last_word in @last_words {
    if finish_together(child, @letters, last_word) { result }
  }

  (ahead, behind) = (Pool(child, @letters), Pool(@letters, child))
  if not has_all(ahead.letters) { return false }
  within_reach = spellable(ahead.letters, @last_words)
  within_reach.any(last_word => keeps_all(ahead, last_word) or keeps_all(behind, last_word))
}

spec fn has_letters(letters: [Letter], word: Str) -> Bool {
  every byte in word.bytes {
    any letter in letters { letter.byte == byte }
  }
}

// The words that use no other letters than these, however many times.
fn spellable(letters: [Letter], words: [Text]) -> List<Text> {
  claim every word: Text {
    result.has(word) == (words.has(word) and has_letters(letters, word))
  }

  is_there = List.filled_by(256, byte => letters.any(letter => letter.byte == byte))
  words.filter(word => word.bytes.all(byte => is_there[byte]))
}
