// A child's word while it's still being spelled: where its letters would come from, and what
// stands between it and the quilt.
import ./dictionary { longest_word, shortest_word }
import ./letters { Heirloom, Letter, Pool, heirlooms_in, least_from_each, letters_in_common }

// `source` is a position in the pool, or none if the parents have no such letter to spare.
pub data Slot { letter: Letter, source: Int? }

pub type Side = first | second

pub type Verdict =
  | too_short
  | missing(letter: Letter, available: Int)
  | unknown_word
  | needs_more_from(Side)
  | ready(kept: List<Heirloom>, lost: List<Heirloom>)

pub data Draft { slots: List<Slot>, verdict: Verdict }

// Keeps only what could be part of a word.
pub fn tidy(typed: Str) -> Text {
  letters = typed.lower_ascii().bytes.filter(byte => byte is 'a'..='z')
  letters[..min(letters.size, longest_word)].utf8_lossy()
}

pub fn review(pool: Pool, word: Str) -> Draft {
  // The bench never offers to sew a word that's unknown, or that can't be traced.
  claim if result.verdict is :ready(_, _) { dictionary.has(word) and pool.trace(word) is not none }

  slots = slots_for(pool, word)
  Draft { slots, verdict: judge(pool, word, slots) }
}

fn slots_for(pool: Pool, word: [u8]) -> List<Slot> {
  is_available = List.filled_by(word.size, i => {
    word[..=i].count(byte => byte == word[i]) <= supply(pool, word[i])
  })

  usable = List.filled_by(word.size, i => i).filter(i => is_available[i])
  sources = closest_assignment(pool, usable.map(i => word[i]))

  var slots = word.map(byte => Slot { letter: Letter { byte }, source: none })
  for i, source in sources {
    slots[usable[i]] = Slot { letter: pool.letters[source], source }
  }

  slots
}

// A word that isn't legal yet is traced with fewer letters required of each parent.
fn closest_assignment(pool: Pool, word: [u8]) -> List<Int> {
  for least in reverse 0..=least_from_each {
    if pool.trace(word, least) is some(sources) { return sources }
  }

  panic("the parents have every one of these letters")
}

fn supply(pool: Pool, byte: u8) -> Int { pool.letters.count(letter => letter.byte == byte) }

fn judge(pool: Pool, word: Str, slots: [Slot]) -> Verdict {
  if slots.first_where(slot => slot.source is none) is some(slot) {
    return :missing(slot.letter, supply(pool, slot.letter.byte))
  }

  if word.size < shortest_word { return :too_short }
  if not dictionary.has(word) { return :unknown_word }
  if pool.trace(word) is none {
    first = pool.letters[..pool.split].map(letter => letter.byte)
    return :needs_more_from(
      if letters_in_common(word, first) < least_from_each { :first } else { :second }
    )
  }

  kept = heirlooms_in(slots.map(slot => slot.letter))
  :ready(kept, heirlooms_in(pool.letters).filter(heirloom => not kept.has(heirloom)))
}

// The children that a couple could have, by whether they'd keep every heirloom that it has. If no
// heirloom is at stake, every word is a keeper, and there's no need to say so.
pub data Brood { keepers: List<Text> = [], others: List<Text> = [], is_heirloom_at_stake: Bool }

pub fn Brood.size(self) -> Int { @keepers.size + @others.size }

pub fn brood(pool: Pool) -> Brood {
  available = pool.letters.map(letter => letter.byte)
  wanted = heirlooms_in(pool.letters)

  var found = Brood { is_heirloom_at_stake: not wanted.is_empty() }
  for word in dictionary.all {
    if not word.bytes.all(byte => available.has(byte)) { continue }
    child = pool.inherit(pool.trace(word) else continue)
    if heirlooms_in(child) == wanted { found.keepers.push(word) } else { found.others.push(word) }
  }

  found
}
