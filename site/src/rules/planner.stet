// Looks ahead for a way to finish a quilt, from wherever the player has got to. The search keeps
// only its most promising children, so it can miss a way that takes more than one birth. It only
// ever proposes a birth, and `Family.sew` still decides.
import ./dictionary
import ./family { Family, Step, most_births }
import ./letters {
  Letter, Pool, carries, heirloom_count, heirlooms, heirlooms_in, letters_in_common,
}

// These two set how wide the search is.
const children_per_couple = 3
const children_per_set = 12

const every_heirloom = (1 << heirloom_count) - 1

// The birth to sew next, and how many it takes to finish, counting that one.
pub data Plan { next: Step, births: Int }

// A word with a bit for each letter that it has, by which most words are ruled out at a glance.
data Entry { word: Text, alphabet: Int }

// Someone who is on the quilt, or could be. `carried` has a bit for each heirloom, and `blood` one
// for each ancestor or newcomer that they come from.
data Prospect { letters: List<Letter>, alphabet: Int, carried: Int, blood: Int, route: Route }

// A child that isn't born yet remembers the first birth on the way to it.
type Route = living(id: Int) | unborn(first_step: Step)

// This birth is within the rules, and its child would have every heirloom.
spec fn would_finish(family: Family, step: Step) -> Bool {
  if family.pairing_refusal(step.first, step.second) is not none { return false }
  pool = family.pool(step.first, step.second)
  dictionary.all.has(step.word)
    and pool.trace(step.word) is some(sources)
    and every heirloom in 0..heirloom_count { carries(pool.inherit(sources), heirloom) }
}

// `step` can be sewn, and then `last` would finish the quilt.
spec fn would_finish_in_two(family: Family, step: Step, last: Step) -> Bool {
  var next = family
  next.sew(step.first, step.second, step.word) catch _ { return false }
  would_finish(next, last)
}

// `legend` is a word that would finish the quilt. Children who have more of its letters are tried
// first.
pub fn plan(family: Family, legend: Str) -> Plan? {
  // A plan is only for a quilt that's still open, and never asks for more cloth than is left.
  claim if result is some(found) {
    family.why_closed() is none and 1 <= found.births <= most_births - family.births()
  }

  // Whenever one birth could finish the quilt, the plan is such a birth.
  claim every step: Step {
    if would_finish(family, step) {
      result is some(found) and found.births == 1 and would_finish(family, found.next)
    }
  }

  // Whenever two births could, there's a plan.
  claim every step: Step {
    every last: Step {
      if would_finish_in_two(family, step, last) { result is not none }
    }
  }

  if family.is_finished() { return none }
  if finishing_births(family).min_by(step => finishing_rank(step.word, legend)) is some(next) {
    return Plan { next, births: 1 }
  }

  candidates = candidates_by_heirlooms(family, legend)

  // The prospects in `rounds[n]` are n births away.
  var rounds = [living(family)].list()
  for births in 1..=most_births - family.births() {
    children = next_round(rounds, candidates)
    if children.first_where(child => child.carried == every_heirloom) is some(last)
        and last.route is :unborn(next) {
      return Plan { next, births }
    }

    rounds.push(children)
  }

  none
}

// Unlike the longer search, this tries every couple and every word.
fn finishing_births(family: Family) -> List<Step> {
  claim every step: Step { result.has(step) == would_finish(family, step) }

  var found = List<Step>()
  for first in 0..family.people.size {
    invariant every step: Step {
      found.has(step) == (would_finish(family, step) and step.first < first)
    }

    for second in 0..family.people.size {
      invariant every step: Step {
        is_tried = step.first < first or (step.first == first and step.second < second)
        found.has(step) == (would_finish(family, step) and is_tried)
      }

      if family.pairing_refusal(first, second) is not none { continue }
      words = finishing_words(family.pool(first, second), dictionary.all)
      found.extend(words.map(word => Step { first, second, word }))
    }
  }

  found
}

fn finishing_words(pool: Pool, words: [Text]) -> List<Text> {
  claim every word: Text {
    result.has(word) == (words.has(word) and keeps_all(pool, word))
  }

  if not has_all(pool.letters) { return [] }
  words.filter(word => could_keep_all(pool, word) and keeps_all(pool, word))
}

fn has_all(letters: [Letter]) -> Bool { heirlooms.all(heirloom => carries(letters, heirloom)) }

fn keeps_all(pool: Pool, word: Str) -> Bool {
  pool.trace(word) is some(sources) and has_all(pool.inherit(sources))
}

// Rules out most words without tracing them.
fn could_keep_all(pool: Pool, word: Str) -> Bool {
  claim if keeps_all(pool, word) { result }

  heirlooms.all(heirloom => {
    pool.letters.any(letter => letter.heirloom == heirloom and word.bytes.has(letter.byte))
  })
}

// An everyday word comes first, and then the one that's most like the legend.
fn finishing_rank(word: Text, legend: Str) -> (Bool, Int, Int, Text) {
  (not dictionary.everyday.has(word), -letters_in_common(word, legend), word.size, word)
}

fn living(family: Family) -> List<Prospect> {
  List.filled_by(family.people.size, id => {
    person = family.people[id]
    founders = person.lineage.filter(kin => family.people[kin.id].birth() is none)
    Prospect {
      letters: person.letters,
      alphabet: alphabet_of(person.word),
      carried: bits(person.heirlooms()),
      blood: bits(founders.map(kin => kin.id)),
      route: :living(id),
    }
  })
}

// For each set of heirlooms, the words that have their spellings, with the most promising first.
fn candidates_by_heirlooms(family: Family, legend: Str) -> List<List<Entry>> {
  ranked = dictionary.everyday
    .map(word => (-letters_in_common(word, legend), word.size, word))
    .sorted()
    .map(((_, _, word)) => Entry { word, alphabet: alphabet_of(word) })

  treasures = family.people[..heirloom_count].flat_map(ancestor => ancestor.letters)
  List.filled_by(every_heirloom + 1, set => {
    wanted = treasures.filter(letter => letter.heirloom is some(h) and (set >> h) & 1 == 1)
    alphabet = alphabet_of(wanted.map(letter => letter.byte))
    if set == 0 {
      []
    } else {
      ranked.filter(entry => entry.alphabet & alphabet == alphabet)
    }
  })
}

// The best children that take one more birth than any so far.
fn next_round(rounds: [List<Prospect>], candidates: [List<Entry>]) -> List<Prospect> {
  var by_set = List.filled(every_heirloom + 1, Map<(Int, Int), Prospect>())

  // Parents of the same generation come first, since they make the most natural hints.
  for earlier in reverse 0..(rounds.size + 1) / 2 {
    later = rounds.size - 1 - earlier
    for first in rounds[earlier] {
      for second in rounds[later] {
        // Two people with no blood in common are never close.
        if first.blood & second.blood != 0 { continue }
        if earlier == later and first.blood > second.blood { continue }
        set = first.carried | second.carried
        for (rank, child) in children_of(first, second, candidates[set]) {
          _ = by_set[set].get_or_insert((rank, child.blood), child)
        }
      }
    }
  }

  by_set.flat_map(found => {
    keys = found.keys().sorted()
    keys[..min(keys.size, children_per_set)].map(key => found[key])
  })
}

// The couple's most promising children that lose no heirloom, each with its position in `entries`.
fn children_of(first: Prospect, second: Prospect, entries: [Entry]) -> List<(Int, Prospect)> {
  pool = Pool(first.letters, second.letters)
  missing = ~(first.alphabet | second.alphabet)
  carried = first.carried | second.carried

  var children = List<(Int, Prospect)>()
  for rank, entry in entries {
    if entry.alphabet & missing != 0 { continue }
    letters = pool.inherit(pool.trace(entry.word) else continue)
    if bits(heirlooms_in(letters)) != carried { continue }

    route = Route.unborn(first_step(first.route, second.route, entry.word))
    blood = first.blood | second.blood
    children.push((rank, Prospect { letters, alphabet: entry.alphabet, carried, blood, route }))
    if children.size == children_per_couple { break }
  }

  children
}

fn first_step(first: Route, second: Route, word: Str) -> Step {
  match (first, second) {
    (:living(a), :living(b)) => Step { first: a, second: b, word }
    (:unborn(step), _) | (_, :unborn(step)) => step
  }
}

fn alphabet_of(word: [u8]) -> Int { bits(word.map(byte => Int(byte - 'a'))) }

fn bits(positions: [Int]) -> Int {
  var set = 0
  for position in positions { set |= 1 << position }
  set
}
