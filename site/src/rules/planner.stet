// Looks ahead for a way to finish a quilt, from wherever the player has got to. The long search
// keeps only its most promising children, so it can miss a way that takes three births or more. It
// only ever proposes a birth, and `Family.sew` still decides. hints.stet has what the Hint button
// makes of it.
//
// Take care: a made family only opens while `follow_plan` ends on its legend, and that's where its
// par comes from. So any change to which birth `plan` chooses, even between two that tie, can shut
// a family that's been saved or sent. That goes for the constants here, endgame.stet and the word
// lists too. Help for the player alone belongs in hints.stet, which no family depends on.
import ./dictionary
import ./endgame { finishing_births, linking_birth, would_finish, would_finish_in_two }
import ./family { Family, Step, most_births }
import ./letters { Letter, Pool, heirloom_count, heirlooms_in, letters_in_common }

// These two set how wide the search is.
const children_per_couple = 3
const children_per_set = 12

const every_heirloom = (1 << heirloom_count) - 1

// The birth to sew next, and how many it takes to finish, counting that one.
pub data Plan { next: Step, births: Int }

// A word with a bit for each letter that it has, by which most words are ruled out at a glance.
data Entry { word: Text, alphabet: Int }

// Someone who is on the quilt, or could be. `carried` has a bit for each heirloom, and `blood` one
// for each ancestor or newcomer that they come from.
data Prospect { letters: List<Letter>, alphabet: Int, carried: Int, blood: Int, route: Route }

// A child that isn't born yet remembers the first birth on the way to it.
type Route = living(id: Int) | unborn(first_step: Step)

// `legend` is a word that would finish the quilt. Children who have more of its letters are tried
// first.
pub fn plan(family: Family, legend: Str) -> Plan? {
  // A plan is only for a quilt that's still open, and never asks for more cloth than is left.
  claim if result is some(found) {
    family.why_closed() is none and 1 <= found.births <= most_births - family.births()
  }

  // Whenever one birth could finish the quilt, the plan is such a birth.
  claim every step: Step {
    if would_finish(family, step) {
      result is some(found) and found.births == 1 and would_finish(family, found.next)
    }
  }

  // Whenever two births could, there's a plan.
  claim every step: Step {
    every last: Step {
      if would_finish_in_two(family, step, last) { result is not none }
    }
  } by {
    endgame.two_births_are_linked(family, step, last)
  }

  if family.is_finished() { return none }
  if finishing_births(family).min_by(step => finishing_rank(step.word, legend)) is some(next) {
    return Plan { next, births: 1 }
  }

  if promising_plan(family, legend) is some(found) { return found }

  if family.births() + 2 > most_births { return none }

  // A less familiar word is the last resort.
  next = linking_birth(family, dictionary.everyday) else try linking_birth(family, dictionary.all)
  Plan { next, births: 2 }
}

// The births that finish a quilt, and the word of its last child.
pub data Solution { steps: List<Step>, last_word: Text }

// Every turn has a plan whose birth can be sewn, and just this many finish the quilt on `word`.
pub spec fn plan_ends_on(family: Family, legend: Str, word: Str, births: Int) -> Bool {
  decreases births

  if births <= 0 {
    return births == 0 and family.is_finished() and family.people.last()?.word == word
  }

  plan(family, legend) is some(found)
    and endgame.after(family, found.next) is some(next)
    and plan_ends_on(next, legend, word, births - 1)
}

// Sews the birth that `plan` gives, again and again. Gives none unless that finishes the quilt.
pub fn follow_plan(family: Family, legend: Str) -> Solution? {
  claim if result is some(end) { plan_ends_on(family, legend, end.last_word, end.steps.size) }
  claim every births: Int {
    if plan_ends_on(family, legend, legend, births) {
      result is some(end) and end.steps.size == births
    }
  }

  if family.is_finished() {
    return Solution { last_word: (try family.people.last()).word, steps: [] }
  }

  step = (try plan(family, legend)).next
  end = try follow_plan(try endgame.after(family, step), legend)
  Solution { ..end, steps: [step] + end.steps }
}

// The long search, which only uses everyday words.
fn promising_plan(family: Family, legend: Str) -> Plan? {
  claim if result is some(found) { 1 <= found.births <= most_births - family.births() }

  candidates = candidates_by_heirlooms(family, legend)

  // The prospects in `rounds[n]` are n births away.
  var rounds = [living(family)].list()
  for births in 1..=most_births - family.births() {
    children = next_round(rounds, candidates)
    if children.first_where(child => child.carried == every_heirloom) is some(last)
        and last.route is :unborn(next) {
      return Plan { next, births }
    }

    rounds.push(children)
  }

  none
}

// An everyday word comes first, and then the one that's most like the legend.
fn finishing_rank(word: Text, legend: Str) -> (Bool, Int, Int, Text) {
  (not dictionary.everyday.has(word), -letters_in_common(word, legend), word.size, word)
}

fn living(family: Family) -> List<Prospect> {
  List.filled_by(family.people.size, id => {
    person = family.people[id]
    founders = person.lineage.filter(kin => family.people[kin.id].birth() is none)
    Prospect {
      letters: person.letters,
      alphabet: alphabet_of(person.word),
      carried: bits(person.heirlooms()),
      blood: bits(founders.map(kin => kin.id)),
      route: :living(id),
    }
  })
}

// For each set of heirlooms, the words that have their spellings, with the most promising first.
fn candidates_by_heirlooms(family: Family, legend: Str) -> List<List<Entry>> {
  ranked = dictionary.everyday
    .map(word => (-letters_in_common(word, legend), word.size, word))
    .sorted()
    .map(((_, _, word)) => Entry { word, alphabet: alphabet_of(word) })

  treasures = family.people[..heirloom_count].flat_map(ancestor => ancestor.letters)
  List.filled_by(every_heirloom + 1, set => {
    wanted = treasures.filter(letter => letter.heirloom is some(h) and (set >> h) & 1 == 1)
    alphabet = alphabet_of(wanted.map(letter => letter.byte))
    if set == 0 {
      []
    } else {
      ranked.filter(entry => entry.alphabet & alphabet == alphabet)
    }
  })
}

// The best children that take one more birth than any so far.
fn next_round(rounds: [List<Prospect>], candidates: [List<Entry>]) -> List<Prospect> {
  var by_set = List.filled(every_heirloom + 1, Map<(Int, Int), Prospect>())

  // Parents of the same generation come first, since they make the most natural hints.
  for earlier in reverse 0..(rounds.size + 1) / 2 {
    later = rounds.size - 1 - earlier
    for first in rounds[earlier] {
      for second in rounds[later] {
        // Two people with no blood in common are never close.
        if first.blood & second.blood != 0 { continue }
        if earlier == later and first.blood > second.blood { continue }
        set = first.carried | second.carried
        for (rank, child) in children_of(first, second, candidates[set]) {
          _ = by_set[set].get_or_insert((rank, child.blood), child)
        }
      }
    }
  }

  by_set.flat_map(found => {
    keys = found.keys().sorted()
    keys[..min(keys.size, children_per_set)].map(key => found[key])
  })
}

// The couple's most promising children that lose no heirloom, each with its position in `entries`.
fn children_of(first: Prospect, second: Prospect, entries: [Entry]) -> List<(Int, Prospect)> {
  pool = Pool(first.letters, second.letters)
  missing = ~(first.alphabet | second.alphabet)
  carried = first.carried | second.carried

  var children = List<(Int, Prospect)>()
  for rank, entry in entries {
    if entry.alphabet & missing != 0 { continue }
    letters = pool.inherit(pool.trace(entry.word) else continue)
    if bits(heirlooms_in(letters)) != carried { continue }

    route = Route.unborn(first_step(first.route, second.route, entry.word))
    blood = first.blood | second.blood
    children.push((rank, Prospect { letters, alphabet: entry.alphabet, carried, blood, route }))
    if children.size == children_per_couple { break }
  }

  children
}

fn first_step(first: Route, second: Route, word: Str) -> Step {
  match (first, second) {
    (:living(a), :living(b)) => Step { first: a, second: b, word }
    (:unborn(step), _) | (_, :unborn(step)) => step
  }
}

fn alphabet_of(word: [u8]) -> Int { bits(word.map(byte => Int(byte - 'a'))) }

fn bits(positions: [Int]) -> Int {
  var set = 0
  for position in positions { set |= 1 << position }
  set
}
