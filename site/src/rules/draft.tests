import ./samples { Game, alders, grown, played, rejoined }
import ./family { Family }

// SPICE and HEART, whose heirlooms are C and H.
fn verdict(word: Str) -> Verdict { review(alders().pool(0, 1), word).verdict }

expect tidy(" Ch-ai r!é9") == "chair" and tidy("patchworking") == "patchwork"

test "the verdict names the first thing that's wrong" {
  expect verdict("") == :too_short and verdict("cha") == :too_short
  expect verdict("cz") == :missing(Letter { byte: 'z' }, 0)
  expect verdict("cheese") == :missing(Letter { byte: 'e' }, 2)
  expect verdict("chri") == :unknown_word
  expect verdict("earth") == :needs_more_from(:first)
  expect verdict("epics") == :needs_more_from(:second)
  expect verdict("chair") == :ready([0, 1], [])
  expect verdict("crate") == :ready([0], [1])
  expect verdict("spear") == :ready([], [0, 1])
}

test "the letters that the parents have are traced, even beside one that they haven't" {
  slots = review(alders().pool(0, 1), "czhc").slots
  expect slots.map(slot => slot.source) == [some(3), none, some(5), none]
}

test "a draft is ready just when it can be sewn, and shows the child that would be" (
  couples: [(u8, u8)],
  a: u8,
  b: u8,
  pick: u16,
) {
  var family = grown(couples)
  (first, second) = (Int(a) % family.people.size, Int(b) % family.people.size)
  if family.pairing_refusal(first, second) is not none { return }
  pool = family.pool(first, second)

  // These have the right letters, but maybe too many of one, or too few from a parent.
  near = dictionary.everyday.filter(word => word.bytes.all(byte => supply(pool, byte) > 0))
  if near.is_empty() { return }
  word = near[Int(pick) % near.size]
  draft = review(pool, word)
  family.sew(first, second, word) catch _ {
    expect draft.verdict is not :ready(_, _)
    return
  }

  child = family.people[family.people.size - 1]
  expect draft.verdict is :ready(kept, _) and kept == child.heirlooms()
  expect draft.slots.map(slot => slot.letter) == child.letters
}

// Sews the word on a copy of the family, and expects just what the bench showed.
fn expect_as_previewed(family: Family, first: Int, second: Int, word: Str) {
  draft = review(family.pool(first, second), word)
  var after = copy family
  after.sew(first, second, word) catch _ {
    expect draft.verdict is not :ready(_, _)
    return
  }

  child = after.people[family.people.size]
  offered = family.people[first].heirlooms() + family.people[second].heirlooms()
  lost = letters.heirlooms.filter(it => offered.has(it) and not child.heirlooms().has(it))
  expect draft.verdict == :ready(child.heirlooms(), lost)
  expect draft.slots.map(slot => slot.letter) == child.letters
  expect child.birth() is some(birth)
    and draft.slots.filter_map(slot => slot.source) == birth.sources
}

// Previews each of a game's births, and a sample of the other words with that couple's letters.
fn expect_previews(game: Game) {
  var family = game.pattern.start()
  for step in game.family.steps() {
    pool = family.pool(step.first, step.second)
    near = dictionary.everyday.filter(word => word.bytes.all(byte => supply(pool, byte) > 0))
    for at in 0..near.size by 1 + near.size / 20 {
      expect_as_previewed(family, step.first, step.second, near[at])
    }

    expect_as_previewed(family, step.first, step.second, step.word)
    family.sew(step.first, step.second, step.word)
  }
}

test "all through a game, the bench shows the sources, and what's kept and lost" (seed: u32) {
  set_time_limit(120s)
  expect_previews(played(seed))
}

test "an heirloom that both parents have is named once" {
  game = rejoined()
  expect_previews(game)
  expect review(game.family.pool(13, 14), "accord").verdict == :ready([0], [])
}

test "a brood has just the words that are ready" {
  pool = alders().pool(2, 3)
  found = brood(pool)
  verdicts = dictionary.all.map(word => (word, review(pool, word).verdict))
  expect found.keepers == verdicts.filter(((_, it)) => it == :ready([2, 3], [])).map(it => it.0)
  expect found.keepers.size + found.others.size == verdicts.count(((_, it)) => it is :ready(_, _))
  expect found.keepers.has("money") and found.others.has("manor")
}
