import ./samples { alders, grown }

// SPICE and HEART, whose heirlooms are C and H.
fn verdict(word: Str) -> Verdict { review(alders().pool(0, 1), word).verdict }

expect tidy(" Ch-ai r!é9") == "chair" and tidy("patchworking") == "patchwork"

test "the verdict names the first thing that's wrong" {
  expect verdict("") == :too_short and verdict("cha") == :too_short
  expect verdict("cz") == :missing(Letter { byte: 'z' }, 0)
  expect verdict("cheese") == :missing(Letter { byte: 'e' }, 2)
  expect verdict("chri") == :unknown_word
  expect verdict("earth") == :needs_more_from(:first)
  expect verdict("epics") == :needs_more_from(:second)
  expect verdict("chair") == :ready([0, 1], [])
  expect verdict("crate") == :ready([0], [1])
  expect verdict("spear") == :ready([], [0, 1])
}

test "the letters that the parents have are traced, even beside one that they haven't" {
  slots = review(alders().pool(0, 1), "czhc").slots
  expect slots.map(slot => slot.source) == [some(3), none, some(5), none]
}

test "a draft is ready just when it can be sewn, and shows the child that would be" (
  couples: [(u8, u8)],
  a: u8,
  b: u8,
  pick: u16,
) {
  var family = grown(couples)
  (first, second) = (Int(a) % family.people.size, Int(b) % family.people.size)
  if family.pairing_refusal(first, second) is not none { return }
  pool = family.pool(first, second)

  // These have the right letters, but maybe too many of one, or too few from a parent.
  near = dictionary.everyday.filter(word => word.bytes.all(byte => supply(pool, byte) > 0))
  if near.is_empty() { return }
  word = near[Int(pick) % near.size]
  draft = review(pool, word)
  family.sew(first, second, word) catch _ {
    expect draft.verdict is not :ready(_, _)
    return
  }

  child = family.people[family.people.size - 1]
  expect draft.verdict is :ready(kept, _) and kept == child.heirlooms()
  expect draft.slots.map(slot => slot.letter) == child.letters
}

test "a brood has just the words that are ready" {
  pool = alders().pool(2, 3)
  found = brood(pool)
  verdicts = dictionary.all.map(word => (word, review(pool, word).verdict))
  expect found.keepers == verdicts.filter(((_, it)) => it == :ready([2, 3], [])).map(it => it.0)
  expect found.keepers.size + found.others.size == verdicts.count(((_, it)) => it is :ready(_, _))
  expect found.keepers.has("money") and found.others.has("manor")
}
