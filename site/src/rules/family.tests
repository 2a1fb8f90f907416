const jolt = 0
const kite = 1
const boat = 2
const flax = 3
const lark = 4
const rouse = 5
const stone = 6
const later = 7

fn sample() -> Family {
  ancestors = ["jolt", "kite", "boat"].map(word => Ancestor { word, treasure: 0 })
  Family(ancestors + [Ancestor { word: "flax", treasure: 3 }], ["lark", "rouse", "stone", "later"])
}

// Sews a child, and returns its id.
fn born(edit family: Family, first: Int, second: Int, word: Str) -> Int {
  family.sew(first, second, word)
  family.people.size - 1
}

test "four heirlooms come together in a last child, and then nobody else is born" {
  var family = sample()
  joke = born(edit family, jolt, kite, "joke")
  expect family.people[joke].heirlooms() == [0, 1]
  about = born(edit family, boat, rouse, "about")
  foxes = born(edit family, flax, stone, "foxes")
  outbox = born(edit family, about, foxes, "outbox")
  expect family.people[outbox].heirlooms() == [2, 3] and not family.is_finished()

  jukebox = born(edit family, joke, outbox, "jukebox")
  expect family.people[jukebox].heirlooms() == [0, 1, 2, 3] and family.is_finished()
  expect family.sew(jolt, kite, "joke") fails :finished
}

test "a birth is refused for its word or its letters" {
  var family = sample()
  expect family.sew(jolt, kite, "jeko") fails :unknown_word
  expect family.sew(jolt, kite, "jot") fails :unknown_word
  expect family.sew(jolt, kite, "joker") fails :wrong_letters
  expect family.sew(jolt, kite, "like") fails :wrong_letters
  expect family.births() == 0
}

test "a newcomer has to marry into the family, and nobody marries a stranger to the quilt" {
  var family = sample()
  expect family.sew(lark, stone, "stork") fails :both_newcomers
  expect family.sew(jolt, 99, "joke") fails :no_such_person
  expect family.sew(-1, kite, "joke") fails :no_such_person
}

test "an heirloom that isn't passed on stays lost, even if its spelling comes back" {
  var family = sample()
  toilet = born(edit family, jolt, kite, "toilet")
  talk = born(edit family, toilet, lark, "talk")
  expect family.people[talk].heirlooms() == []
}

test "close relatives are refused, and told how they're related" {
  var family = sample()
  toilet = born(edit family, jolt, kite, "toilet")
  half_sister = born(edit family, jolt, rouse, "route")
  talk = born(edit family, toilet, lark, "talk")
  cousin = born(edit family, half_sister, stone, "store")
  bolt = born(edit family, talk, boat, "bolt")

  expect family.pairing_refusal(jolt, jolt) == :related(:same_person)
  expect family.pairing_refusal(toilet, jolt) == :related(:parent)
  expect family.pairing_refusal(jolt, bolt) == :related(:direct_line)
  expect family.pairing_refusal(toilet, half_sister) == :related(:siblings)
  expect family.pairing_refusal(talk, half_sister) == :related(:aunt)
  expect family.pairing_refusal(half_sister, bolt) == :related(:great_aunt)
  expect family.pairing_refusal(talk, cousin) == :related(:cousins)

  // A cousin's child is far enough away, and a couple may have more than one child.
  expect family.pairing_refusal(bolt, cousin) is none
  expect family.pairing_refusal(jolt, kite) is none
}

test "the direct line is refused beyond four steps, where anyone else is far enough away" {
  var family = sample()
  var heir = born(edit family, jolt, kite, "toilet")
  aunt = born(edit family, jolt, kite, "joke")
  for (spouse, word) in [(lark, "talk"), (boat, "bolt"), (stone, "lost"), (rouse, "route")] {
    heir = born(edit family, heir, spouse, word)
  }

  expect family.pairing_refusal(jolt, heir) == :related(:direct_line)
  expect family.pairing_refusal(heir, kite) == :related(:direct_line)
  expect family.pairing_refusal(aunt, heir) is none

  // A great-great-aunt is five steps away.
  expect family.pairing_refusal(aunt, heir - 1) is none
  expect family.pairing_refusal(aunt, heir - 2) == :related(:great_aunt)
}

test "the cloth runs out after eight children" {
  var family = sample()
  for _ in 0..8 { family.sew(jolt, kite, "joke") }
  expect family.sew(jolt, kite, "joke") fails :out_of_cloth
}

test "the eighth child can finish the quilt" {
  var family = sample()
  for _ in 0..3 { family.sew(jolt, kite, "toilet") }
  joke = born(edit family, jolt, kite, "joke")
  about = born(edit family, boat, rouse, "about")
  foxes = born(edit family, flax, stone, "foxes")
  outbox = born(edit family, about, foxes, "outbox")
  family.sew(joke, outbox, "jukebox")
  expect family.births() == 8 and family.why_closed() == :finished
}

test "a plain letter with an heirloom's spelling doesn't finish the quilt" {
  var family = sample()
  jolter = born(edit family, jolt, later, "jolter")
  joker = born(edit family, jolter, lark, "joker")
  about = born(edit family, boat, rouse, "about")
  foxes = born(edit family, flax, stone, "foxes")
  outbox = born(edit family, about, foxes, "outbox")
  jukebox = born(edit family, joker, outbox, "jukebox")
  expect family.people[jukebox].heirlooms() == [0, 2, 3] and not family.is_finished()
  expect family.descent(jukebox, 3) == [flax, foxes, outbox, jukebox]
  expect family.descent(jukebox, 1) == [] and family.descent(lark, 1) == []
}
