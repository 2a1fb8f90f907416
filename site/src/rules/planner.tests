import ./patterns
import ./samples { Game, alders, begun }

test "the plan builds on children that the player chose" {
  var family = alders()
  family.sew(0, 1, "rich")
  expect plan(family, "chimney")?.births == 2
  family.sew(2, 3, "money")
  expect plan(family, "chimney")
    == Plan { next: Step { first: 10, second: 11, word: "chimney" }, births: 1 }
}

test "the plan passes over a child who has lost the heirlooms" {
  var family = alders()
  family.sew(0, 1, "spear")
  found = plan(family, "chimney") else panic("there's a way")
  expect found.births == 3 and found.next.first != 10 and found.next.second != 10
}

test "there's no plan without enough cloth" {
  var family = alders()
  for _ in 0..5 { family.sew(0, 1, "spear") }
  expect plan(family, "chimney")?.births == 3
  family.sew(0, 1, "spear")
  expect plan(family, "chimney") is none
}

// The plan for a family that has had these births.
fn plan_after(surname: Str, births: [(Int, Int, Text)]) -> Plan? {
  pattern = patterns.find(surname) else panic("there's such a pattern")
  var family = pattern.start()
  for (first, second, word) in births { family.sew(first, second, word) }
  plan(family, pattern.legend)
}

test "a hint finishes with distant relatives, who may pair up" {
  found = plan_after("Rosenthal", [
    (2, 3, "jerks"),
    (1, 10, "jeep"),
    (4, 11, "jape"),
    (6, 3, "rack"),
    (13, 5, "kola"),
    (14, 0, "flak"),
    (9, 15, "flack"),
  ])

  expect found == Plan { next: Step { first: 12, second: 16, word: "flapjack" }, births: 1 }
}

test "a hint finishes with a less familiar word, when no everyday one will" {
  found = plan_after("Nakamura", [(0, 2, "brink"), (10, 5, "bake"), (11, 3, "balky")])
  expect found == Plan { next: Step { first: 1, second: 12, word: "blocky" }, births: 1 }
}

// Takes every hint, and returns how many there were. Each has to be a legal birth that loses no
// heirloom, and has to bring the end nearer, so that the first was true. Only the last may have a
// word that isn't an everyday one, and only if none of those would finish.
fn follow_hints(game: Game) -> Int {
  var family = copy game.family, promised: Int? = none
  while plan(family, game.pattern.legend) is some(found) {
    if promised is some(births) { expect found.births < births }
    promised = found.births

    step = found.next
    offered = heirlooms_in(family.pool(step.first, step.second).letters)
    if not dictionary.everyday.has(step.word) {
      expect found.births == 1
      expect not finishing_births(family).any(other => dictionary.everyday.has(other.word))
    }

    expect family.sew(step.first, step.second, step.word) succeeds
    expect family.people.last()?.heirlooms() == offered
  }

  if promised is some(births) {
    expect births == 1 and family.is_finished() and family.births() <= 8
  }

  family.births() - game.family.births()
}

test "from wherever a player has got to, a hint is legal and the hints finish the quilt" (
  seed: u32,
) {
  set_time_limit(120s)
  game = begun(seed, 1 + Int(seed) % 7)
  hints = follow_hints(game)

  // With this much cloth, even starting again from the ancestors would do.
  if not game.family.is_finished() and game.family.births() + game.pattern.chapter.par <= 8 {
    expect 1 <= hints <= game.pattern.chapter.par
  }
}

test "the hints finish a quilt on its very last patch" {
  var family = alders()
  for _ in 0..5 { family.sew(0, 1, "spear") }
  expect follow_hints(Game { pattern: patterns.all[0], family }) == 3
}
