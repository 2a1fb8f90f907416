import ./endgame { linking_births }
import ./letters { Heirloom }
import ./samples { alders, begun, book_pattern, game_after }

test "the plan builds on children that the player chose" {
  var family = alders()
  family.sew(0, 1, "rich")
  expect plan(family, "chimney")?.births == 2
  family.sew(2, 3, "money")
  expect plan(family, "chimney")
    == Plan { next: Step { first: 10, second: 11, word: "chimney" }, births: 1 }
}

test "the plan passes over a child who has lost the heirlooms" {
  var family = alders()
  family.sew(0, 1, "spear")
  found = plan(family, "chimney") else panic("there's a way")
  expect found.births == 3 and found.next.first != 10 and found.next.second != 10
}

test "there's no plan without enough cloth" {
  var family = alders()
  for _ in 0..5 { family.sew(0, 1, "spear") }
  expect plan(family, "chimney")?.births == 3
  family.sew(0, 1, "spear")
  expect plan(family, "chimney") is none
}

// The plan for a family that has had these births.
fn plan_after(surname: Str, births: Str) -> Plan? {
  game = game_after(book_pattern(surname), births)
  plan(game.family, game.pattern.legend)
}

test "the plan finishes with distant relatives, who may pair up" {
  found = plan_after(
    "Rosenthal",
    "2 3 jerks, 1 10 jeep, 4 11 jape, 6 3 rack, 13 5 kola, 14 0 flak, 9 15 flack",
  )

  expect found == Plan { next: Step { first: 12, second: 16, word: "flapjack" }, births: 1 }
}

test "the plan finishes with a less familiar word, when no everyday one will" {
  found = plan_after("Nakamura", "0 2 brink, 10 5 bake, 11 3 balky")
  expect found == Plan { next: Step { first: 1, second: 12, word: "blocky" }, births: 1 }
}

// The heirlooms that a birth's parents have, and its child wouldn't.
pub fn dropped_by(family: Family, step: Step) -> List<Heirloom> {
  var next = copy family
  next.sew(step.first, step.second, step.word)
  offered = heirlooms_in(family.pool(step.first, step.second).letters)
  offered.filter(heirloom => not next.people[family.people.size].heirlooms().has(heirloom))
}

pub fn long_search_finds_way(family: Family, legend: Str) -> Bool {
  promising_plan(family, legend) is not none
}

// Made families only open while the plan stays the same, so even a tie has to go the same way.
test "the birth before the last is the first of the best that a full search finds" (seed: u32) {
  set_time_limit(120s)
  family = begun(seed, 3 + Int(seed) % 4).family
  every_link = linking_births(family, dictionary.everyday)
  expect linking_birth(family, dictionary.everyday)
    == every_link.min_by(step => (not dropped_by(family, step).is_empty(), step.word.size))
}
