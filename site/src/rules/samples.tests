// Families for the other tests to start from.
import random { Rng }
import ./dictionary
import ./family { Family, most_births }
import ./letters { Pool, heirlooms_in }
import ./patterns { Pattern }
import ./planner

// SPICE, HEART, LEMON and YARN are 0 to 3. BUTTON, BAKER, ARROW, LINEN, SADDLE and MOSS are 4 to 9,
// and the first child is 10.
pub fn alders() -> Family { patterns.all[0].start() }

// Gives each couple the first child that it can have, and skips those who can't have one.
pub fn grown(couples: [(u8, u8)]) -> Family {
  var family = alders()
  for (a, b) in couples {
    (first, second) = (Int(a) % family.people.size, Int(b) % family.people.size)
    if family.pairing_refusal(first, second) is not none { continue }
    pool = family.pool(first, second)
    word = dictionary.everyday.first_where(word => pool.trace(word) is not none) else continue
    family.sew(first, second, word)
  }

  family
}

pub data Game { pattern: Pattern, family: Family }

pub fn book_pattern(surname: Str) -> Pattern {
  patterns.find(surname) else panic("it's in the book")
}

// Each birth is written as its parents' ids and its word, as in "0 1 chair, 2 3 money".
pub fn game_after(pattern: Pattern, births: Str) -> Game {
  var family = pattern.start()
  for birth in births.split_text(", ") {
    [first, second, word] = birth.words().list() else panic("a birth has three parts")
    (some(a), some(b)) = (first.to_int(), second.to_int()) else panic("parents are numbers")
    family.sew(a, b, word)
  }

  Game { pattern, family }
}

// Any pattern, after a player has sewn this many children with no help. They favor the newest
// child and words that keep every heirloom, but now and then they try anything.
pub fn begun(seed: u32, births: Int) -> Game {
  var rng = random.new(seed)
  begun_on(patterns.all[rng.below(patterns.all.size)], births, edit rng)
}

pub fn begun_on(pattern: Pattern, births: Int, edit rng: Rng) -> Game {
  var family = pattern.start()
  for _ in 0..100 {
    if family.births() == births or family.is_finished() { break }
    size = family.people.size
    var couple = [
      if family.births() > 0 and rng.chance(0.6) { size - 1 } else { rng.below(size) },
      rng.below(size),
    ]
    rng.shuffle(edit couple)
    if family.pairing_refusal(couple[0], couple[1]) is not none { continue }
    is_careful = rng.chance(0.85)
    word = some_child(family.pool(couple[0], couple[1]), is_careful, edit rng) else continue
    family.sew(couple[0], couple[1], word)
  }

  Game { pattern, family }
}

// A game in which the player sews up to eight children, and then follows the plan as far as
// there is one. It doesn't fall back on a new quilt's births, as Hint does.
pub fn played(seed: u32) -> Game {
  var game = begun(seed, Int(seed) % (most_births + 1))
  while planner.plan(game.family, game.pattern.legend) is some(plan) {
    game.family.sew(plan.next.first, plan.next.second, plan.next.word)
  }

  game
}

// ACCORD, who is 15, has the C of SPICE twice: from DANCE, and from SCORE, her parent's cousin.
pub fn rejoined() -> Game {
  births = "0 1 chair, 0 2 comes, 10 4 cabin, 12 8 dance, 11 6 score, 13 14 accord"
  game_after(book_pattern("Alder"), births)
}

// The first word that fits, from anywhere in the dictionary and going round.
fn some_child(pool: Pool, is_careful: Bool, edit rng: Rng) -> Text? {
  available = pool.letters.map(letter => letter.byte)
  wanted = heirlooms_in(pool.letters)
  start = rng.below(dictionary.all.size)
  for offset in 0..dictionary.all.size {
    word = dictionary.all[(start + offset) % dictionary.all.size]
    if not word.bytes.all(byte => available.has(byte)) { continue }
    child = pool.inherit(pool.trace(word) else continue)
    if not is_careful or heirlooms_in(child) == wanted { return word }
  }

  none
}

// How many people the last child's furthest heirloom has belonged to.
fn longest_descent(family: Family) -> Int {
  last = family.people.size - 1
  family.people[last].heirlooms().map(it => family.descent(last, it).size).max() else 0
}

// The tests that take a seed would go on passing if these games became trivial.
test "the games that are played are varied, carry heirlooms far, and often finish" {
  set_time_limit(120s)
  games = List.filled_by(36, seed => played(u32(seed)))
  families = games.map(game => game.family)
  finished = families.filter(family => family.is_finished())
  expect Set.of(games.map(game => game.pattern.surname)).size >= 12
  expect finished.size >= 18 and finished.any(family => family.births() == 8)
  expect finished.any(family => longest_descent(family) >= 6)
  expect families.any(family => family.why_closed() == :out_of_cloth)
}

expect rejoined().family.people[15].letters.count(letter => letter.heirloom == 0) == 2
