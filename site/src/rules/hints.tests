import random
import ./dictionary
import ./endgame { finishing_births, linking_births }
import ./made { Made, coles }
import ./patterns
import ./planner { dropped_by, long_search_finds_way }
import ./samples { Game, alders, begun, begun_on, book_pattern, game_after }

// Takes every hint, and returns how many there were. Each has to be a legal birth, and has to bring
// the end nearer, so that the first was true. It has an everyday word and loses no heirloom, except
// that the last may have another word if no everyday one would finish, and the one before it may
// break either rule if there would otherwise be no hint.
fn follow_hints(game: Game) -> Int {
  var family = copy game.family, promised: Int? = none
  while hint(family, game.pattern) is some(found) {
    if promised is some(births) { expect found.births < births }
    promised = found.births

    step = found.next
    is_everyday = dictionary.everyday.has(step.word)
    if found.births == 1 {
      expect is_everyday
        or not finishing_births(family).any(other => dictionary.everyday.has(other.word))
    } else if not is_everyday or not dropped_by(family, step).is_empty() {
      expect found.births == 2 and not long_search_finds_way(family, game.pattern.legend)
      familiar = linking_births(family, dictionary.everyday)
      expect is_everyday or familiar.is_empty()
      rivals = if is_everyday { familiar } else { linking_births(family, dictionary.all) }
      expect dropped_by(family, step).is_empty()
        or rivals.all(other => not dropped_by(family, other).is_empty())
    }

    expect family.sew(step.first, step.second, step.word) succeeds
    expect family.is_finished() == (found.births == 1)
  }

  if promised is some(births) {
    expect births == 1 and family.is_finished() and family.births() <= 8
  }

  family.births() - game.family.births()
}

test "from wherever a player has got to, a hint is legal and the hints finish the quilt" (
  seed: u32,
) {
  set_time_limit(120s)
  game = begun(seed, 1 + Int(seed) % 7)
  hints = follow_hints(game)

  // With this much cloth, even starting again from the ancestors would do.
  if not game.family.is_finished() and game.family.births() + game.pattern.par() <= 8 {
    expect 1 <= hints <= game.pattern.par()
  }
}

test "the hints finish a quilt on its very last patch" {
  var family = alders()
  for _ in 0..5 { family.sew(0, 1, "spear") }
  expect follow_hints(Game { pattern: patterns.all[0], family }) == 3
}

fn expect_two_hints(game: Game, first_word: Str) {
  expect plan(game.family, game.pattern.legend)?.next.word == first_word
  expect follow_hints(game) == 2
}

test "two hints finish by way of distant relatives" {
  births = "2 3 jerks, 1 10 jeep, 4 11 jape, 6 3 rack, 13 5 kola"
  expect_two_hints(game_after(book_pattern("Rosenthal"), births), "flack")
}

test "two hints finish by way of a less familiar word, when no everyday one will" {
  game = game_after(
    book_pattern("Greenlee"),
    "6 3 easy, 10 5 lace, 11 2 acme, 0 12 macaw, 0 9 wage, 14 8 wager",
  )

  expect_two_hints(game, "shiny")
}

test "two hints finish by dropping an heirloom that the last partner has too" {
  game = game_after(
    book_pattern("Lindqvist"),
    "0 4 orca, 2 10 acme, 11 1 camp, 12 8 clump, 5 13 pumice, 7 14 crimped",
  )

  expect_two_hints(game, "ankh")
}

test "with cloth for two births, a hint is legal and the hints finish the quilt" (seed: u32) {
  set_time_limit(120s)
  expect follow_hints(begun(seed, 6)) <= 2
}

test "the hints finish a quilt that has thousands of ways to end, through distant relatives" {
  set_time_limit(120s)
  (ancestors, newcomers, legend, births) = each(
    (
      "Elizabeth Sebastian Alexander Theodore",
      "bean skate pansy fiesta button garnet",
      "absent",
      "2 7 fantasied, 10 4 instead, 11 0 linseed, 12 3 silenter, 13 6 sentries, 14 1 attainers",
    ),
    (
      "Rose Albert Edith Stanley",
      "garden rain sailor raisin scone star",
      "arisen",
      "9 3 translate, 10 7 restrain, 2 5 dearth, 12 11 attained, 13 0 snorted, 14 1 startled",
    ),
  )

  own = Made { surname: "Bell", ancestors, newcomers, legend }
  game = game_after(own.pattern() else panic("it's sound"), births)
  expect game.pattern.par() == 3 and follow_hints(game) == 2
}

test "where the search finds nothing, the hints are those of a new quilt" {
  set_time_limit(120s)
  pattern = coles.pattern() else panic("it's sound")
  game = game_after(pattern, "8 0 idiom, 10 3 radii, 2 11 radial, 12 1 rapid")
  expect plan(game.family, coles.legend) is none
  expect hint(game.family, game.pattern)
    == Plan { next: Step { first: 1, second: 2, word: "pedal" }, births: 4 }
  expect follow_hints(game) == 4
}

// The long search is left out, as if it found nothing at every turn.
test "the births of a new quilt finish any other that has the cloth, and none is sewn twice" (
  seed: u32,
) {
  set_time_limit(120s)
  var game = begun(seed, Int(seed) % 4)
  steps =
    follow_plan(game.pattern.start(), game.pattern.legend)?.steps else panic("it's in the book")

  // The player may already have one of them.
  early = steps.filter(step => step.first < 10 and step.second < 10)
  spare = early[Int(seed) % early.size]
  if game.family.is_finished() { return }
  game.family.sew(spare.first, spare.second, spare.word)

  for left in reverse 1..steps.size {
    found = rest_of(steps, game.family) else panic("there's a birth to come")
    expect found.births <= left
    expect game.family.sew(found.next.first, found.next.second, found.next.word) succeeds
    expect game.family.is_finished() == (found.births == 1)
    if found.births == 1 { break }
  }
}

test "on a made family of short and long names, a hint is legal and the hints finish the quilt" {
  set_time_limit(120s)
  own = Made {
    surname: "Ó Briain",
    ancestors: "aNn Tom Eva margAret",
    newcomers: "star parrot garden garnet walnut azure",
    legend: "errant",
  }

  pattern = own.pattern() else panic("it's sound")
  for seed in 0..14 {
    var rng = random.new(seed)
    game = begun_on(pattern, seed % 7, edit rng)
    hints = follow_hints(game)
    if not game.family.is_finished() and game.family.births() + pattern.par() <= 8 {
      expect 1 <= hints <= pattern.par()
    }
  }
}
