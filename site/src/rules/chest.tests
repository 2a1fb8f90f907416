import ./patterns
import ./samples { Game, alders, grown, played, rejoined }

test "a family that's saved comes back the same" (couples: [(u8, u8)]) {
  family = grown(couples)
  expect Progress { births: family.steps() }.replay(patterns.all[0]) == family
}

fn expect_to_come_back(game: Game) {
  var chest = Chest()
  for step in game.family.steps() { chest.sew(game.pattern, step) }
  loaded = json.decode<Chest>(json.encode(chest))
  expect loaded == chest
  expect loaded.progress(game.pattern).replay(game.pattern) == game.family
  expect (loaded.progress(game.pattern).best is not none) == game.family.is_finished()
}

test "a game comes back the same from the text that's saved, with a ribbon if it's finished" (
  seed: u32,
) {
  set_time_limit(120s)
  expect_to_come_back(played(seed))
}

test "so does a child who has one heirloom twice" { expect_to_come_back(rejoined()) }

test "births that are saved after the last child, or beyond the cloth, are dropped" {
  spear = Step { first: 0, second: 1, word: "spear" }
  finished = finished_alders(spare: 0)
  expect Progress { births: finished.steps() + [spear] }.replay(patterns.all[0]) == finished
  expect Progress { births: List.filled(20, spear) }.replay(patterns.all[0]).births() == 8
}

test "a saved birth that breaks a rule is dropped, with all that follow it" {
  chair = Step { first: 0, second: 1, word: "chair" }
  with_parent = Step { first: 10, second: 0, word: "price" }
  money = Step { first: 2, second: 3, word: "money" }
  expect Progress { births: [chair, with_parent, money] }.replay(patterns.all[0]).steps() == [chair]
}

test "the next pattern skips those with ribbons, and goes round until there are none" {
  var chest = Chest {}
  for pattern in patterns.all[1..] { chest.quilts[pattern.surname] = Progress { best: :white } }
  expect chest.next_unwon(patterns.all[5])?.surname == "Alder"
  expect chest.next_unwon(patterns.all[0]) is none
}

// The Alders, finished with this many children to spare.
fn finished_alders(spare: Int) -> Family {
  var family = alders()
  family.sew(0, 1, "chair")
  family.sew(2, 3, "money")
  for _ in 0..spare { family.sew(0, 1, "spear") }
  family.sew(10, 11, "chimney")
  family
}

test "the book keeps the better of two ribbons, whichever was won first" {
  pattern = patterns.all[0]
  var chest = Chest(), won = List<Ribbon?>()
  for _ in 0..2 {
    chest.start_over(pattern)
    if each(false, true) { chest.note_help(pattern) }
    family = finished_alders(spare: each(0, 1))
    for step in family.steps() { chest.sew(pattern, step) }
    won.push(chest.progress(pattern).ribbon(family, pattern))
  }

  best = if won.has(:blue) { Ribbon.blue } else if won.has(:red) { :red } else { :white }
  expect chest.progress(pattern).best == best
  chest.unpick(pattern)
  expect chest.progress(pattern).best == best and chest.progress(patterns.all[1]) == Progress {}
}

test "a made family has its own quilt and par, even if it's called Alder" {
  (book, own) = (patterns.all[0], Pattern { ..patterns.all[0], source: :made("its code", 4) })
  var chest = Chest()
  for step in finished_alders(spare: 1).steps() { chest.sew(own, step) }
  expect chest.progress(own).best == :blue and chest.progress(book) == Progress {}
}

test "par is three, four or five by chapter, and a quilt that beats it is within it" {
  expect patterns.Chapter.all.map(chapter => chapter.par) == [3, 4, 5]
  easy = Pattern { ..patterns.all[0], source: :book(:lap) }
  ribbons = [0, 1, 2].map(spare => Progress {}.ribbon(finished_alders(spare), easy))
  expect ribbons == [some(Ribbon.blue), some(:blue), some(:red)]
}
