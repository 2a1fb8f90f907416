import random
import ./chest { Progress }
import ./patterns
import ./samples { Game, book_pattern, game_after, played }

fn chair_money_and(word: Str) -> Family {
  game_after(book_pattern("Alder"), "0 1 chair, 2 3 money, 10 11 {word}").family
}

test "an early child gets its new word, and the later ones are traced to it" {
  family = respelled(chair_money_and("chimney"), 10, "ethics")
  expect family.steps().map(step => step.word) == ["ethics", "money", "chimney"]
  expect family.is_finished() and family.people[12].birth()?.sources[0] == 4
}

test "only a child can be respelled, and only with a word that its parents could have" {
  family = game_after(book_pattern("Alder"), "0 1 cheap, 2 3 money").family
  for id in [-1, 0, 3, 4, 9, 12] { expect snag(family, id, "chair") == :not_a_child }
  for word in ["", "cha", "chore", "chrap", "earth"] {
    expect snag(family, 10, word) == :unfit_word
  }

  expect snag(family, 10, "cheap") is none
}

test "a word is refused if a child of the patch would lack a letter" {
  expect snag(chair_money_and("chimney"), 10, "cheap") == :strands(12, Letter { byte: 'i' })
  expect snag(chair_money_and("chimney"), 11, "manly") == :strands(12, Letter { byte: 'e' })
}

test "a word is refused if a child of the patch would get only one letter from it" {
  // SADDLE has all of LEADS. CHAIR has just its A, and CHIRP has none of it.
  family = game_after(book_pattern("Alder"), "0 1 cheap, 10 8 leads").family
  for word in ["chirp", "chair"] { expect snag(family, 10, word) == :strands(11, none) }
}

test "a word is refused if it would finish the quilt before its last child" {
  var family = chair_money_and("chime")
  expect respelled(family, 12, "chimney").is_finished()
  family.sew(0, 1, "cheap")
  expect snag(family, 12, "chimney") == :finishes_early(12)
}

// If `word` has no M, CHIMNEY gets the plain one of MOSS.
fn chimney_by_way_of(word: Str) -> Family {
  game_after(book_pattern("Alder"), "0 1 chair, 2 3 {word}, 11 9 moneys, 10 12 chimney").family
}

test "an heirloom that a word gains or loses can finish the quilt two births later, or undo that" {
  (unfinished, finished) = (chimney_by_way_of("nearly"), chimney_by_way_of("money"))
  expect unfinished.people[13].heirlooms() == [0, 1, 3] and finished.is_finished()
  expect respelled(unfinished, 11, "money") == finished
  expect respelled(finished, 11, "nearly") == unfinished
}

test "a word is refused if a descendant would finish the quilt before its last child" {
  var family = chimney_by_way_of("nearly")
  family.sew(0, 1, "cheap")
  expect snag(family, 11, "money") == :finishes_early(13)
}

fn lost_between(before: Family, after: Family, id: Int) -> List<Loss> {
  var found = List<Loss>()
  for child in id + 1..before.people.size {
    for heirloom in before.people[child].heirlooms() {
      is_named = found.any(loss => loss.heirloom == heirloom)
      if not is_named and not after.people[child].heirlooms().has(heirloom) {
        found.push(Loss { heirloom, child })
      }
    }
  }

  found.sorted_by(loss => loss.heirloom)
}

// The model sews the whole quilt again from its ancestors, as a reload does.
fn expect_as_model(game: Game, at: Int, word: Str) {
  var births = game.family.steps()
  births[at].word = word
  model = Progress { births }.replay(game.pattern)
  found = snag(game.family, 10 + at, word)
  if model.steps() == births {
    expect respelled(game.family, 10 + at, word) == model and found is none
    expect losses(game.family, 10 + at, word) == lost_between(game.family, model, 10 + at)
  } else if model.is_finished() {
    expect found == :finishes_early(model.people.size - 1)
  } else {
    stranded = births[model.births()]
    expect found is some(:strands(child, _)) and child == model.people.size
    expect [stranded.first, stranded.second].has(10 + at)
  }
}

test "every word for every child of one quilt agrees with a plain model" {
  set_time_limit(120s)
  var family = chimney_by_way_of("nearly")
  family.sew(0, 1, "cheap")
  for at, step in family.steps() {
    words = draft.brood(family.pool(step.first, step.second))
    offered = choices(family, 10 + at, words)
    for word in words.keepers + words.others {
      expect_as_model(Game { pattern: patterns.all[0], family }, at, word)
      is_accepted = snag(family, 10 + at, word) is none
      is_harmless = words.keepers.has(word) and losses(family, 10 + at, word).is_empty()
      expect (offered.brood.keepers + offered.brood.others).has(word) == is_accepted
      expect offered.brood.keepers.has(word) == (is_accepted and is_harmless)
    }

    heirs = (words.keepers + words.others).filter_map(word => {
      if snag(family, 10 + at, word) is some(:finishes_early(heir)) { heir } else { none }
    })

    expect offered.early_heir == heirs.min()
  }
}

test "respelling any game agrees with a plain model" (seed: u32) {
  set_time_limit(120s)
  game = played(seed)
  var rng = random.new(seed)
  for at, step in game.family.steps() {
    brood = draft.brood(game.family.pool(step.first, step.second))
    for words in [brood.keepers, brood.keepers, brood.others] {
      if not words.is_empty() { expect_as_model(game, at, words[rng.below(words.size)]) }
    }
  }
}
