import ./loading { load, text_of }
import ./made { opened, renamed }
import ./patterns
import ./samples { Game, alders, grown, played, rejoined }

test "a family that's saved comes back the same" (couples: [(u8, u8)]) {
  family = grown(couples)
  expect Progress { births: family.steps() }.replay(patterns.all[0]) == family
}

fn expect_to_come_back(game: Game) {
  var chest = Chest()
  for step in game.family.steps() { chest.sew(game.pattern, step) }
  loaded = load(text_of(chest)).chest
  expect loaded == chest
  expect loaded.progress(game.pattern).replay(game.pattern) == game.family
  expect (loaded.progress(game.pattern).best is not none) == game.family.is_finished()
}

test "a game comes back the same from the text that's saved, with a ribbon if it's finished" (
  seed: u32,
) {
  set_time_limit(120s)
  expect_to_come_back(played(seed))
}

test "so does a child who has one heirloom twice" { expect_to_come_back(rejoined()) }

test "births that are saved after the last child, or beyond the cloth, are dropped" {
  spear = Step { first: 0, second: 1, word: "spear" }
  finished = finished_alders(spare: 0)
  expect Progress { births: finished.steps() + [spear] }.replay(patterns.all[0]) == finished
  expect Progress { births: List.filled(20, spear) }.replay(patterns.all[0]).births() == 8
}

test "a saved birth that breaks a rule is dropped, with all that follow it" {
  chair = Step { first: 0, second: 1, word: "chair" }
  with_parent = Step { first: 10, second: 0, word: "price" }
  money = Step { first: 2, second: 3, word: "money" }
  expect Progress { births: [chair, with_parent, money] }.replay(patterns.all[0]).steps() == [chair]
}

test "the next pattern skips those with ribbons, and goes round until there are none" {
  var chest = Chest {}
  for pattern in patterns.all[1..] { chest.quilts[pattern.surname] = Progress { best: :white } }
  expect chest.next_unwon(patterns.all[5])?.surname == "Alder"
  expect chest.next_unwon(patterns.all[0]) is none
}

// The Alders, finished with this many children to spare.
fn finished_alders(spare: Int) -> Family {
  var family = alders()
  family.sew(0, 1, "chair")
  family.sew(2, 3, "money")
  for _ in 0..spare { family.sew(0, 1, "spear") }
  family.sew(10, 11, "chimney")
  family
}

test "the book keeps the better of two ribbons, whichever was won first" {
  pattern = patterns.all[0]
  var chest = Chest(), won = List<Ribbon?>()
  for _ in 0..2 {
    chest.start_over(pattern)
    if each(false, true) { chest.note_help(pattern) }
    family = finished_alders(spare: each(0, 1))
    for step in family.steps() { chest.sew(pattern, step) }
    won.push(chest.progress(pattern).ribbon(family, pattern))
  }

  best = if won.has(:blue) { Ribbon.blue } else if won.has(:red) { :red } else { :white }
  expect chest.progress(pattern).best == best
  chest.unpick(pattern)
  expect chest.progress(pattern).best == best and chest.progress(patterns.all[1]) == Progress {}
}

test "respelling wins a ribbon, never takes one, and leaves help and other quilts alone" {
  (pattern, had_help) = (patterns.all[0], each(false, true))
  var chest = Chest()
  chest.sew(patterns.all[2], Step { first: 1, second: 2, word: "bowler" })
  other = chest.progress(patterns.all[2])
  if had_help { chest.note_help(pattern) }
  finished = finished_alders(spare: 0).steps()
  unfinished = finished[..2] + [Step { ..finished[2], word: "chime" }]
  for step in unfinished { chest.sew(pattern, step) }

  best = if had_help { Ribbon.red } else { :blue }
  chest.respell(pattern, 12, "chimney")
  expect chest.progress(pattern) == Progress { births: finished, had_help, best }
  chest.respell(pattern, 12, "chime")
  expect chest.progress(pattern) == Progress { births: unfinished, had_help, best }
  expect chest.progress(patterns.all[2]) == other
}

test "respelling a quilt that was cut short doesn't bring back the births that were cut" {
  var births = finished_alders(spare: 0).steps()
  births[0].word = "cheap"
  var chest = Chest(Map.of([births], it => (Text("Alder"), Progress { births: it })))
  expect chest.respell(patterns.all[0], 12, "chime") fails :not_a_child
  chest.respell(patterns.all[0], 10, "chair")
  expect chest.quilt("Alder") == Progress { births: finished_alders(spare: 0).steps()[..2] }
}

test "a made family has its own quilt and par, even if it's called Alder" {
  (book, own) = (patterns.all[0], Pattern { ..patterns.all[0], source: :made("its code", 4) })
  var chest = Chest()
  for step in finished_alders(spare: 1).steps() { chest.sew(own, step) }
  expect chest.progress(own).best == :blue and chest.progress(book) == Progress {}
}

test "par is three, four or five by chapter, and a quilt that beats it is within it" {
  expect patterns.Chapter.all.map(chapter => chapter.par) == [3, 4, 5]
  easy = Pattern { ..patterns.all[0], source: :book(:lap) }
  ribbons = [0, 1, 2].map(spare => Progress {}.ribbon(finished_alders(spare), easy))
  expect ribbons == [some(Ribbon.blue), some(:blue), some(:red)]
}

const water = Step { first: 0, second: 1, word: "water" }

fn chest_with(surnames: [Str]) -> Chest {
  var chest = Chest()
  for surname in surnames { chest.add(opened(surname)) }
  chest
}

fn surnames_in(chest: Chest) -> List<Text> { chest.families().map(family => family.surname) }

test "made families stay newest first, through sewing, removing and saving" {
  var chest = chest_with(["Ash", "Bell", "Cole", "Dunn"])
  chest.sew(opened("Ash"), water)
  chest.start_over(opened("Cole"))
  chest.add(opened("Ash"))
  chest.remove(renamed("Bell"))
  expect surnames_in(load(text_of(chest)).chest) == ["Dunn", "Cole", "Ash"]
  expect chest.progress(opened("Ash")).births == [water]
}

test "a family that's removed leaves nothing, and comes back as new" {
  var chest = chest_with(["Alder"])
  chest.sew(patterns.all[0], Step { first: 0, second: 1, word: "chair" })
  before = copy chest
  chest.sew(opened("Alder"), water)
  chest.remove(renamed("Alder"))
  expect not text_of(chest).contains(renamed("Alder").code())
  expect not chest.has(opened("Alder")) and chest.has(patterns.all[0])
  chest.add(opened("Alder"))
  expect chest.quilts == before.quilts
}

test "a removal outlasts another tab's patches, whichever of the two was saved" {
  base = chest_with(["Ash", "Bell"])
  var removed = copy base, sewn = copy base
  removed.remove(renamed("Bell"))
  removed.add(opened("Cole"))
  for surname in ["Ash", "Bell"] { sewn.sew(opened(surname), water) }

  for merged in [removed.merged(base, sewn), sewn.merged(base, removed)] {
    expect surnames_in(merged) == ["Cole", "Ash"]
    expect merged.progress(opened("Ash")).births == [water]
  }
}

test "after a made family, the next is the first of the 24 that has no ribbon" {
  var chest = chest_with(["Ash", "Bell"])
  chest.quilts["Alder"] = Progress { best: :red }
  expect chest.next_unwon(opened("Bell"))?.surname == "Birchall"
}

type Who = ash | bell
type Deed = add(Who) | remove(Who) | sew(Who)
type Turn { is_left: Bool, deed: Deed, is_saved: Bool }
type Turns = List<Turn> where it.size <= 12

// Each tab hears of every save. The model has how many patches a family has, or none if it's not in
// the book.
test "two tabs that add, remove and sew agree with a plain model, though saves fail" (
  turns: Turns,
) {
  set_time_limit(120s)
  own = [opened("Ash"), opened("Bell")]
  var stored = Chest(), tabs = [Chest(), Chest()]
  var saved: List<Int?> = [none, none]
  var shown = [copy saved, copy saved]
  for turn in turns {
    me = if turn.is_left { 0 } else { 1 }
    (:add(who) | :remove(who) | :sew(who)) = turn.deed
    edit patches = shown[me][Int(who)]
    match turn.deed {
      :add(_) => {
        tabs[me].add(own[Int(who)])
        patches = patches else 0
      }
      :remove(_) => {
        tabs[me].remove(renamed(own[Int(who)].surname))
        patches = none
      }
      :sew(_) => if patches is some(count) and count < 8 {
        tabs[me].sew(own[Int(who)], water)
        patches = count + 1
      }
    }

    if turn.is_saved {
      tabs[1 - me] = tabs[1 - me].merged(stored, tabs[me])
      stored = tabs[me]
      for at in 0..2 {
        (was, now) = (saved[at], shown[me][at])
        is_removed_there = was is not none and shown[1 - me][at] is none
        is_added_on_both = was is none and now == 0 and shown[1 - me][at] is not none
        if now != was and not is_removed_there and not is_added_on_both { shown[1 - me][at] = now }
        saved[at] = now
      }
    }

    for side in 0..2 {
      expect own.map(it => tabs[side].quilts.get(it.id())?.births.size) == shown[side]
    }
  }
}
