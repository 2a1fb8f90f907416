// Two tabs that take turns, though one may not have heard of the other's save, or may have failed
// to make its own. tabs_at_once.tests has the tabs that act at the same moment.
import random
import test_tabs { css, open_tab, wait }
import ../player {
  chair, children, chimney, field, finish_alders, money, open_family, open_saved, pair, patches,
  person, plant, save_of_alders, saved_chest, saved_text, sew_child, spear,
}
import ../rules/chest { Progress }
import ../rules/family { Step }

with test_tabs

const not_saved = "Your changes couldn't be saved on this device."
const behind = "This quilt has changed in another tab. Have a look, and try again."

test "two tabs share a quilt, and one can unpick someone that the other has chosen" {
  (one, two) = (open_tab("/"), open_tab("/"))
  sew_child(one, "spice", "heart", "chair")
  sew_child(two, "lemon", "yarn", "money")
  expect patches(one)[4..] == ["CHAIR", "MONEY"]

  pair(one, "chair", "money")
  two.click("Unpick")
  expect patches(one)[4..] == ["CHAIR"] and one.is_visible("First parent")
}

test "sewing in another tab leaves a half-spelled word alone" {
  (one, two) = (open_tab("/"), open_tab("/"))
  pair(one, "lemon", "yarn")
  one.type(field, "mon")
  sew_child(two, "spice", "heart", "chair")
  expect one.value(field) == "mon"
}

test "a first parent that another tab unpicks is let go" {
  (one, two) = (open_tab("/"), open_tab("/"))
  sew_child(one, "spice", "heart", "chair")
  one.click(person("chair"))
  two.click("Unpick")
  expect one.is_visible("First parent")
}

// These are shorter than CHAIR and MONEY, longer, and as long but with someone else in a place.
const other_quilts: List<List<Step>> = [[], [chair], [chair, money, chimney], [spear, money]]

test "no button changes a quilt that the player hasn't seen, and each brings it into view" {
  set_time_limit(120s)
  tab = open_saved(save_of_alders(Progress { births: [chair, money] }))
  pair(tab, "chair", "yarn")
  tab.type(field, "rainy")

  births = other_quilts[each(0..4)]
  plant(tab, save_of_alders(Progress { births }), is_heard: false)
  button = each("Sew the patch", "Unpick", "Hint", "Show them (a hint)", "Start over")
  tab.click(button)
  if button == "Start over" { tab.click("Unpick it all") }

  expect saved_chest(tab).quilts.get("Alder") == Progress { births }
  expect patches(tab)[4..] == births.map(step => step.word.upper_ascii())
  expect tab.count(css(".clue, dialog")) == 0
}

test "sewing in a tab that's behind keeps the other tab's patches, and the word on the bench" {
  tab = open_tab("/")
  pair(tab, "yarn", "moss")
  tab.type(field, "mayor")
  plant(tab, save_of_alders(Progress { births: [chair, money] }), is_heard: false)
  tab.click("Sew the patch")
  expect patches(tab)[4..] == ["CHAIR", "MONEY"] and tab.value(field) == "mayor"
  expect tab.is_visible(behind)

  tab.click("Sew the patch")
  tab.reload()
  expect patches(tab)[4..] == ["CHAIR", "MONEY", "MOSS", "MAYOR"]
}

test "unpicking in a tab that's behind keeps the other tab's patches" {
  tab = open_tab("/")
  sew_child(tab, "spice", "heart", "chair")
  plant(tab, save_of_alders(Progress { births: [chair, money] }), is_heard: false)
  tab.click("Unpick")
  expect patches(tab)[4..] == ["CHAIR", "MONEY"]
}

test "a hint in a tab that's behind doesn't choose people who are gone" {
  tab = open_tab("/")
  sew_child(tab, "spice", "heart", "chair")
  sew_child(tab, "lemon", "yarn", "money")
  plant(tab, save_of_alders(Progress { births: [] }), is_heard: false)
  tab.click("Hint")
  expect patches(tab).size == 4 and tab.is_visible("First parent")
}

test "a hint in a tab that's behind doesn't give up on a quilt that has since been unpicked" {
  tab = open_saved(save_of_alders(Progress { births: List.filled(6, spear) }))
  plant(tab, save_of_alders(Progress { births: [chair, money] }), is_heard: false)
  tab.click("Hint")
  expect not tab.screen().contains("No way to finish")
  expect patches(tab)[4..] == ["CHAIR", "MONEY"]
  expect tab.is_visible(behind)
}

test "a tab whose save failed saves its patches with its next change, beside another tab's" {
  (one, two) = (open_tab("/?family=alder"), open_tab("/?family=yarrow"))
  one.set_storage_full(true)
  sew_child(one, "spice", "heart", "chair")
  expect one.is_visible(not_saved)
  one.set_storage_full(false)
  sew_child(two, "finch", "grove", "choir")
  sew_child(one, "lemon", "yarn", "money")
  expect not one.is_visible(not_saved) and not one.is_visible(behind)

  one.reload()
  two.reload()
  expect children(one) == ["CHAIR", "MONEY"] and children(two) == ["GROVE", "CHOIR"]
}

test "if both tabs changed a quilt, the saved one wins, and the other tab says so" {
  (one, two) = (open_tab("/"), open_tab("/"))
  one.set_storage_full(true)
  sew_child(one, "spice", "heart", "chair")
  one.set_storage_full(false)
  sew_child(two, "lemon", "yarn", "money")

  // The player may be in the other tab for some time.
  wait(1m)
  expect children(one) == ["MONEY"] and one.is_visible(behind)

  sew_child(one, "spice", "heart", "spear")
  one.reload()
  expect children(one) == ["MONEY", "SPEAR"]
}

test "a tab that missed the other's save learns of it at its next change" {
  tab = open_tab("/")
  tab.set_storage_full(true)
  sew_child(tab, "spice", "heart", "spear")
  tab.set_storage_full(false)
  pair(tab, "yarn", "moss")
  tab.type(field, "mayor")
  finished = save_of_alders(Progress { births: [chair, money, chimney], best: :blue })
  plant(tab, finished, is_heard: false)
  tab.click("Sew the patch")
  expect children(tab) == ["CHAIR", "MONEY", "CHIMNEY"]
  expect tab.screen().split_text(behind).list().size == 2
  expect saved_text(tab) == finished
}

test "a ribbon and a hint that weren't saved outlast the other tab's patches" {
  (one, two) = (open_tab("/"), open_tab("/"))
  one.set_storage_full(true)
  one.click("Hint")
  one.click("Choose again")
  finish_alders(one)
  open_family(one, "Yarrow")
  one.set_storage_full(false)
  sew_child(two, "spice", "heart", "spear")
  expect one.is_visible("The Alder quilt has changed in another tab. Have a look, and try again.")

  open_family(one, "Alder")
  expect saved_chest(one).quilts.get("Alder")
    == Progress { births: [spear], had_help: true, best: :red }
}

type Side = left | right
type Move = sew(Side) | unpick(Side) | turn_page(Side) | fill_or_empty_storage

const every_move: List<Move> = [
  :sew(:left), :sew(:right), :unpick(:left), :unpick(:right), :turn_page(:left), :turn_page(:right),
  :fill_or_empty_storage,
]

// Each tab sews its own word from the first two ancestors, for the Alders and for the Yarrows.
const families: List<Text> = ["Alder", "Yarrow"]
const words_by_tab: List<List<Text>> = [["CHAIR", "PHONY"], ["SPEAR", "PINCH"]]

test "two tabs agree with a plain model, while storage fills and empties" {
  set_time_limit(120s)
  var rng = random.new(each(0..12))
  moves = List.filled_by(20, _ => every_move[rng.below(every_move.size)])
  tabs = [open_tab("/?family=alder"), open_tab("/?family=yarrow")]
  var saved = List.filled(2, List<Text>()), is_full = false
  var shown = List.filled(2, saved), open = [0, 1]

  // The first tab begins with a patch that it couldn't save.
  for move in [Move.fill_or_empty_storage, :sew(:left), :fill_or_empty_storage] + moves {
    (:sew(side) | :unpick(side) | :turn_page(side)) = move else {
      is_full = not is_full
      tabs[0].set_storage_full(is_full)
      continue
    }

    me = Int(side)
    edit quilt = shown[me][open[me]]
    if move is :sew(_) {
      if quilt.size == 8 { continue }
      quilt.push(words_by_tab[me][open[me]])
      if tabs[me].is_visible("Choose again") { tabs[me].click("Choose again") }
      for id in 0..2 { tabs[me].click(css("#person-{id}")) }
      tabs[me].type(field, words_by_tab[me][open[me]])
      tabs[me].click("Sew the patch")
    } else if move is :unpick(_) {
      if quilt.pop() is none { continue }
      tabs[me].click("Unpick")
    } else {
      open[me] = 1 - open[me]
      open_family(tabs[me], families[open[me]])
    }

    // A save has all of this tab's quilts, and the other tab takes those that it changed.
    for at in 0..2 {
      if is_full or saved[at] == shown[me][at] { continue }
      saved[at] = shown[me][at]
      shown[1 - me][at] = saved[at]
    }

    in_storage = saved_chest(tabs[0])
    for at in 0..2 {
      births = in_storage.quilts.get(families[at])?.births else []
      expect births.map(step => step.word.upper_ascii()) == saved[at]
      expect children(tabs[at]) == shown[at][open[at]]
    }
  }
}
