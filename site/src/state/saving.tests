// What becomes of the quilts when a save is damaged, or fails.
import json
import random
import test_tabs { BrowserTab, css, open_blank_tab, open_tab, wait }
import ../player {
  children, field, finish_alders, open_family, open_saved, pair, plant, saved_chest, saved_text,
  sew_child,
}
import ../rules/chest { Progress }
import ../rules/family { Step }
import ../rules/made { bells }

with test_tabs

const alders: Text = `"Alder":{"births":[{"first":0,"second":1,"word":"chair"},`
  + `{"first":2,"second":3,"word":"money"},{"first":10,"second":11,"word":"chimney"}],`
  + `"had_help":false,"best":"blue"}`

const gold_yarrows: Text =
  `"Yarrow":{"births":[{"first":0,"second":1,"word":"phony"}],"had_help":false,"best":"gold"}`

const yarrows_unread = "The Yarrow quilt couldn’t be read, so it starts as new."

fn chest_of(quilts: [Text]) -> Text {
  `{"quilts":{` + quilts.join(",") + `},"last_opened":"Alder"}`
}

// Every message about a damaged save has one of these words.
fn tells_of_damage(tab: BrowserTab) -> Bool {
  ["be read", "be restored", "damaged"].any(words => tab.screen().contains(words))
}

test "a quilt that can't be read opens as new, and costs no other" {
  tab = open_saved(chest_of([alders, gold_yarrows]))
  expect children(tab) == ["CHAIR", "MONEY", "CHIMNEY"]
  expect tab.name_of(css(".prize")) == "A blue ribbon"
  open_family(tab, "Yarrow")
  expect children(tab) == [] and tab.is_visible(yarrows_unread)

  sew_child(tab, "finch", "grove", "choir")
  tab.reload()
  expect children(tab) == ["GROVE", "CHOIR"] and not tells_of_damage(tab)
  open_family(tab, "Alder")
  expect tab.name_of(css(".prize")) == "A blue ribbon"
}

test "a quilt that's cut short says so, and keeps its ribbon" {
  tab = open_saved(chest_of([alders.replace("money", "monye")]))
  expect children(tab) == ["CHAIR"]
  expect tab.is_visible("Part of the Alder quilt couldn’t be restored.")
  tab.click("Pattern book")
  expect tab.name_of(css(".pinned")) == "A blue ribbon"
  tab.click("Close")

  sew_child(tab, "lemon", "yarn", "money")
  expect not tells_of_damage(tab)
}

test "a save with nothing that can be read says so" {
  tab = open_saved(each("not JSON", "", "[]", `{"quilts":7}`, `{"quilts":{"Ald`))
  expect tab.is_visible("Nothing that was saved could be read, so every quilt starts as new.")
}

test "a save that ends early keeps the quilts before the break" {
  text = chest_of([alders, gold_yarrows])
  tab = open_saved(text[..text.size - 50])
  expect tab.name_of(css(".prize")) == "A blue ribbon"
  expect tab.is_visible("{yarrows_unread} The save was damaged, so some quilts may be missing.")
}

test "every quilt that can't be read is named, and the page opens where it was left" {
  text = `{"quilts":{"Ellery":7,"Birchall":null,` + alders + `},"last_opened":"Juniper"}`
  tab = open_saved(each(text, json.pretty(text)))
  expect tab.is_visible("The Birchall and Ellery quilts couldn’t be read, so they start as new.")
  expect tab.is_visible("The Juniper family")
  open_family(tab, "Alder")
  expect tab.name_of(css(".prize")) == "A blue ribbon"
}

test "damage outside the quilts costs none of them" {
  tab = open_saved(`{"quilts":{` + alders + `},"last_opened":7}`)
  expect tab.name_of(css(".prize")) == "A blue ribbon" and not tells_of_damage(tab)
}

test "a first visit and a sound save say nothing of damage" {
  tab = open_saved(each(none, some(chest_of([])), some(chest_of([alders])), some(three_quilts())))
  expect not tells_of_damage(tab)
}

test "a change that's only in the journal is sewn, and stays after the next patch" {
  tab = open_blank_tab()
  plant(tab, `{"quilts":{},"last_opened":"Alder","changes":[]}`)
  tab.store(
    :local,
    "chest/01700000000000-0a1b2c3d",
    `{"id":"Alder","after":{"births":[{"first":0,"second":1,"word":"chair"}],"had_help":false}}`,
  )

  tab.visit("/")
  expect tab.is_visible("The Alder family") and children(tab) == ["CHAIR"]
  expect not tells_of_damage(tab)

  sew_child(tab, "lemon", "yarn", "money")
  tab.reload()
  expect children(tab) == ["CHAIR", "MONEY"] and not tells_of_damage(tab)
}

// Alder is finished, Yarrow has CHOIR and Bell has WATER.
fn three_quilts() -> Text {
  chest_of([
    alders,
    `"Yarrow":{"births":[{"first":1,"second":4,"word":"choir"}],"had_help":false}`,
    `"` + bells.code() + `":{"births":[{"first":0,"second":1,"word":"water"}],"had_help":false}`,
  ])
}

const may_be_missing = "The save was damaged, so some quilts may be missing."

const alders_damaged =
  "The Alder quilt’s save was damaged, so its patches, help or ribbon may be missing."

const bells_lost =
  "The Bell family couldn’t be read, and is gone from the book unless you have its link."

test "a name that the game never writes is told as the page opens, and the rest still loads" {
  (name, stray, message, patches) = each(
    (`"quilts"`, `"quilta"`, may_be_missing, 3),
    (`"Alder":`, `"Aldes":`, may_be_missing, 0),
    (`"Alder":{"births"`, `"Alder":{"birthz"`, alders_damaged, 0),
    (`"best"`, `"bust"`, alders_damaged, 3),
    (bells.code()[..], bells.code()[..30], bells_lost, 3),
  )

  damaged = three_quilts().replace(name, stray)
  tab = open_saved(damaged)
  expect tab.is_visible(message) and children(tab).size == patches
  open_family(tab, "Yarrow")
  expect children(tab) == ["GROVE", "CHOIR"]

  // That saved the chest again, which sets the damaged text aside.
  tab.reload()
  expect not tells_of_damage(tab) and tab.stored(:local, "chest.unread") == damaged
}

test "a family whose code has no surname left to read is told of without one" {
  chair = `"Alder":{"births":[{"first":0,"second":1,"word":"chair"}],"had_help":false}`
  tab = open_saved(chest_of([chair, `"!` + bells.code()[1..] + `":{"births":[],"had_help":false}`]))
  expect tab.is_visible("The Alder family") and children(tab) == ["CHAIR"]
  expect tab.is_visible(
    "One of your families couldn’t be read, and is gone from the book unless you have its link."
  )
}

type Scrap = nothing | brace | closing_brace | quote | comma | number | null | word

table spelled(scrap: Scrap) -> Str {
  :nothing       => ""
  :brace         => "\{"
  :closing_brace => "}"
  :quote         => `"`
  :comma         => ","
  :number        => "1e99"
  :null          => "null"
  :word          => "gold"
}

// A quilt for each of these has patches, help and a ribbon.
const surnames: List<Text> = ["Alder", "Nakamura", "Yarrow"]
const first_words: List<Text> = ["chair", "braid", "phony"]

test "whatever befalls one quilt's text, the others keep their patches, help and ribbons" (
  which: u8,
  start: u8,
  length: u8,
  scrap: Scrap,
) {
  set_time_limit(120s)
  quilts = first_words.map(word => {
    Progress { births: [Step { first: 0, second: 1, word }], had_help: true, best: :red }
  })

  var texts = quilts.map(quilt => json.encode(quilt))
  hit = Int(which) % 3
  from = Int(start) % texts[hit].size
  to = min(from + Int(length) % 12, texts[hit].size)
  texts[hit] = texts[hit][..from] + spelled(scrap) + texts[hit][to..]
  tab = open_saved(chest_of(List.filled_by(3, at => "\"{surnames[at]}\":{texts[at]}")))
  if json.try_decode<Progress>(texts[hit]) is none { expect tells_of_damage(tab) }

  // This saves the chest again.
  open_family(tab, "Birchall")
  saved = saved_chest(tab)
  for at in 0..3 {
    if at != hit { expect saved.quilts.get(surnames[at]) == quilts[at] }
  }
}

const not_saved = "Your changes couldn't be saved on this device."
const behind = "This quilt has changed in another tab. Have a look, and try again."

test "a tab whose save failed saves its patches with its next change, beside another tab's" {
  (one, two) = (open_tab("/?family=alder"), open_tab("/?family=yarrow"))
  one.set_storage_full(true)
  sew_child(one, "spice", "heart", "chair")
  expect one.is_visible(not_saved)
  one.set_storage_full(false)
  sew_child(two, "finch", "grove", "choir")
  sew_child(one, "lemon", "yarn", "money")
  expect not one.is_visible(not_saved) and not one.is_visible(behind)

  one.reload()
  two.reload()
  expect children(one) == ["CHAIR", "MONEY"] and children(two) == ["GROVE", "CHOIR"]
}

test "if both tabs changed a quilt, the saved one wins, and the other tab says so" {
  (one, two) = (open_tab("/"), open_tab("/"))
  one.set_storage_full(true)
  sew_child(one, "spice", "heart", "chair")
  one.set_storage_full(false)
  sew_child(two, "lemon", "yarn", "money")

  // The player may be in the other tab for some time.
  wait(1m)
  expect children(one) == ["MONEY"] and one.is_visible(behind)

  sew_child(one, "spice", "heart", "spear")
  one.reload()
  expect children(one) == ["MONEY", "SPEAR"]
}

test "a tab that missed the other's save learns of it at its next change" {
  tab = open_tab("/")
  tab.set_storage_full(true)
  sew_child(tab, "spice", "heart", "spear")
  tab.set_storage_full(false)
  pair(tab, "yarn", "moss")
  tab.type(field, "mayor")
  plant(tab, chest_of([alders]), is_heard: false)
  tab.click("Sew the patch")
  expect children(tab) == ["CHAIR", "MONEY", "CHIMNEY"]
  expect tab.screen().split_text(behind).list().size == 2
  expect saved_text(tab) == chest_of([alders])
}

test "a ribbon and a hint that weren't saved outlast the other tab's patches" {
  (one, two) = (open_tab("/"), open_tab("/"))
  one.set_storage_full(true)
  one.click("Hint")
  one.click("Choose again")
  finish_alders(one)
  open_family(one, "Yarrow")
  one.set_storage_full(false)
  sew_child(two, "spice", "heart", "spear")
  expect one.is_visible("The Alder quilt has changed in another tab. Have a look, and try again.")

  open_family(one, "Alder")
  spear = Step { first: 0, second: 1, word: "spear" }
  expect saved_chest(one).quilts.get("Alder")
    == Progress { births: [spear], had_help: true, best: :red }
}

test "damage that's found while the page is open is told before it's saved over" {
  tab = open_tab("/")
  plant(tab, chest_of([gold_yarrows]), is_heard: each(true, false))
  sew_child(tab, "spice", "heart", "chair")
  expect children(tab) == ["CHAIR"] and tab.screen().split_text(yarrows_unread).list().size == 2
  expect tab.stored(:local, "chest.unread") == chest_of([gold_yarrows])
}

type Side = left | right
type Move = sew(Side) | unpick(Side) | turn_page(Side) | fill_or_empty_storage

const every_move: List<Move> = [
  :sew(:left), :sew(:right), :unpick(:left), :unpick(:right), :turn_page(:left), :turn_page(:right),
  :fill_or_empty_storage,
]

// Each tab sews its own word from the first two ancestors, for the Alders and for the Yarrows.
const families: List<Text> = ["Alder", "Yarrow"]
const words_by_tab: List<List<Text>> = [["CHAIR", "PHONY"], ["SPEAR", "PINCH"]]

test "two tabs agree with a plain model, while storage fills and empties" {
  set_time_limit(120s)
  var rng = random.new(each(0..12))
  moves = List.filled_by(20, _ => every_move[rng.below(every_move.size)])
  tabs = [open_tab("/?family=alder"), open_tab("/?family=yarrow")]
  var saved = List.filled(2, List<Text>()), is_full = false
  var shown = List.filled(2, saved), open = [0, 1]

  // The first tab begins with a patch that it couldn't save.
  for move in [Move.fill_or_empty_storage, :sew(:left), :fill_or_empty_storage] + moves {
    (:sew(side) | :unpick(side) | :turn_page(side)) = move else {
      is_full = not is_full
      tabs[0].set_storage_full(is_full)
      continue
    }

    me = Int(side)
    edit quilt = shown[me][open[me]]
    if move is :sew(_) {
      if quilt.size == 8 { continue }
      quilt.push(words_by_tab[me][open[me]])
      if tabs[me].is_visible("Choose again") { tabs[me].click("Choose again") }
      for id in 0..2 { tabs[me].click(css("#person-{id}")) }
      tabs[me].type(field, words_by_tab[me][open[me]])
      tabs[me].click("Sew the patch")
    } else if move is :unpick(_) {
      if quilt.pop() is none { continue }
      tabs[me].click("Unpick")
    } else {
      open[me] = 1 - open[me]
      open_family(tabs[me], families[open[me]])
    }

    // A save has all of this tab's quilts, and the other tab takes those that it changed.
    for at in 0..2 {
      if is_full or saved[at] == shown[me][at] { continue }
      saved[at] = shown[me][at]
      shown[1 - me][at] = saved[at]
    }

    in_storage = saved_chest(tabs[0])
    for at in 0..2 {
      births = in_storage.quilts.get(families[at])?.births else []
      expect births.map(step => step.word.upper_ascii()) == saved[at]
      expect children(tabs[at]) == shown[at][open[at]]
    }
  }
}
