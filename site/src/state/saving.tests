// What one tab finds after a reload, and what becomes of the quilts when a save is damaged.
import json
import test_tabs { BrowserTab, css, open_blank_tab, open_tab }
import ../player {
  chair, children, chimney, finish_alders, money, open_family, open_saved, patches, person, plant,
  saved_chest, sew_child,
}
import ../rules/chest { Chest, Progress }
import ../rules/family { Step }
import ../rules/loading { text_of }
import ../rules/made { bells }
import ../rules/samples

with test_tabs

test "a quilt is still there after a reload" {
  tab = open_tab("/")
  sew_child(tab, "spice", "heart", "chair")
  sew_child(tab, "baker", "yarn", "bakery")
  tab.reload()
  expect patches(tab)[4..] == ["CHAIR", "BAKER", "BAKERY"]
  expect tab.texts(css(".count")) == ["2 of 8 patches sewn · par 3"]
  expect tab.count(css(".squares .used")) == 2 and tab.count(css(".squares .spare")) == 5
}

test "BOWLER keeps W and B, and is still there after a reload" {
  tab = open_tab("/?family=calloway")
  sew_child(tab, "flower", "bridle", "bowler")
  tab.reload()
  expect tab.name_of(person("bowler")) == "BOWLER, child of FLOWER and BRIDLE, with W and B"
}

test "any game that's been saved opens with its patches, its threads and its ending" (seed: u32) {
  set_time_limit(120s)
  game = samples.played(seed)
  var chest = Chest()
  for step in game.family.steps() { chest.sew(game.pattern, step) }
  tab = open_saved(text_of(chest))

  children = game.family.people[10..]
  sewn = children.flat_map(child => child.letters)
  expect children.all(child => patches(tab).has(child.word.upper_ascii()))
  expect patches(tab).size + game.family.waiting().size == game.family.people.size
  expect tab.count(css(".plain-thread")) == sewn.count(letter => letter.heirloom is none)
  for heirloom in 0..4 {
    expect tab.count(css(".quilt > .heirloom-{heirloom}"))
      == sewn.count(it => it.heirloom == heirloom)
  }

  expect tab.count(css(".line")) == if game.family.is_finished() { 4 } else { 0 }
}

test "a quilt, its help and its ribbon are read as the first release saved them" {
  births = `[{"first":0,"second":1,"word":"chair"},{"first":2,"second":3,"word":"money"}]`
  quilt = `{"births":` + births + `,"had_help":true,"best":"blue"}`
  tab = open_saved(`{"quilts":{"Alder":` + quilt + `},"last_opened":"Alder"}`)
  sew_child(tab, "chair", "money", "chimney")
  expect tab.name_of(css(".prize")) == "A red ribbon"
  tab.click("Pattern book")
  expect tab.name_of(css(".pinned")) == "A blue ribbon"
}

test "a quilt can still be finished when the browser won't save it" {
  tab = open_tab("/")
  tab.set_storage_full(true)
  finish_alders(tab)
  expect tab.is_visible("The Alder quilt is finished")
}

const alders: Text = `"Alder":{"births":[{"first":0,"second":1,"word":"chair"},`
  + `{"first":2,"second":3,"word":"money"},{"first":10,"second":11,"word":"chimney"}],`
  + `"had_help":false,"best":"blue"}`

const gold_yarrows: Text =
  `"Yarrow":{"births":[{"first":0,"second":1,"word":"phony"}],"had_help":false,"best":"gold"}`

const yarrows_unread = "The Yarrow quilt couldn’t be read, so it starts as new."

fn chest_of(quilts: [Text]) -> Text {
  `{"quilts":{` + quilts.join(",") + `},"last_opened":"Alder"}`
}

// Every message about a damaged save has one of these words.
fn tells_of_damage(tab: BrowserTab) -> Bool {
  ["be read", "be restored", "damaged"].any(words => tab.screen().contains(words))
}

test "a quilt that can't be read opens as new, and costs no other" {
  tab = open_saved(chest_of([alders, gold_yarrows]))
  expect children(tab) == ["CHAIR", "MONEY", "CHIMNEY"]
  expect tab.name_of(css(".prize")) == "A blue ribbon"
  open_family(tab, "Yarrow")
  expect children(tab) == [] and tab.is_visible(yarrows_unread)

  sew_child(tab, "finch", "grove", "choir")
  tab.reload()
  expect children(tab) == ["GROVE", "CHOIR"] and not tells_of_damage(tab)
  open_family(tab, "Alder")
  expect tab.name_of(css(".prize")) == "A blue ribbon"
}

test "a quilt that's cut short says so, and keeps its ribbon" {
  tab = open_saved(chest_of([alders.replace("money", "monye")]))
  expect children(tab) == ["CHAIR"]
  expect tab.is_visible("Part of the Alder quilt couldn’t be restored.")
  tab.click("Pattern book")
  expect tab.name_of(css(".pinned")) == "A blue ribbon"
  tab.click("Close")

  sew_child(tab, "lemon", "yarn", "money")
  expect not tells_of_damage(tab)
}

test "a save with nothing that can be read says so" {
  tab = open_saved(each("not JSON", "", "[]", `{"quilts":7}`, `{"quilts":{"Ald`))
  expect tab.is_visible("Nothing that was saved could be read, so every quilt starts as new.")
}

test "a save that ends early keeps the quilts before the break" {
  text = chest_of([alders, gold_yarrows])
  tab = open_saved(text[..text.size - 50])
  expect tab.name_of(css(".prize")) == "A blue ribbon"
  expect tab.is_visible("{yarrows_unread} The save was damaged, so some quilts may be missing.")
}

test "every quilt that can't be read is named, and the page opens where it was left" {
  text = `{"quilts":{"Ellery":7,"Birchall":null,` + alders + `},"last_opened":"Juniper"}`
  tab = open_saved(each(text, json.pretty(text)))
  expect tab.is_visible("The Birchall and Ellery quilts couldn’t be read, so they start as new.")
  expect tab.is_visible("The Juniper family")
  open_family(tab, "Alder")
  expect tab.name_of(css(".prize")) == "A blue ribbon"
}

test "damage outside the quilts costs none of them" {
  tab = open_saved(`{"quilts":{` + alders + `},"last_opened":7}`)
  expect tab.name_of(css(".prize")) == "A blue ribbon" and not tells_of_damage(tab)
}

test "a first visit and a sound save say nothing of damage" {
  tab = open_saved(each(none, some(chest_of([])), some(chest_of([alders])), some(three_quilts())))
  expect not tells_of_damage(tab)
}

test "a change that's only in the journal is sewn, and stays after the next patch" {
  tab = open_blank_tab()
  plant(tab, `{"quilts":{},"last_opened":"Alder","changes":[]}`)
  tab.store(
    :local,
    "chest/01700000000000-0a1b2c3d",
    `{"id":"Alder","after":{"births":[{"first":0,"second":1,"word":"chair"}],"had_help":false}}`,
  )

  tab.visit("/")
  expect tab.is_visible("The Alder family") and children(tab) == ["CHAIR"]
  expect not tells_of_damage(tab)

  sew_child(tab, "lemon", "yarn", "money")
  tab.reload()
  expect children(tab) == ["CHAIR", "MONEY"] and not tells_of_damage(tab)
}

// Alder is finished, Yarrow has CHOIR and Bell has WATER.
fn three_quilts() -> Text {
  chest_of([
    alders,
    `"Yarrow":{"births":[{"first":1,"second":4,"word":"choir"}],"had_help":false}`,
    `"` + bells.code() + `":{"births":[{"first":0,"second":1,"word":"water"}],"had_help":false}`,
  ])
}

const may_be_missing = "The save was damaged, so some quilts may be missing."

const alders_damaged =
  "The Alder quilt’s save was damaged, so its patches, help or ribbon may be missing."

const bells_lost =
  "The Bell family couldn’t be read, and is gone from the book unless you have its link."

test "a name that the game never writes is told as the page opens, and the rest still loads" {
  (name, stray, message, patches) = each(
    (`"quilts"`, `"quilta"`, may_be_missing, 3),
    (`"Alder":`, `"Aldes":`, may_be_missing, 0),
    (`"Alder":{"births"`, `"Alder":{"birthz"`, alders_damaged, 0),
    (`"best"`, `"bust"`, alders_damaged, 3),
    (bells.code()[..], bells.code()[..30], bells_lost, 3),
  )

  damaged = three_quilts().replace(name, stray)
  tab = open_saved(damaged)
  expect tab.is_visible(message) and children(tab).size == patches
  open_family(tab, "Yarrow")
  expect children(tab) == ["GROVE", "CHOIR"]

  // That saved the chest again, which sets the damaged text aside.
  tab.reload()
  expect not tells_of_damage(tab) and tab.stored(:local, "chest.unread") == damaged
}

test "a family whose code has no surname left to read is told of without one" {
  begun = `"Alder":{"births":[{"first":0,"second":1,"word":"chair"}],"had_help":false}`
  tab = open_saved(chest_of([begun, `"!` + bells.code()[1..] + `":{"births":[],"had_help":false}`]))
  expect tab.is_visible("The Alder family") and children(tab) == ["CHAIR"]
  expect tab.is_visible(
    "One of your families couldn’t be read, and is gone from the book unless you have its link."
  )
}

test "a quilt can be sewn after what was saved has been damaged" {
  bad_birth = `{"quilts":{"Alder":{"births":[{"first":0,"second":77,"word":"chair"}]}}}`
  tab = open_saved(each("not JSON", bad_birth))
  sew_child(tab, "lemon", "yarn", "money")
  tab.reload()
  expect patches(tab)[4..] == ["MONEY"]
}

test "damage that's found while the page is open is told before it's saved over" {
  tab = open_tab("/")
  plant(tab, chest_of([gold_yarrows]), is_heard: each(true, false))
  sew_child(tab, "spice", "heart", "chair")
  expect children(tab) == ["CHAIR"] and tab.screen().split_text(yarrows_unread).list().size == 2
  expect tab.stored(:local, "chest.unread") == chest_of([gold_yarrows])
}

type Scrap = nothing | brace | closing_brace | quote | comma | number | null | word

table spelled(scrap: Scrap) -> Str {
  :nothing       => ""
  :brace         => "\{"
  :closing_brace => "}"
  :quote         => `"`
  :comma         => ","
  :number        => "1e99"
  :null          => "null"
  :word          => "gold"
}

// A quilt for each of these has patches, help and a ribbon.
const surnames: List<Text> = ["Alder", "Nakamura", "Yarrow"]
const first_words: List<Text> = ["chair", "braid", "phony"]

test "whatever befalls one quilt's text, the others keep their patches, help and ribbons" (
  which: u8,
  start: u8,
  length: u8,
  scrap: Scrap,
) {
  set_time_limit(120s)
  quilts = first_words.map(word => {
    Progress { births: [Step { first: 0, second: 1, word }], had_help: true, best: :red }
  })

  var texts = quilts.map(quilt => json.encode(quilt))
  hit = Int(which) % 3
  from = Int(start) % texts[hit].size
  to = min(from + Int(length) % 12, texts[hit].size)
  texts[hit] = texts[hit][..from] + spelled(scrap) + texts[hit][to..]
  tab = open_saved(chest_of(List.filled_by(3, at => "\"{surnames[at]}\":{texts[at]}")))
  if json.try_decode<Progress>(texts[hit]) is none { expect tells_of_damage(tab) }

  // This saves the chest again.
  open_family(tab, "Birchall")
  saved = saved_chest(tab)
  for at in 0..3 {
    if at != hit { expect saved.quilts.get(surnames[at]) == quilts[at] }
  }
}
