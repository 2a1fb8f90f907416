import test_tabs { css, open_blank_tab, open_tab }
import ../player {
  field, finish_alders, open_saved, pair, patches, person, plant, save_of_alders, saved_chest,
  sew_child,
}
import ../rules/chest { Chest, Progress, Ribbon }
import ../rules/family { Step }
import ../rules/loading { text_of }
import ../rules/samples

with test_tabs

test "a quilt is still there after a reload" {
  tab = open_tab("/")
  sew_child(tab, "spice", "heart", "chair")
  sew_child(tab, "baker", "yarn", "bakery")
  tab.reload()
  expect patches(tab)[4..] == ["CHAIR", "BAKER", "BAKERY"]
  expect tab.texts(css(".count")) == ["2 of 8 patches sewn · par 3"]
  expect tab.count(css(".squares .used")) == 2 and tab.count(css(".squares .spare")) == 5
}

test "BOWLER keeps W and B, and is still there after a reload" {
  tab = open_tab("/?family=calloway")
  sew_child(tab, "flower", "bridle", "bowler")
  tab.reload()
  expect tab.name_of(person("bowler")) == "BOWLER, child of FLOWER and BRIDLE, with W and B"
}

test "any game that's been saved opens with its patches, its threads and its ending" (seed: u32) {
  set_time_limit(120s)
  game = samples.played(seed)
  var chest = Chest()
  for step in game.family.steps() { chest.sew(game.pattern, step) }
  tab = open_saved(text_of(chest))

  children = game.family.people[10..]
  sewn = children.flat_map(child => child.letters)
  expect children.all(child => patches(tab).has(child.word.upper_ascii()))
  expect patches(tab).size + game.family.waiting().size == game.family.people.size
  expect tab.count(css(".plain-thread")) == sewn.count(letter => letter.heirloom is none)
  for heirloom in 0..4 {
    expect tab.count(css(".quilt > .heirloom-{heirloom}"))
      == sewn.count(it => it.heirloom == heirloom)
  }

  expect tab.count(css(".line")) == if game.family.is_finished() { 4 } else { 0 }
}

test "a quilt, its help and its ribbon are read as the first release saved them" {
  births = `[{"first":0,"second":1,"word":"chair"},{"first":2,"second":3,"word":"money"}]`
  quilt = `{"births":` + births + `,"had_help":true,"best":"blue"}`
  tab = open_saved(`{"quilts":{"Alder":` + quilt + `},"last_opened":"Alder"}`)
  sew_child(tab, "chair", "money", "chimney")
  expect tab.name_of(css(".prize")) == "A red ribbon"
  tab.click("Pattern book")
  expect tab.name_of(css(".pinned")) == "A blue ribbon"
}

test "unpicking doesn't forget a hint, or take away a ribbon" {
  tab = open_tab("/")
  tab.click("Hint")
  tab.click("Choose again")
  finish_alders(tab)
  tab.click("Unpick")
  tab.click("Pattern book")
  expect tab.name_of(css(".pinned")) == "A red ribbon"
  tab.click("Close")
  tab.click("Sew the patch")
  expect tab.name_of(css(".prize")) == "A red ribbon"
}

test "unpicking puts the last birth back on the bench, and its newcomer back in line" {
  tab = open_tab("/")
  expect tab.is_disabled("Unpick")
  sew_child(tab, "spice", "heart", "chair")
  sew_child(tab, "baker", "yarn", "bakery")
  tab.click("Unpick")
  expect patches(tab)[4..] == ["CHAIR"] and tab.count(css(".newcomers button")) == 6
  expect tab.value(field) == "bakery" and tab.is_enabled("Sew the patch")
}

test "unpicking someone who is on the bench takes them off it" {
  tab = open_tab("/")
  sew_child(tab, "spice", "heart", "chair")
  pair(tab, "chair", "yarn")
  tab.click("Unpick")
  expect tab.texts(css(".parent .tile")).join("") == "SPICEHEART"
}

test "starting over asks first" {
  tab = open_tab("/")
  sew_child(tab, "spice", "heart", "chair")
  tab.click("Start over")
  tab.click("Cancel")
  expect patches(tab).size == 5
  tab.click("Start over")
  tab.click("Unpick it all")
  expect patches(tab).size == 4
}

test "starting over forgets a hint that was taken before any patch was sewn" {
  tab = open_tab("/")
  tab.click("Hint")
  tab.click("Start over")
  tab.click("Unpick it all")
  finish_alders(tab)
  expect tab.name_of(css(".prize")) == "A blue ribbon"
}

test "any quilt that isn't new can be started over, and is then new but for its ribbon" {
  set_time_limit(120s)
  births = [chair, money, chimney][..each(0..4)].list()
  was = Progress { births, had_help: each(false, true), best: each(none, some(Ribbon.red)) }
  tab = open_tab("/")
  plant(tab, save_of_alders(was))

  new = Progress { best: was.best }
  expect tab.is_enabled("Start over") == (was != new)
  if was != new {
    tab.click("Start over")
    tab.click("Unpick it all")
  }

  expect saved_chest(tab).quilts.get("Alder") == new
}

test "when the cloth runs out, a patch has to be unpicked" {
  tab = open_tab("/")
  for _ in 0..8 { sew_child(tab, "spice", "heart", "spear") }
  tab.click(person("yarn"))
  expect tab.is_visible("There’s no cloth left for another patch.")
  tab.click("Unpick the last patch")
  expect tab.texts(css(".count")) == ["7 of 8 patches sewn · par 3"]
}

test "two tabs share a quilt, and one can unpick someone that the other has chosen" {
  (one, two) = (open_tab("/"), open_tab("/"))
  sew_child(one, "spice", "heart", "chair")
  sew_child(two, "lemon", "yarn", "money")
  expect patches(one)[4..] == ["CHAIR", "MONEY"]

  pair(one, "chair", "money")
  two.click("Unpick")
  expect patches(one)[4..] == ["CHAIR"] and one.is_visible("First parent")
}

test "a quilt can be sewn after what was saved has been damaged" {
  bad_birth = `{"quilts":{"Alder":{"births":[{"first":0,"second":77,"word":"chair"}]}}}`
  tab = open_saved(each("not JSON", bad_birth))
  sew_child(tab, "lemon", "yarn", "money")
  tab.reload()
  expect patches(tab)[4..] == ["MONEY"]
}

test "sewing in another tab leaves a half-spelled word alone" {
  (one, two) = (open_tab("/"), open_tab("/"))
  pair(one, "lemon", "yarn")
  one.type(field, "mon")
  sew_child(two, "spice", "heart", "chair")
  expect one.value(field) == "mon"
}

test "a first parent that another tab unpicks is let go" {
  (one, two) = (open_tab("/"), open_tab("/"))
  sew_child(one, "spice", "heart", "chair")
  one.click(person("chair"))
  two.click("Unpick")
  expect one.is_visible("First parent")
}

const chair = Step { first: 0, second: 1, word: "chair" }
const money = Step { first: 2, second: 3, word: "money" }
const spear = Step { first: 0, second: 1, word: "spear" }
const chimney = Step { first: 10, second: 11, word: "chimney" }

// These are shorter than CHAIR and MONEY, longer, and as long but with someone else in a place.
const other_quilts: List<List<Step>> = [[], [chair], [chair, money, chimney], [spear, money]]

test "no button changes a quilt that the player hasn't seen, and each brings it into view" {
  set_time_limit(120s)
  tab = open_saved(save_of_alders(Progress { births: [chair, money] }))
  pair(tab, "chair", "yarn")
  tab.type(field, "rainy")

  births = other_quilts[each(0..4)]
  plant(tab, save_of_alders(Progress { births }), is_heard: false)
  button = each("Sew the patch", "Unpick", "Hint", "Show them (a hint)", "Start over")
  tab.click(button)
  if button == "Start over" { tab.click("Unpick it all") }

  expect saved_chest(tab).quilts.get("Alder") == Progress { births }
  expect patches(tab)[4..] == births.map(step => step.word.upper_ascii())
  expect tab.count(css(".clue, dialog")) == 0
}

test "sewing in a tab that's behind keeps the other tab's patches, and the word on the bench" {
  tab = open_tab("/")
  pair(tab, "yarn", "moss")
  tab.type(field, "mayor")
  plant(tab, save_of_alders(Progress { births: [chair, money] }), is_heard: false)
  tab.click("Sew the patch")
  expect patches(tab)[4..] == ["CHAIR", "MONEY"] and tab.value(field) == "mayor"
  expect tab.is_visible("This quilt has changed in another tab. Have a look, and try again.")

  tab.click("Sew the patch")
  tab.reload()
  expect patches(tab)[4..] == ["CHAIR", "MONEY", "MOSS", "MAYOR"]
}

test "unpicking in a tab that's behind keeps the other tab's patches" {
  tab = open_tab("/")
  sew_child(tab, "spice", "heart", "chair")
  plant(tab, save_of_alders(Progress { births: [chair, money] }), is_heard: false)
  tab.click("Unpick")
  expect patches(tab)[4..] == ["CHAIR", "MONEY"]
}

test "a hint in a tab that's behind doesn't choose people who are gone" {
  tab = open_tab("/")
  sew_child(tab, "spice", "heart", "chair")
  sew_child(tab, "lemon", "yarn", "money")
  plant(tab, save_of_alders(Progress { births: [] }), is_heard: false)
  tab.click("Hint")
  expect patches(tab).size == 4 and tab.is_visible("First parent")
}

test "a hint in a tab that's behind doesn't give up on a quilt that has since been unpicked" {
  tab = open_saved(save_of_alders(Progress { births: List.filled(6, spear) }))
  plant(tab, save_of_alders(Progress { births: [chair, money] }), is_heard: false)
  tab.click("Hint")
  expect not tab.screen().contains("No way to finish")
  expect patches(tab)[4..] == ["CHAIR", "MONEY"]
  expect tab.is_visible("This quilt has changed in another tab. Have a look, and try again.")
}

test "a quilt can still be finished when the browser won't save it" {
  tab = open_tab("/")
  tab.set_storage_full(true)
  finish_alders(tab)
  expect tab.is_visible("The Alder quilt is finished")
}

test "on a touch screen, tapping letters spells a word without bringing up the keyboard" {
  tab = open_blank_tab()
  tab.add_touch_screen()
  tab.resize(390, 800)
  tab.visit("/")
  tab.tap(person("spice"))
  tab.tap(person("heart"))
  for letter in ["C", "H", "A", "I", "R"] { tab.tap(css(".parent button", text: letter)) }
  expect tab.value(field) == "chair" and not tab.is_focused(field)
  tab.tap("Sew the patch")
  expect patches(tab).last() == "CHAIR"
}
