// What becomes of the quilts when a save is damaged, or fails.
import test_tabs { BrowserTab, css, open_blank_tab }
import ./player { patches, sew_child }

with test_tabs

const alders: Text = `"Alder":{"births":[{"first":0,"second":1,"word":"chair"},`
  + `{"first":2,"second":3,"word":"money"},{"first":10,"second":11,"word":"chimney"}],`
  + `"had_help":false,"best":"blue"}`

const gold_yarrows: Text =
  `"Yarrow":{"births":[{"first":0,"second":1,"word":"phony"}],"had_help":false,"best":"gold"}`

const yarrows_unread = "The Yarrow quilt couldn’t be read, so it starts as new."

fn chest_of(quilts: [Text]) -> Text {
  `{"quilts":{` + quilts.join(",") + `},"last_opened":"Alder"}`
}

fn open_saved(text: Str?) -> BrowserTab {
  tab = open_blank_tab()
  tab.store(:local, "chest", text)
  tab.visit("/")
  tab
}

fn open_family(tab: BrowserTab, surname: Str) {
  tab.click("Pattern book")
  tab.click(css(".pattern strong", text: surname))
}

fn children(tab: BrowserTab) -> List<Text> { patches(tab)[4..] }

// Every message about a damaged save has one of these words.
fn tells_of_damage(tab: BrowserTab) -> Bool {
  ["be read", "be restored", "damaged"].any(words => tab.screen().contains(words))
}

test "a quilt that can't be read opens as new, and costs no other" {
  tab = open_saved(chest_of([alders, gold_yarrows]))
  expect children(tab) == ["CHAIR", "MONEY", "CHIMNEY"]
  expect tab.name_of(css(".prize")) == "A blue ribbon"
  open_family(tab, "Yarrow")
  expect children(tab) == [] and tab.is_visible(yarrows_unread)

  sew_child(tab, "finch", "grove", "choir")
  tab.reload()
  expect children(tab) == ["GROVE", "CHOIR"] and not tells_of_damage(tab)
  open_family(tab, "Alder")
  expect tab.name_of(css(".prize")) == "A blue ribbon"
}

test "a quilt that's cut short says so, and keeps its ribbon" {
  tab = open_saved(chest_of([alders.replace("money", "monye")]))
  expect children(tab) == ["CHAIR"]
  expect tab.is_visible("Part of the Alder quilt couldn’t be restored.")
  tab.click("Pattern book")
  expect tab.name_of(css(".pinned")) == "A blue ribbon"
  tab.click("Close")

  sew_child(tab, "lemon", "yarn", "money")
  expect not tells_of_damage(tab)
}

test "a save with nothing that can be read says so" {
  tab = open_saved(each("not JSON", "", "[]", `{"quilts":7}`, `{"quilts":{"Ald`))
  expect tab.is_visible("Nothing that was saved could be read, so every quilt starts as new.")
}

test "a first visit and a sound save say nothing of damage" {
  tab = open_saved(each(none, some(chest_of([])), some(chest_of([alders]))))
  expect not tells_of_damage(tab)
}
