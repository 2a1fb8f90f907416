// The steps and questions that the page tests share.
import json
import test_tabs { BrowserTab, css, open_blank_tab }
import ./rules/chest { Chest, Progress }
import ./rules/family { Step }
import ./rules/loading { Save, text_of }
import ./rules/made { Made }

pub const field = "The child’s word"

// Births on the Alders' quilt. CHIMNEY is the child of the first two children.
pub const chair = Step { first: 0, second: 1, word: "chair" }
pub const money = Step { first: 2, second: 3, word: "money" }
pub const spear = Step { first: 0, second: 1, word: "spear" }
pub const chimney = Step { first: 10, second: 11, word: "chimney" }

// A patch or a newcomer, by its word.
pub fn person(word: Str) -> Text { css("[aria-label^='{word.upper_ascii()}, ']") }

pub fn pair(tab: BrowserTab, first: Str, second: Str) {
  tab.click(person(first))
  tab.click(person(second))
}

pub fn sew_child(tab: BrowserTab, first: Str, second: Str, word: Str) {
  pair(tab, first, second)
  tab.type(field, word)
  tab.click("Sew the patch")
}

pub fn begin_respelling(tab: BrowserTab, child: Str) {
  tab.click("Respell")
  tab.click(person(child))
}

pub fn respell(tab: BrowserTab, child: Str, word: Str) {
  begin_respelling(tab, child)
  tab.type(field, word)
  tab.click("Respell the patch")
}

// The words on the quilt, in the order that they were sewn.
pub fn patches(tab: BrowserTab) -> List<Text> { tab.texts(css(".patch")) }

pub fn verdict(tab: BrowserTab) -> Text { tab.texts(css(".verdict")).join("") }

pub fn finish_alders(tab: BrowserTab) {
  sew_child(tab, "spice", "heart", "chair")
  sew_child(tab, "lemon", "yarn", "money")
  sew_child(tab, "chair", "money", "chimney")
}

pub fn children(tab: BrowserTab) -> List<Text> { patches(tab)[4..] }

pub fn link(family: Made) -> Text { "/?made={family.code()}" }

pub fn finish_bells(tab: BrowserTab) {
  sew_child(tab, "rose", "walter", "water")
  sew_child(tab, "edith", "frank", "father")
  sew_child(tab, "water", "father", "wafer")
}

pub fn own_cards(tab: BrowserTab) -> List<Text> { tab.texts(css(".own strong")) }

pub fn open_family(tab: BrowserTab, surname: Str) {
  tab.click("Pattern book")
  tab.click(css(".pattern strong", text: surname))
}

pub fn open_own(tab: BrowserTab, title: Str) {
  tab.click("Pattern book")
  tab.click(css(".own strong", text: title))
}

// A ribbon that's pinned in the book is meant to hang over its card.
pub fn expect_controls_to_fit(tab: BrowserTab) {
  boxes = "html, .table, .toolbar, .buttons, dialog, button:not(:has(.pinned))"
  expect not tab.overflows_horizontally(css(boxes))
}

pub fn saved_text(tab: BrowserTab) -> Text? { tab.stored(:local, "chest") }

pub fn saved_chest(tab: BrowserTab) -> Chest {
  json.decode<Save>(saved_text(tab) else "\{}").chest.value
}

// Writes a save as another tab would. Unless it `is_heard`, this tab isn't told of it.
pub fn plant(tab: BrowserTab, save: Str?, is_heard: Bool = true) {
  tab.store(:local, "chest", save, is_heard: is_heard)
}

// Opens the page in a browser that has this save.
pub fn open_saved(save: Str?) -> BrowserTab {
  tab = open_blank_tab()
  plant(tab, save)
  tab.visit("/")
  tab
}

// A save that has just this quilt for the Alders.
pub fn save_of_alders(quilt: Progress) -> Text {
  text_of(Chest(Map.of([quilt], it => (Text("Alder"), it))))
}

// A save that has these families in the book. The last is the newest.
pub fn save_of_families(families: [Made]) -> Text {
  text_of(Chest(Map.of(families, family => (family.code(), Progress {}))))
}
