import test_tabs { BrowserTab, css, open_blank_tab, open_tab }
import ../player { field, pair, patches, person }

with test_tabs

// The x at which a thread on the bench leaves its parent, and the x at which it meets the child.
fn ends(tab: BrowserTab, heirloom: Int) -> (Text, Text) {
  parts = (tab.attribute(css(".band .heirloom-{heirloom}"), "d") else "").words().list()
  (parts[0][1..], parts[parts.size - 2])
}

test "the bench's threads run from each parent's letter to the child's" {
  tab = open_tab("/")
  pair(tab, "lemon", "yarn")
  tab.type(field, "namely")

  // Each row is centered on 180, with its letters 40 apart.
  expect ends(tab, 2) == ("180.0", "160.0")
  expect ends(tab, 3) == ("120.0", "280.0")
}

test "a letter that neither parent has is marked, and gets no thread" {
  tab = open_tab("/")
  pair(tab, "lemon", "yarn")
  tab.type(field, "hazy")
  expect tab.texts(css(".stray")) == ["H", "Z"] and tab.count(css(".band path")) == 2
}

test "on a touch screen, tapping letters spells a word without bringing up the keyboard" {
  tab = open_blank_tab()
  tab.add_touch_screen()
  tab.resize(390, 800)
  tab.visit("/")
  tab.tap(person("spice"))
  tab.tap(person("heart"))
  for letter in ["C", "H", "A", "I", "R"] { tab.tap(css(".parent button", text: letter)) }
  expect tab.value(field) == "chair" and not tab.is_focused(field)
  tab.tap("Sew the patch")
  expect patches(tab).last() == "CHAIR"
}
