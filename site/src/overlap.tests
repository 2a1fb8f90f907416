// Tabs that act at the same moment. In a browser each has its own copy of storage, which falls
// behind while the tab is busy. So here each has a browser to itself, and the test carries the
// writes across.
import test_tabs { BrowserTab, css, open_blank_tab, open_tab }
import ./player { children, field, link, own_cards, pair, saved_chest, sew_child }
import ./rules/made { Made, bells }

with test_tabs

// `shared` is what storage held when the two last agreed.
data Tabs { quick: BrowserTab, busy: BrowserTab, shared: Map<Text, Text> = Map() }

fn storage_of(tab: BrowserTab) -> Map<Text, Text> {
  Map.of(tab.stored_keys(:local), key => (key, tab.stored(:local, key) else panic("it's listed")))
}

fn two_tabs() -> Tabs {
  Tabs { quick: open_blank_tab("quick"), busy: open_blank_tab("busy") }
}

// Each tab hears what the other has written. Where both wrote a key, the busy tab was the later.
fn Tabs.hear(edit self) {
  loop {
    (early, late) = (storage_of(@quick), storage_of(@busy))
    if early == late { break }
    for key in Set.of(early.keys() + late.keys()).keys().sorted() {
      if early.get(key) == late.get(key) { continue }
      (behind, value) = if late.get(key) == @shared.get(key) {
        (@busy, early.get(key))
      } else {
        (@quick, late.get(key))
      }

      behind.store(:local, key, value)
      if value is some(text) { @shared[key] = text } else { _ = @shared.swap_remove(key) }
    }
  }

  @shared = storage_of(@quick)
}

fn tells_of_loss(tab: BrowserTab) -> Bool {
  ["another tab", "no longer", "damaged", "be read"].any(words => tab.screen().contains(words))
}

// The quick tab has CHAIR + MONEY = CHIMNEY on the bench, and the busy one is at this address.
fn about_to_finish(address: Str) -> Tabs {
  var tabs = two_tabs()
  tabs.quick.visit("/?family=alder")
  sew_child(tabs.quick, "spice", "heart", "chair")
  sew_child(tabs.quick, "lemon", "yarn", "money")
  pair(tabs.quick, "chair", "money")
  tabs.quick.type(field, "chimney")
  tabs.hear()
  tabs.busy.visit(address)
  tabs.hear()
  tabs
}

test "a quilt that's finished while another tab thinks of a hint keeps its patch and its ribbon" {
  var tabs = about_to_finish("/?family=yarrow")
  tabs.quick.click("Sew the patch")
  tabs.busy.click("Hint")
  tabs.hear()
  expect tabs.quick.name_of(css(".prize")) == "A blue ribbon"
  expect tabs.busy.count(css(".clue")) == 1 and saved_chest(tabs.busy).quilt("Yarrow").had_help

  for tab in [tabs.quick, tabs.busy] {
    expect not tells_of_loss(tab)
    tab.visit("/?family=alder")
    expect tab.name_of(css(".prize")) == "A blue ribbon"
  }
}

const coles = Made {
  surname: "Cole",
  ancestors: "Jim Philip Daniel Raj",
  newcomers: "grove story garden paddle radio clover",
  legend: "jeopardy",
}

test "two links that are opened together add both families, and either can be removed" {
  set_time_limit(120s)
  var tabs = two_tabs()
  tabs.quick.visit(link(bells))
  tabs.busy.visit(link(coles))
  tabs.hear()
  for (tab, title) in [(tabs.quick, "The Bell family"), (tabs.busy, "The Cole family")] {
    expect tab.is_visible(title) and not tells_of_loss(tab)
    tab.reload()
    tab.click("Pattern book")
    expect tab.is_visible(title) and own_cards(tab).sorted() == ["Bell", "Cole"]
  }

  for button in ["Remove Bell", "Remove it"] { tabs.busy.click(button) }
  tabs.hear()
  expect own_cards(tabs.quick) == ["Cole"] and own_cards(tabs.busy) == ["Cole"]
}
