// Tabs that act at the same moment. In a browser each has its own copy of storage, which falls
// behind while the tab is busy. So here each has a browser to itself, and the test carries the
// writes across. tabs_in_turn.tests has the tabs that never overlap.
import json
import test_tabs { BrowserTab, css, open_blank_tab, wait }
import ../player {
  children, field, link, open_family, own_cards, pair, plant, respell, saved_chest, sew_child,
}
import ../rules/chest { Chest, Progress }
import ../rules/family { Step }
import ../rules/loading { text_of }
import ../rules/made { Made, bells, coles, renamed }

with test_tabs

// `shared` is what storage held when the two last agreed.
data Tabs { quick: BrowserTab, busy: BrowserTab, shared: Map<Text, Text> = Map() }

fn storage_of(tab: BrowserTab) -> Map<Text, Text> {
  Map.of(tab.stored_keys(:local), key => (key, tab.stored(:local, key) else panic("it's listed")))
}

fn two_tabs() -> Tabs {
  Tabs { quick: open_blank_tab("quick"), busy: open_blank_tab("busy") }
}

// Each tab hears what the other has written. Where both wrote a key, the busy tab was the later.
fn Tabs.hear(edit self) {
  loop {
    (early, late) = (storage_of(@quick), storage_of(@busy))
    if early == late { break }
    for key in Set.of(early.keys() + late.keys()).keys().sorted() {
      if early.get(key) == late.get(key) { continue }
      (behind, value) = if late.get(key) == @shared.get(key) {
        (@busy, early.get(key))
      } else {
        (@quick, late.get(key))
      }

      behind.store(:local, key, value)
      if value is some(text) { @shared[key] = text } else { _ = @shared.swap_remove(key) }
    }
  }

  @shared = storage_of(@quick)
}

fn tells_of_loss(tab: BrowserTab) -> Bool {
  ["another tab", "no longer", "damaged", "be read"].any(words => tab.screen().contains(words))
}

// The quick tab has CHAIR + MONEY = CHIMNEY on the bench, and the busy one is at this address.
fn about_to_finish(address: Str) -> Tabs {
  var tabs = two_tabs()
  tabs.quick.visit("/?family=alder")
  sew_child(tabs.quick, "spice", "heart", "chair")
  sew_child(tabs.quick, "lemon", "yarn", "money")
  pair(tabs.quick, "chair", "money")
  tabs.quick.type(field, "chimney")
  tabs.hear()
  tabs.busy.visit(address)
  tabs.hear()
  tabs
}

test "a quilt that's finished while another tab thinks of a hint keeps its patch and its ribbon" {
  var tabs = about_to_finish("/?family=yarrow")
  tabs.quick.click("Sew the patch")
  tabs.busy.click("Hint")
  tabs.hear()
  expect tabs.quick.name_of(css(".prize")) == "A blue ribbon"
  expect tabs.busy.count(css(".clue")) == 1 and saved_chest(tabs.busy).quilt("Yarrow").had_help

  for tab in [tabs.quick, tabs.busy] {
    expect not tells_of_loss(tab)
    tab.visit("/?family=alder")
    expect tab.name_of(css(".prize")) == "A blue ribbon"
  }
}

test "a tab that has closed loses nothing either" {
  var tabs = about_to_finish("/?family=yarrow")
  tabs.quick.click("Sew the patch")
  tabs.busy.click("Hint")

  // Neither tab is left to hear the other.
  later = open_blank_tab("later")
  for tab in [tabs.quick, tabs.busy] {
    for key, text in storage_of(tab) { later.store(:local, key, text) }
  }

  later.visit("/?family=alder")
  expect later.name_of(css(".prize")) == "A blue ribbon" and not tells_of_loss(later)
}

test "a hint doesn't overrule the patches that were saved on its quilt while it thought" {
  var tabs = about_to_finish("/?family=alder")
  tabs.quick.click("Sew the patch")
  tabs.busy.click("Hint")
  tabs.hear()
  for tab in [tabs.quick, tabs.busy] {
    expect children(tab) == ["CHAIR", "MONEY", "CHIMNEY"] and not tells_of_loss(tab)
  }

  alders = saved_chest(tabs.quick).quilt("Alder")
  expect alders.had_help and alders.best == :blue
}

test "if both sew on one quilt, the first to save wins, and the other says so and keeps its ribbon" {
  var tabs = about_to_finish("/?family=alder")
  tabs.quick.type(field, "chime")
  tabs.quick.click("Sew the patch")
  sew_child(tabs.busy, "chair", "money", "chimney")
  tabs.hear()

  // The player may be in the other tab for some time.
  wait(1m)
  for tab in [tabs.quick, tabs.busy] { expect children(tab) == ["CHAIR", "MONEY", "CHIME"] }
  expect tabs.busy.is_visible("This quilt has changed in another tab. Have a look, and try again.")
  expect not tells_of_loss(tabs.quick) and saved_chest(tabs.busy).quilt("Alder").best == :blue
}

test "a family that's removed stays removed, though another tab was sewing it" {
  set_time_limit(120s)
  var tabs = two_tabs()
  (remover, sewer) = each((tabs.quick, tabs.busy), (tabs.busy, tabs.quick))
  sewer.visit(link(bells))
  tabs.hear()
  remover.visit("/?family=yarrow")
  for button in ["Pattern book", "Remove Bell", "Remove it"] { remover.click(button) }
  sew_child(sewer, "rose", "walter", "water")
  tabs.hear()
  expect sewer.is_visible("The Bell family is no longer in the pattern book.")
  expect saved_chest(sewer).families() == [] and own_cards(remover) == []
}

test "the journal is cleared by the first save after an hour" {
  tab = about_to_finish("/").quick
  expect tab.stored_keys(:local).size == 3
  wait(61m)
  tab.click("Sew the patch")
  expect tab.stored_keys(:local).size == 2
}

test "two links that are opened together add both families, and either can be removed" {
  set_time_limit(120s)
  var tabs = two_tabs()
  tabs.quick.visit(link(bells))
  tabs.busy.visit(link(coles))
  tabs.hear()
  for (tab, title) in [(tabs.quick, "The Bell family"), (tabs.busy, "The Cole family")] {
    expect tab.is_visible(title) and not tells_of_loss(tab)
    tab.reload()
    tab.click("Pattern book")
    expect tab.is_visible(title) and own_cards(tab).sorted() == ["Bell", "Cole"]
  }

  for button in ["Remove Bell", "Remove it"] { tabs.busy.click(button) }
  tabs.hear()
  expect own_cards(tabs.quick) == ["Cole"] and own_cards(tabs.busy) == ["Cole"]
}

type Deed = sew | unpick | respell | hint | start_over | turn_page | add_family | remove_family

// A tab's own quilt, which begins with `word`, and two made families that only it will touch.
data Own { surname: Text, word: Text, other_word: Text, kept: Made, sent: Made }

const quick_own = Own {
  surname: "Alder",
  word: "chair",
  other_word: "cheap",
  kept: renamed("Ash"),
  sent: renamed("Bell"),
}

const busy_own = Own {
  surname: "Birchall",
  word: "choir",
  other_word: "coral",
  kept: renamed("Cole"),
  sent: renamed("Dunn"),
}

fn first_birth(word: Str) -> Step { Step { first: 0, second: 1, word } }

// Does it in the tab, and in a plain model of the book.
fn carry_out(deed: Deed, tab: BrowserTab, own: Own, edit model: Map<Text, Progress>) {
  match deed {
    :sew => {
      for id in 0..2 { tab.click(css("#person-{id}")) }
      tab.type(field, own.other_word)
      tab.click("Sew the patch")
      model[own.surname].births.push(first_birth(own.other_word))
    }
    :unpick | :start_over => {
      tab.click(if deed is :unpick { "Unpick" } else { "Start over" })
      if deed is :start_over { tab.click("Unpick it all") }
      model[own.surname].births = []
    }
    :respell => {
      respell(tab, own.word, own.other_word)
      model[own.surname].births = [first_birth(own.other_word)]
    }
    :hint => {
      tab.click("Hint")
      model[own.surname].had_help = true
    }
    :turn_page => open_family(tab, "Ellery")
    :add_family => {
      tab.visit(link(own.sent))
      model[own.sent.code()] = Progress {}
    }
    :remove_family => {
      for button in ["Pattern book", "Remove {own.kept.surname}", "Remove it"] { tab.click(button) }
      _ = model.swap_remove(own.kept.code())
    }
  }
}

test "whatever two tabs do at once to different quilts, the book ends up with both" {
  set_time_limit(120s)
  var model = Map<Text, Progress>(), tabs = two_tabs()
  for own in [quick_own, busy_own] {
    model[own.surname] = Progress { births: [first_birth(own.word)], best: :red }
    model[own.kept.code()] = Progress {}
  }

  plant(tabs.quick, text_of(Chest(model)))
  tabs.hear()
  tabs.quick.visit("/?family=alder")
  tabs.busy.visit("/?family=birchall")

  // Each deed comes on both sides, with two different partners.
  at = each(0..Deed.all.size)
  carry_out(Deed.all[at], tabs.quick, quick_own, edit model)
  carry_out(Deed.all[(at + each(0, 3)) % Deed.all.size], tabs.busy, busy_own, edit model)
  tabs.hear()
  expect saved_chest(tabs.quick).quilts == model
  expect not tells_of_loss(tabs.quick) and not tells_of_loss(tabs.busy)
}
