import test_tabs { BrowserTab, css, open_tab }
import ./player {
  children, field, finish_bells, link, open_own, open_saved, own_cards, pair, plant,
  save_of_families, saved_chest, sew_child,
}
import ./rules/chest { Chest }
import ./rules/made { bells, renamed }

with test_tabs

test "a book with no made family says what would be there" {
  tab = open_tab("/")
  tab.click("Pattern book")
  expect own_cards(tab) == [] and tab.screen().contains("Families that you make")
}

test "made families stand newest first, and namesakes can be told apart" {
  families = [
    bells,
    renamed("Cole"),
    Made { ..bells, ancestors: "rOse Walter Edith Frank", riddle: "Not <b>hardware</b>." },
    Made { ..bells, legend: "wafer" },
  ]

  tab = open_saved(save_of_families(families))
  tab.click("Pattern book")
  expect own_cards(tab) == ["Bell (3)", "Bell (2)", "Cole", "Bell"]
  expect tab.texts(css(".names"))[0] == "ROSE WALTER EDITH FRANK"
  expect tab.texts(css(".names mark")).join("") == "RWEFOWEFRWEFRWEF"
  expect tab.texts(css(".clue-line")) == ["Not <b>hardware</b>."]
  expect not tab.screen().lower_ascii().contains("wafer") and tab.count(css(".pattern")) == 24
}

test "a made family's ribbon is on its own card, and isn't counted among the 24" {
  tab = open_saved(save_of_families([bells, Made { ..bells, riddle: "Soft." }]))
  open_own(tab, "Bell")
  finish_bells(tab)
  tab.reload()
  open_own(tab, "Bell (2)")
  expect children(tab) == []
  sew_child(tab, "rose", "walter", "water")

  tab.click("Pattern book")
  expect tab.texts(css(".won")) == ["Ribbons won: 0 of 24"] and tab.count(css(".pinned")) == 1
  expect tab.name_of(css("li:last-child .pinned")) == "A blue ribbon"
  expect tab.texts(css("[aria-current=true] .sewn-so-far")) == ["1 sewn"]
}

fn remove(tab: BrowserTab, title: Str) {
  for button in ["Pattern book", "Remove {title}", "Remove it", "Close"] { tab.click(button) }
}

test "a made Alder has its own quilt, and removing it leaves the book's alone" {
  set_time_limit(120s)
  tab = open_tab("/")
  sew_child(tab, "spice", "heart", "chair")
  tab.visit(link(renamed("Alder")))
  sew_child(tab, "rose", "walter", "water")
  tab.reload()
  expect children(tab) == ["WATER"] and children(open_tab("/?family=alder")) == ["CHAIR"]

  for button in ["Pattern book", "Remove Alder", "Cancel"] { tab.click(button) }
  expect own_cards(tab) == ["Alder"] and children(tab) == ["WATER"]
  for button in ["Remove Alder", "Remove it"] { tab.click(button) }
  expect own_cards(tab) == [] and tab.count(css("[aria-label^=Remove]")) == 0
  expect children(tab) == ["CHAIR"] and tab.is_focused(css("#your-families"))
  tab.reload()
  expect children(tab) == ["CHAIR"] and saved_chest(tab).families() == []
}

test "removing a family that isn't open leaves the quilt and the bench as they were" {
  tab = open_saved(save_of_families([bells, renamed("Cole")]))
  open_own(tab, "Cole")
  pair(tab, "rose", "walter")
  tab.type(field, "wat")
  remove(tab, "Bell")
  expect tab.value(field) == "wat" and saved_chest(tab).families() == [renamed("Cole")]
}

test "another tab's save doesn't bring a family back, but its link does, as new" {
  set_time_limit(120s)
  (one, two) = (open_tab(link(bells)), open_tab("/?family=yarrow"))
  sew_child(one, "rose", "walter", "water")
  is_full = each(false, true)
  one.set_storage_full(is_full)
  remove(one, "Bell")
  one.set_storage_full(false)
  sew_child(two, "finch", "grove", "choir")
  if is_full { one.click("Hint") }

  for tab in [one, two] { tab.reload() }
  expect saved_chest(one).families() == [] and one.is_visible("The Alder family")
  expect children(two) == ["GROVE", "CHOIR"]
  one.visit(link(bells))
  expect one.is_visible("The Bell family") and children(one) == []
}

const gone = "The Bell family is no longer in the pattern book."

test "a tab that has a removed family open goes to Alder, even with patches that it couldn't save" {
  (one, two) = (open_tab(link(bells)), open_tab("/?family=yarrow"))
  one.set_storage_full(true)
  sew_child(one, "rose", "walter", "water")
  one.set_storage_full(false)
  one.click("Start over")
  sew_child(open_tab("/?family=alder"), "spice", "heart", "chair")
  remove(two, "Bell")
  expect one.is_visible(gone) and one.address().ends_with("?family=alder")

  // The question was about the Bells.
  one.click("Unpick it all")
  sew_child(one, "lemon", "yarn", "money")
  expect children(one) == ["CHAIR", "MONEY"] and saved_chest(one).families() == []
}

test "nothing in a tab that missed a removal brings the family back, or changes the Alders" {
  set_time_limit(120s)
  tab = open_tab(link(bells))
  pair(tab, "rose", "walter")

  // SPICE and HEART could have this child too.
  tab.type(field, "rates")
  plant(tab, "\{}", is_heard: false)
  match each("Sew the patch", "Hint", "Show them (a hint)", "reload") {
    "reload" => tab.reload()
    button => tab.click(button)
  }

  expect tab.is_visible("The Alder family") and tab.count(css(".clue, dialog")) == 0
  expect saved_chest(tab).quilts.is_empty()
}

test "opening a family that another tab has just removed goes to Alder, and saves that" {
  tab = open_saved(save_of_families([bells]))
  plant(tab, "\{}", is_heard: false)
  open_own(tab, "Bell")
  expect tab.is_visible(gone) and tab.address().ends_with("?family=alder")
  expect saved_chest(tab) == Chest(last_opened: "Alder")
}
