import test_tabs { css, open_tab }
import ../player {
  chair, chimney, field, finish_alders, money, pair, patches, person, plant, save_of_alders,
  saved_chest, sew_child,
}
import ../rules/chest { Progress, Ribbon }

with test_tabs

test "unpicking doesn't forget a hint, or take away a ribbon" {
  tab = open_tab("/")
  tab.click("Hint")
  tab.click("Choose again")
  finish_alders(tab)
  tab.click("Unpick")
  tab.click("Pattern book")
  expect tab.name_of(css(".pinned")) == "A red ribbon"
  tab.click("Close")
  tab.click("Sew the patch")
  expect tab.name_of(css(".prize")) == "A red ribbon"
}

test "unpicking puts the last birth back on the bench, and its newcomer back in line" {
  tab = open_tab("/")
  expect tab.is_disabled("Unpick")
  sew_child(tab, "spice", "heart", "chair")
  sew_child(tab, "baker", "yarn", "bakery")
  tab.click("Unpick")
  expect patches(tab)[4..] == ["CHAIR"] and tab.count(css(".newcomers button")) == 6
  expect tab.value(field) == "bakery" and tab.is_enabled("Sew the patch")
}

test "unpicking someone who is on the bench takes them off it" {
  tab = open_tab("/")
  sew_child(tab, "spice", "heart", "chair")
  pair(tab, "chair", "yarn")
  tab.click("Unpick")
  expect tab.texts(css(".parent .tile")).join("") == "SPICEHEART"
}

test "starting over asks first" {
  tab = open_tab("/")
  sew_child(tab, "spice", "heart", "chair")
  tab.click("Start over")
  tab.click("Cancel")
  expect patches(tab).size == 5
  tab.click("Start over")
  tab.click("Unpick it all")
  expect patches(tab).size == 4
}

test "starting over forgets a hint that was taken before any patch was sewn" {
  tab = open_tab("/")
  tab.click("Hint")
  tab.click("Start over")
  tab.click("Unpick it all")
  finish_alders(tab)
  expect tab.name_of(css(".prize")) == "A blue ribbon"
}

test "any quilt that isn't new can be started over, and is then new but for its ribbon" {
  set_time_limit(120s)
  births = [chair, money, chimney][..each(0..4)].list()
  was = Progress { births, had_help: each(false, true), best: each(none, some(Ribbon.red)) }
  tab = open_tab("/")
  plant(tab, save_of_alders(was))

  new = Progress { best: was.best }
  expect tab.is_enabled("Start over") == (was != new)
  if was != new {
    tab.click("Start over")
    tab.click("Unpick it all")
  }

  expect saved_chest(tab).quilts.get("Alder") == new
}

test "when the cloth runs out, a patch has to be unpicked" {
  tab = open_tab("/")
  for _ in 0..8 { sew_child(tab, "spice", "heart", "spear") }
  tab.click(person("yarn"))
  expect tab.is_visible("There’s no cloth left for another patch.")
  tab.click("Unpick the last patch")
  expect tab.texts(css(".count")) == ["7 of 8 patches sewn · par 3"]
}
