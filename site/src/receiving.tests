// What a link to a made family does, and how that family is kept.
import test_tabs { css, open_blank_tab, open_tab }
import ./player {
  children, finish_bells, link, open_saved, patches, plant, saved_chest, saved_text, sew_child,
}
import ./rules/made { Made, bells }

with test_tabs

const bad_link = "This link can’t be used. It’s damaged, or its family breaks a rule of the game."

// The plan for these ancestors ends on another word.
const unreachable = Made { ..bells, legend: "powerful" }

test "a link adds its family, and opens the quilt as it was left after that" {
  tab = open_tab(link(bells))
  expect patches(tab) == ["ROSE", "WALTER", "EDITH", "FRANK"] and tab.is_visible("The Bell family")
  expect tab.count(css(".riddle")) == 0 and saved_chest(tab).families() == [bells]
  sew_child(tab, "edith", "frank", "father")

  for address in [link(bells), tab.address(), "/"] {
    tab.visit(address)
    expect children(tab) == ["FATHER"] and saved_chest(tab).families() == [bells]
  }
}

test "a made family wins a ribbon, and goes on to the first of the 24" {
  tab = open_tab(link(bells))
  finish_bells(tab)
  tab.reload()
  expect tab.name_of(css(".prize")) == "A blue ribbon"
  expect not tab.screen().contains("Every quilt")
  tab.click("On to the Alder family")
  expect tab.address().ends_with("?family=alder")
}

test "a link that's damaged or breaks a rule adds nothing, and the page opens where it was left" {
  set_time_limit(120s)
  is_own = each(false, true)
  tab = open_tab(if is_own { link(Made { ..bells, surname: "Cole" }) } else { "/?family=yarrow" })
  tab.click("Hint")
  (before, title) = (saved_text(tab), tab.title())

  tab.visit(
    each(
      "/?made={bells.code()[..bells.code().size / 2]}",
      "/?made=",
      link(unreachable),
      link(Made { ..bells, ancestors: "rose Walter Edith Frank" }),
    )
  )

  expect tab.is_visible(bad_link) and tab.title() == title
  expect saved_text(tab) == before
  tab.reload()
  expect not tab.is_visible(bad_link) and tab.title() == title
}

test "a saved family that the plan doesn't finish on its legend doesn't open" {
  code = unreachable.code()
  tab = open_saved(`{"quilts":{"` + code + `":{}},"last_opened":"` + code + `"}`)
  expect tab.is_visible("The Bell family can’t be opened, since it breaks a rule of the game.")
  expect tab.is_visible("The Alder family")

  tab.click("Pattern book")
  tab.click(css(".own"))
  expect tab.count(css("dialog.book")) == 1 and tab.title().starts_with("The Alder family")
}

test "the address bar doesn't add a family to another book" {
  other = open_tab(open_tab(link(bells)).address(), browser: "other")
  expect other.screen().contains("That family isn’t in this pattern book.")
  expect other.is_visible("The Alder family") and saved_chest(other).families() == []
}

test "a family that couldn't be saved is played, outlasts a reload, and is saved later" {
  tab = open_blank_tab()
  tab.set_storage_full(true)
  tab.visit(link(bells))
  tab.reload()
  tab.set_storage_full(false)
  sew_child(open_tab("/?family=yarrow"), "finch", "grove", "choir")
  sew_child(tab, "rose", "walter", "water")
  expect saved_chest(tab).families() == [bells]
  expect saved_chest(tab).quilts.map((_, quilt) => quilt.births[0].word) == ["choir", "water"]
}

test "damage to a made family is told by its name" {
  tab = open_tab(link(bells))
  sew_child(tab, "rose", "walter", "water")
  (sound, damaged, message) = each(
    ("water", "watre", "Part of the Bell quilt couldn’t be restored."),
    (`"first":0`, `"first":""`, "The Bell quilt couldn’t be read, so it starts as new."),
    (bells.code()[60..70], "", "The Bell family couldn’t be read, and is gone from the book"),
  )

  text = saved_text(tab) else ""
  plant(tab, text.replace(sound, damaged), is_heard: false)
  tab.reload()
  expect tab.screen().contains(message) and children(tab) == []
}

test "if both tabs changed a made family's quilt, the saved one wins" {
  (one, two) = (open_tab(link(bells)), open_tab(link(bells)))
  one.set_storage_full(true)
  sew_child(one, "rose", "walter", "water")
  one.set_storage_full(false)
  sew_child(two, "edith", "frank", "father")
  expect children(one) == ["FATHER"]
  expect one.is_visible("This quilt has changed in another tab. Have a look, and try again.")
}
