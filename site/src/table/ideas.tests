import test_tabs { css, open_tab, role }
import ../player {
  field, finish_alders, link, open_family, pair, patches, saved_chest, sew_child, verdict,
}
import ../rules/made { coles }

with test_tabs

test "a hint chooses the parents and gives a clue, and then spells the word" {
  tab = open_tab("/")
  sew_child(tab, "spice", "heart", "chair")
  sew_child(tab, "lemon", "yarn", "money")
  tab.click("Hint")
  expect tab.texts(css(".parent .tile")).join("") == "CHAIRMONEY" and tab.value(field) == ""
  expect tab.is_visible("Try these two. Look for 7 letters, starting with C.")
  tab.click("Spell it for me")
  expect verdict(tab) == "CHIMNEY inherits C, H, M and Y."
}

test "the hints finish a quilt that the player began, and count as help" {
  set_time_limit(120s)
  tab = open_tab("/?family=quintero")
  sew_child(tab, "cabin", "maple", "iamb")
  sew_child(tab, "iamb", "scone", "acme")
  sew_child(tab, "lynx", "acme", "xylem")
  for _ in 0..4 {
    tab.click("Hint")
    tab.click("Spell it for me")
    tab.click("Sew the patch")
  }

  expect tab.is_visible("The Quintero quilt is finished")
  expect tab.name_of(css(".prize")) == "A white ribbon"
}

test "the hints finish a quilt that has cloth for just the two births that it needs" {
  set_time_limit(120s)
  tab = open_tab("/?family=yarrow")
  sew_child(tab, "finch", "waffle", "awhile")
  sew_child(tab, "pony", "waffle", "plow")
  sew_child(tab, "studio", "awhile", "shadow")
  sew_child(tab, "grove", "awhile", "where")
  sew_child(tab, "pony", "where", "nephew")
  sew_child(tab, "coral", "plow", "prowl")
  for _ in 0..2 {
    tab.click("Hint")
    tab.click("Spell it for me")
    tab.click("Sew the patch")
  }

  expect tab.is_visible("The Yarrow quilt is finished")
  expect tab.texts(css(".count")) == ["8 of 8 patches sewn · par 5"]
  expect tab.name_of(css(".prize")) == "A white ribbon"
}

test "the hints finish a quilt that has just par in cloth left, however it began" {
  set_time_limit(120s)
  tab = open_tab(link(coles))
  sew_child(tab, "radio", "jim", "idiom")
  sew_child(tab, "idiom", "raj", "radii")
  sew_child(tab, "daniel", "radii", "radial")
  sew_child(tab, "radial", "philip", "rapid")
  expect tab.texts(css(".count")) == ["4 of 8 patches sewn · par 4"]
  for _ in 0..4 {
    tab.click("Hint")
    tab.click("Spell it for me")
    tab.click("Sew the patch")
  }

  expect tab.is_visible("The Cole quilt is finished")
}

test "a hint goes when the parents change" {
  tab = open_tab("/")
  tab.click("Hint")
  expect tab.count(css(".clue")) == 1
  tab.click("MOSS, a newcomer")
  expect tab.count(css(".clue")) == 0
}

test "a clue stays when another tab sews a different family" {
  (one, two) = (open_tab("/?family=alder"), open_tab("/?family=yarrow"))
  one.click("Hint")
  clue = one.texts(css(".clue span"))
  sew_child(two, "finch", "grove", "choir")
  expect clue.size == 1 and one.texts(css(".clue span")) == clue
  one.click("Spell it for me")
  expect verdict(one) == "ETHIC inherits C and H."
}

test "whatever another tab does, a clue stays just as long as its own quilt is unchanged" {
  set_time_limit(120s)
  surname = each("alder", "yarrow")
  (one, two) = (open_tab("/?family=alder"), open_tab("/?family={surname}"))
  (first, second, word) = if surname == "alder" {
    ("lemon", "yarn", "money")
  } else {
    ("finch", "grove", "choir")
  }

  sew_child(two, first, second, word)
  one.click("Hint")
  before = saved_chest(one).quilt("Alder")
  expect before.had_help

  match each("Sew the patch", "Unpick", "Hint", "Start over", "Pattern book") {
    "Sew the patch" => sew_child(two, first, second, word)
    "Start over" => for button in ["Start over", "Unpick it all"] { two.click(button) }
    "Pattern book" => open_family(two, "Ellery")
    button => two.click(button)
  }

  expect one.count(css(".clue")) == if saved_chest(one).quilt("Alder") == before { 1 } else { 0 }
}

test "a hint says so if there's too little cloth to finish" {
  tab = open_tab("/")
  for _ in 0..6 { sew_child(tab, "spice", "heart", "spear") }
  tab.click("Hint")
  expect tab.is_visible(
    "No way to finish was found with the cloth that’s left. Try unpicking a patch."
  )

  // That wasn't help, so the quilt can still win a blue ribbon.
  for _ in 0..6 { tab.click("Unpick") }
  tab.click("Choose again")
  finish_alders(tab)
  expect tab.name_of(css(".prize")) == "A blue ribbon"
}

test "a couple's words are counted, and can be listed and picked from" {
  tab = open_tab("/")
  pair(tab, "yarn", "moss")
  expect tab.texts(css(".ideas span")) == ["37 possible words, and 11 keep every heirloom."]
  tab.click("Show them (a hint)")
  keepers = "MASONRY MAYO MAYOR MAYORS MORAY MORAYS NOSY ROSY SAYS SOYA YAMS"
  expect tab.texts(css(".keepers button")).join(" ") == keepers
  expect tab.count(css(".others button")) == 26
  tab.click(role(:button, "MAYOR"))
  expect tab.value(field) == "mayor" and tab.is_focused(field)
  tab.press("enter")
  expect patches(tab).last() == "MAYOR"
}
