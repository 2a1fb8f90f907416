import test_tabs { css, open_blank_tab, open_tab }
import ./player { expect_controls_to_fit, field, pair, patches, person, plant, sew_child, verdict }
import ./rules/chest { Chest, Progress }
import ./rules/loading { text_of }
import ./rules/patterns

with test_tabs

const ancestors: List<Text> = ["SPICE", "HEART", "LEMON", "YARN"]

test "a quilt begins with four ancestors, each with one treasured letter" {
  tab = open_tab("/")
  expect patches(tab) == ancestors
  expect tab.texts(css(".patch .treasured")) == ["C", "H", "M", "Y"]
  expect tab.count(css(".loose")) == 4
}

test "a child is sewn, with a thread from each heirloom to its place in the child" {
  tab = open_tab("/")
  sew_child(tab, "spice", "heart", "chair")
  expect patches(tab) == ancestors + ["CHAIR"]
  expect tab.name_of(person("chair")) == "CHAIR, child of SPICE and HEART, with C and H"
  expect tab.count(css(".plain-thread")) == 3

  // Letters are 26 apart, and the three patches have their middles at 240, 400 and 320.
  to_c = tab.attribute(css(".quilt > .heirloom-0 > .strand"), "d") else ""
  to_h = tab.attribute(css(".quilt > .heirloom-1 > .strand"), "d") else ""
  expect to_c.starts_with("M266.0 80") and to_c.contains(" 268.0 240")
  expect to_h.starts_with("M348.0 80") and to_h.contains(" 294.0 240")
  expect tab.attribute(person("chair"), "transform") == "translate(240 160)"
  expect tab.attribute(css("#person-10 text", text: "H"), "x") == "54"
}

test "the bench says what's wrong with a word, and it can't be sewn" {
  tab = open_tab("/")
  pair(tab, "spice", "heart")
  for (word, message) in [
    ("cha", "Use at least two letters from each parent."),
    ("chain", "Neither parent has the letter N."),
    ("catch", "The parents have only 1 of the letter C."),
    ("chri", "CHRI isn’t in the word list."),
    ("earth", "EARTH needs at least two letters from SPICE."),
    ("epics", "EPICS needs at least two letters from HEART."),
  ] {
    tab.type(field, word)
    tab.press("enter")
    expect verdict(tab) == message and tab.is_disabled("Sew the patch")
  }

  expect patches(tab) == ancestors
}

test "the bench says which heirlooms a word keeps and loses" {
  tab = open_tab("/")
  pair(tab, "spice", "heart")
  for (word, message) in [
    ("chair", "CHAIR inherits C and H."),
    ("spear", "SPEAR would lose C and H for this branch."),
    ("crate", "CRATE inherits C, but would lose H for this branch."),
  ] {
    tab.type(field, word)
    expect verdict(tab) == message
  }

  tab.press("enter")
  expect tab.name_of(person("crate")) == "CRATE, child of SPICE and HEART, with C"
}

test "OLDER and CHAI can be sewn" {
  tab = open_tab("/?family=calloway")
  pair(tab, "flower", "bridle")
  tab.type(field, "older")
  expect verdict(tab) == "OLDER would lose W and B for this branch."
  tab.click("Sew the patch")
  expect patches(tab).last() == "OLDER"

  tab.visit("/?family=alder")
  sew_child(tab, "spice", "heart", "chai")
  expect tab.name_of(person("chai")) == "CHAI, child of SPICE and HEART, with C and H"
}

test "a word can be spelled by pressing letters, and a second press takes one back" {
  tab = open_tab("/")
  pair(tab, "lemon", "yarn")
  for letter in ["M", "O", "L", "E", "Y"] { tab.click(css(".parent button", text: letter)) }
  expect tab.value(field) == "moley"
  expect tab.texts(css(".parent [aria-pressed=true]")) == ["L", "E", "M", "O", "Y"]
  expect tab.count(css(".band path")) == 5 and tab.count(css(".band .precious")) == 2

  tab.click(css(".parent button", text: "O"))
  tab.click("Delete the last letter")
  expect tab.value(field) == "mle" and tab.texts(css(".child .tile")) == ["M", "L", "E"]
}

test "the field takes only letters, and no more than nine" {
  tab = open_tab("/")
  pair(tab, "spice", "heart")
  tab.type(field, "Chair")
  tab.type(field, "chair 7")
  expect tab.value(field) == "chair"
  tab.type(field, "abcdefghijk")
  expect tab.value(field) == "abcdefghi"
}

test "a newcomer joins the quilt by having a child" {
  tab = open_tab("/")
  sew_child(tab, "baker", "yarn", "bakery")
  expect patches(tab) == ancestors + ["BAKER", "BAKERY"]
  expect tab.texts(css(".newcomers button")) == ["BUTTON", "ARROW", "LINEN", "SADDLE", "MOSS"]
}

test "once everyone has married in, the page says so, until one is unpicked" {
  tab = open_tab("/")
  for (newcomer, word) in [
    ("button", "both"),
    ("baker", "bath"),
    ("arrow", "wrath"),
    ("linen", "thin"),
    ("saddle", "dash"),
    ("moss", "shot"),
  ] {
    sew_child(tab, "heart", newcomer, word)
  }

  expect tab.is_visible("Everyone has married in.") and tab.count(css(".newcomers button")) == 0
  tab.click("Unpick")
  expect not tab.is_visible("Everyone has married in.")
  expect tab.texts(css(".newcomers button")) == ["MOSS"]
}

test "close relatives are faded, and choosing one says why not" {
  tab = open_tab("/")
  sew_child(tab, "spice", "heart", "chair")
  sew_child(tab, "spice", "lemon", "comes")
  pair(tab, "chair", "comes")
  expect tab.texts(css(".patch.barred")) == ["SPICE", "HEART", "COMES"]
  expect tab.is_visible("CHAIR and COMES are siblings. Close relatives never pair up.")
  expect tab.is_visible("Now choose a partner")
}

test "two newcomers can't pair up" {
  tab = open_tab("/")
  pair(tab, "baker", "moss")
  expect tab.is_visible("BAKER and MOSS are both newcomers. Pair one with someone from the family.")
}

test "a third choice replaces the second, and keeps the word" {
  tab = open_tab("/")
  pair(tab, "yarn", "lemon")
  tab.type(field, "bakery")
  tab.click(person("baker"))
  expect verdict(tab) == "BAKERY inherits Y."

  tab.click(person("yarn"))
  expect tab.texts(css(".choosing .tile")).join("") == "BAKER"
  tab.press("escape")
  expect tab.is_visible("First parent")
}

test "a child can be sewn with the keyboard alone" {
  tab = open_tab("/")
  tab.press_in(person("lemon"), "enter")
  tab.press_in(person("yarn"), "space")
  expect tab.is_focused(field)
  tab.type(field, "money")
  tab.press("enter")
  expect tab.is_focused(person("money")) and tab.count(css(".studied")) == 3
}

test "the legend shows where the heirlooms go, and nothing else of its word" {
  tab = open_tab("/")
  expect tab.name_of(css(".outline")) == "C, H, blank, M, blank, blank, Y"
  expect tab.texts(css(".riddle")) == ["Smoke’s way out, and Santa’s way in."]
  expect tab.has_text(css(".aim"), "Bring C, H, M and Y together in one last child.")
}

test "the help opens and closes" {
  tab = open_tab("/")
  tab.click("How to play")
  expect tab.texts(css(".example .treasured")) == ["J", "K", "J", "K"]
  expect ["Respell", "Make a family", "Write a riddle", "Your families", "removes it", "Share"].all(
    it => tab.has_text(css("dialog"), it)
  )
  tab.click("Start sewing")
  expect tab.count(css("dialog")) == 0
}

test "the longest word fits a phone" {
  set_time_limit(120s)
  tab = open_tab("/?family=yarrow")
  tab.resize(360, 740)
  for _ in 0..4 {
    tab.click("Hint")
    tab.click("Hint")
    tab.click("Sew the patch")
  }

  tab.click("Hint")
  tab.click("Hint")
  expect tab.value(field) == "patchwork" and not tab.overflows_horizontally(css("html"))
  tab.click("Sew the patch")
  expect not tab.overflows_horizontally(css("html"))
}

test "the button that sews is within a small touch screen" {
  tab = open_blank_tab()
  tab.add_touch_screen()
  tab.resize(320, 640)
  tab.visit("/")
  pair(tab, "spice", "heart")
  expect not tab.overflows_horizontally(css("html"))
  expect not tab.overflows_horizontally(css(".buttons"))
}

// The Yarrows have the longest legend, and the Fairweathers, who are offered next, the longest
// name.
test "every screen and dialog fits a phone's touch screen" {
  set_time_limit(120s)
  var quilts = Map<Text, Progress>()
  for pattern in patterns.all.filter(it => it.surname != "Fairweather") {
    quilts[pattern.surname] = Progress { best: :blue }
  }

  tab = open_blank_tab()
  tab.add_touch_screen()
  tab.resize(each(320, 360), 640)
  tab.visit("/?family=yarrow")
  plant(tab, text_of(Chest(quilts)))
  for (opener, closer) in [("Pattern book", "Close"), ("How to play", "Start sewing")] {
    tab.click(opener)
    expect_controls_to_fit(tab)
    tab.click(closer)
  }

  tab.click(css("#person-0"))
  tab.click(css("#person-1"))
  for (opener, closer) in [("Show them (a hint)", "Close"), ("Start over", "Cancel")] {
    tab.click(opener)
    expect_controls_to_fit(tab)
    tab.click(closer)
  }

  for _ in 0..5 {
    for button in ["Hint", "Hint", "Sew the patch"] {
      tab.click(button)
      expect_controls_to_fit(tab)
    }
  }

  expect tab.is_visible("On to the Fairweather family")
}

test "nothing that's pressed or typed at random makes the page panic" {
  set_time_limit(480s)
  tab = open_tab("/")
  sew_child(tab, "spice", "heart", "chair")
  tab.run_random_steps(150)
}
