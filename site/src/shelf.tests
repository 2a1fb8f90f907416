import test_tabs { css, open_tab }
import ./player { children, finish_bells, open_own, open_with, own_cards, sew_child }
import ./rules/made { bells, renamed }

with test_tabs

test "a book with no made family says what would be there" {
  tab = open_tab("/")
  tab.click("Pattern book")
  expect own_cards(tab) == [] and tab.screen().contains("Families that you make")
}

test "made families stand newest first, and namesakes can be told apart" {
  tab = open_with([
    bells,
    renamed("Cole"),
    Made { ..bells, ancestors: "rOse Walter Edith Frank", riddle: "Not <b>hardware</b>." },
    Made { ..bells, legend: "wafer" },
  ])

  tab.click("Pattern book")
  expect own_cards(tab) == ["Bell (3)", "Bell (2)", "Cole", "Bell"]
  expect tab.texts(css(".names"))[0] == "ROSE WALTER EDITH FRANK"
  expect tab.texts(css(".names mark")).join("") == "RWEFOWEFRWEFRWEF"
  expect tab.texts(css(".clue-line")) == ["Not <b>hardware</b>."]
  expect not tab.screen().lower_ascii().contains("wafer") and tab.count(css(".pattern")) == 24
}

test "a made family's ribbon is on its own card, and isn't counted among the 24" {
  tab = open_with([bells, Made { ..bells, riddle: "Soft." }])
  open_own(tab, "Bell")
  finish_bells(tab)
  tab.reload()
  open_own(tab, "Bell (2)")
  expect children(tab) == []
  sew_child(tab, "rose", "walter", "water")

  tab.click("Pattern book")
  expect tab.texts(css(".won")) == ["Ribbons won: 0 of 24"] and tab.count(css(".pinned")) == 1
  expect tab.name_of(css("li:last-child .pinned")) == "A blue ribbon"
  expect tab.texts(css("[aria-current=true] .sewn-so-far")) == ["1 sewn"]
}
