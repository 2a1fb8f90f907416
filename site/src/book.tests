import test_tabs { css, open_tab }
import ./player { finish_alders, open_saved, pair, patches, sew_child }
import ./rules/chest { Chest, Progress }
import ./rules/loading { text_of }
import ./rules/patterns

with test_tabs

const birchalls: List<Text> = ["SHORE", "LILAC", "SKATE", "PEONY"]

fn card(surname: Str) -> Text { css(".pattern strong", text: surname) }

test "each family keeps its own quilt, and the bench is cleared between them" {
  tab = open_tab("/")
  sew_child(tab, "spice", "heart", "chair")
  pair(tab, "chair", "yarn")
  tab.click("Pattern book")
  expect tab.count(css(".pattern")) == 24
  expect tab.texts(css(".pattern small"))[..2] == ["1 sewn", "H C K Y"]
  tab.click(card("Birchall"))
  expect patches(tab) == birchalls and tab.is_visible("First parent")
  expect tab.address().ends_with("?family=birchall")

  tab.click("Pattern book")
  tab.click(card("Alder"))
  expect patches(tab).last() == "CHAIR"
}

test "a link opens its family, and otherwise the page opens where it was left" {
  tab = open_tab("/?family=birchall")
  expect patches(tab) == birchalls
  sew_child(tab, "shore", "lilac", "choir")
  expect patches(open_tab("/")).last() == "CHOIR"
  expect open_tab("/?family=nobody").is_visible("The Alder family")
}

test "a link may spell its family in capitals" {
  tab = open_tab("/?family=YARROW")
  expect tab.is_visible("The Yarrow family") and tab.count(css(".toast, .alert")) == 0
}

test "the best ribbon stays in the book, whatever happens to the quilt" {
  tab = open_tab("/")
  finish_alders(tab)
  tab.click("Start over")
  tab.click("Unpick it all")
  sew_child(tab, "yarn", "moss", "mayor")
  finish_alders(tab)
  expect tab.name_of(css(".prize")) == "A red ribbon"

  tab.click("On to the Birchall family")
  expect patches(tab) == birchalls and tab.is_focused(css("#person-0"))
  tab.click("Pattern book")
  expect tab.texts(css(".won")) == ["Ribbons won: 1 of 24"]
  expect tab.name_of(css(".pinned")) == "A blue ribbon"
}

test "the last of the 24 ribbons is praised, and no other family is offered" {
  quilts = Map.of(patterns.all[1..], pattern => (pattern.id(), Progress { best: :white }))
  tab = open_saved(text_of(Chest(quilts)))
  finish_alders(tab)
  expect tab.is_visible("Every quilt in the pattern book has won a ribbon. Well sewn!")
  expect tab.texts(css(".finale button")) == ["Print"]
  tab.click("Pattern book")
  expect tab.texts(css(".won")) == ["Ribbons won: 24 of 24"]
}

test "starting over forgets the hints, and a better ribbon replaces a worse one" {
  tab = open_tab("/")
  tab.click("Hint")
  tab.click("Choose again")
  finish_alders(tab)
  expect tab.name_of(css(".prize")) == "A red ribbon"
  tab.click("Start over")
  tab.click("Unpick it all")
  finish_alders(tab)
  tab.click("Pattern book")
  expect tab.name_of(css(".pinned")) == "A blue ribbon"
}
