import test_tabs { BrowserTab, css, open_tab }
import ../player { field, finish_alders, pair, person, sew_child, verdict }

with test_tabs

fn judgment(tab: BrowserTab) -> Text { tab.texts(css(".judgment")).join("") }

test "the last child finishes the quilt, and each heirloom's descent is told" {
  tab = open_tab("/")
  expect tab.count(css(".filler")) == 0
  finish_alders(tab)
  expect tab.is_focused(css("h2", text: "The Alder quilt is finished"))
  expect judgment(tab) == "A blue ribbon. 3 patches, right on par, with no hints."
  expect tab.texts(css(".descents .tile")) == ["C", "H", "M", "Y"]
  expect tab.texts(css(".line")) == [
    "SPICE → CHAIR → CHIMNEY",
    "HEART → CHAIR → CHIMNEY",
    "LEMON → MONEY → CHIMNEY",
    "YARN → MONEY → CHIMNEY",
  ]

  // Four rows have 26 places, counting the halves, and seven are taken.
  expect tab.count(css(".filler")) == 19
  tab.click(person("yarn"))
  expect tab.is_visible("This quilt is finished.") and tab.is_disabled("Hint")
}

test "an heirloom that comes down six generations is drawn and told, also after a reload" {
  set_time_limit(120s)
  tab = open_tab("/?family=quintero")
  sew_child(tab, "cabin", "maple", "iamb")
  sew_child(tab, "iamb", "scone", "acme")
  sew_child(tab, "lynx", "acme", "xylem")
  sew_child(tab, "chair", "parrot", "chop")
  sew_child(tab, "toast", "xylem", "mosey")

  // The B of IAMB was a plain one, from CABIN, and the heirloom only joins here.
  sew_child(tab, "bridle", "mosey", "embody")
  pair(tab, "embody", "chop")
  tab.type(field, "homebody")
  expect verdict(tab) == "HOMEBODY inherits H, Y, M and B."
  tab.click("Sew the patch")
  if each(false, true) { tab.reload() }

  expect judgment(tab) == "A red ribbon. 7 patches, 2 over par, with no hints."
  expect tab.texts(css(".line")) == [
    "CHAIR → CHOP → HOMEBODY",
    "LYNX → XYLEM → MOSEY → EMBODY → HOMEBODY",
    "MAPLE → IAMB → ACME → XYLEM → MOSEY → EMBODY → HOMEBODY",
    "BRIDLE → EMBODY → HOMEBODY",
  ]

  expect [0, 1, 2, 3].map(it => tab.count(css(".quilt > .heirloom-{it}"))) == [2, 4, 6, 2]
  expect tab.count(css(".plain-thread")) == 22 and tab.count(css(".loose")) == 4
}

test "any word that carries all four will do" {
  tab = open_tab("/")
  sew_child(tab, "spice", "heart", "chair")
  sew_child(tab, "lemon", "yarn", "money")
  sew_child(tab, "chair", "money", "monarchy")
  expect tab.is_visible("Legend spoke of CHIMNEY, but this family found its own way.")
}

test "a spare child costs a ribbon, and so does either kind of hint" {
  set_time_limit(120s)
  tab = open_tab("/")
  (is_over, help) = (each(false, true), each("", "Hint", "Show them (a hint)"))
  if is_over { sew_child(tab, "yarn", "moss", "mayor") }
  if help != "" {
    pair(tab, "yarn", "moss")
    tab.click(help)
    tab.reload()
  }

  finish_alders(tab)
  expect judgment(tab) == match (is_over, help != "") {
    (false, false) => "A blue ribbon. 3 patches, right on par, with no hints."
    (false, true) => "A red ribbon. 3 patches, right on par, with a helping hand."
    (true, false) => "A red ribbon. 4 patches, 1 over par, with no hints."
    (true, true) => "A white ribbon. 4 patches, 1 over par, with a helping hand."
  }
}

test "a finished quilt can be unpicked and carried on" {
  tab = open_tab("/")
  finish_alders(tab)
  tab.click("Unpick")
  expect tab.value(field) == "chimney" and tab.count(css(".filler")) == 0
}
