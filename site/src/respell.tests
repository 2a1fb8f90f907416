// Giving a child another word, without unpicking the rest.
import json
import test_tabs { BrowserTab, css, open_blank_tab, open_tab, role }
import ./player {
  begin_respelling, children, expect_controls_to_fit, field, finish_alders, open_family, pair,
  person, plant, respell, save_of_alders, saved_chest, saved_text, sew_child, verdict,
}
import ./rules/chest { Progress }

with test_tabs

fn cheap_and_money() -> BrowserTab {
  tab = open_tab("/")
  sew_child(tab, "spice", "heart", "cheap")
  sew_child(tab, "lemon", "yarn", "money")
  tab
}

fn heading(tab: BrowserTab) -> Text { tab.texts(css(".bench h3")).join("") }

fn expect_refusal(tab: BrowserTab, word: Str, reason: Str) {
  before = (children(tab), saved_text(tab))
  tab.type(field, word)
  tab.press("enter")
  expect tab.texts(css(".verdict")) == [reason] and tab.is_disabled("Respell the patch")
  expect tab.value(field) == word and (children(tab), saved_text(tab)) == before
}

test "an early child is respelled, which uses no cloth and isn't help" {
  expect open_tab("/").is_disabled("Respell")
  tab = cheap_and_money()
  pair(tab, "cheap", "money")
  tab.type(field, "chimney")
  expect verdict(tab) == "Neither parent has the letter I."

  begin_respelling(tab, "cheap")
  expect heading(tab) == "Respelling CHEAP, the first child" and tab.value(field) == "cheap"
  expect tab.texts(css(".parent .tile")).join("") == "SPICEHEART"
  expect tab.texts(css(".patch[aria-pressed=true]")) == ["CHEAP"]
  tab.type(field, "chair")
  expect verdict(tab) == "CHAIR inherits C and H."
  tab.click("Respell the patch")
  expect children(tab) == ["CHAIR", "MONEY"] and heading(tab) == ""
  expect tab.texts(css(".count")) == ["2 of 8 patches sewn · par 3"]

  sew_child(tab, "chair", "money", "chimney")
  expect tab.name_of(css(".prize")) == "A blue ribbon"
}

test "only a child can be picked, and a word that its parents couldn't have is refused" {
  tab = cheap_and_money()
  begin_respelling(tab, "spice")
  expect tab.is_visible("SPICE is an ancestor. Pick a child to respell.")
  expect tab.is_visible("Pick a child to respell")
  expect tab.texts(css(".patch.barred")) == ["SPICE", "HEART", "LEMON", "YARN"]

  tab.click(person("cheap"))
  tab.click(person("moss"))
  expect tab.is_visible("MOSS is a newcomer. Pick a child to respell.")
  expect_refusal(tab, "chore", "Neither parent has the letter O.")
  expect_refusal(tab, "chrap", "CHRAP isn’t in the word list.")
  expect_refusal(tab, "earth", "EARTH needs at least two letters from SPICE.")

  tab.press("escape")
  expect children(tab) == ["CHEAP", "MONEY"] and tab.is_visible("First parent")
  tab.reload()
  expect children(tab) == ["CHEAP", "MONEY"]
}

test "heirlooms are lost and regained, and Unpick still takes the last born" {
  tab = cheap_and_money()
  begin_respelling(tab, "cheap")
  tab.type(field, "stair")
  expect verdict(tab) == "STAIR would lose C and H for this branch."
  tab.click("Respell the patch")
  expect tab.name_of(person("stair")) == "STAIR, child of SPICE and HEART"

  respell(tab, "stair", "peach")
  expect tab.name_of(person("peach")) == "PEACH, child of SPICE and HEART, with C and H"
  tab.click("Unpick")
  expect children(tab) == ["PEACH"]
}

test "a finished quilt's threads and ending show the new word, at once and after a reload" {
  tab = open_tab("/")
  finish_alders(tab)
  respell(tab, "chair", "ethics")
  if each(false, true) { tab.reload() }

  expect tab.texts(css(".judgment")) == ["A blue ribbon. 3 patches, right on par, with no hints."]
  expect tab.texts(css(".line"))[..2] == ["SPICE → ETHICS → CHIMNEY", "HEART → ETHICS → CHIMNEY"]

  // ETHICS has its middle at 320, and its letters are 22 apart, so the fifth is at 353.
  expect tab.count(css(".quilt > .heirloom-0")) == 2
  expect tab.count(css(".quilt > .heirloom-0 > .strand[d$=' 353.0 240']")) == 1
  expect tab.count(css(".quilt > .heirloom-0 > .strand[d^='M353.0 240']")) == 1
  expect tab.attribute(css("#person-10 .treasured", text: "C"), "x") == "113"
}

test "with no cloth left, one of five namesakes is respelled, and then the last child finishes" {
  tab = open_tab("/")
  sew_child(tab, "spice", "heart", "chair")
  sew_child(tab, "lemon", "yarn", "money")
  for _ in 0..5 { sew_child(tab, "spice", "heart", "cheap") }
  sew_child(tab, "chair", "money", "chime")
  expect tab.is_visible("Unpick the last patch")

  tab.click("Respell")
  tab.click(css("#person-14"))
  expect heading(tab) == "Respelling CHEAP, the fifth child"
  tab.type(field, "peach")
  tab.click("Respell the patch")
  expect children(tab).join(" ") == "CHAIR MONEY CHEAP CHEAP PEACH CHEAP CHEAP CHIME"

  respell(tab, "chime", "chimney")
  expect tab.texts(css(".judgment")) == ["A red ribbon. 8 patches, 5 over par, with no hints."]
  tab.click("Pattern book")
  expect tab.name_of(css(".pinned")) == "A red ribbon"
}

test "a word that the patch's own child couldn't be spelled from is refused" {
  tab = cheap_and_money()
  sew_child(tab, "cheap", "saddle", "leads")
  sew_child(tab, "money", "moss", "moneys")
  begin_respelling(tab, "cheap")
  expect_refusal(tab, "chair", "CHAIR would give its child LEADS fewer than two letters.")
  tab.click(person("money"))
  expect heading(tab) == "Respelling MONEY, the second child" and tab.value(field) == "money"
  expect_refusal(tab, "manly", "MANLY would leave its child MONEYS short of the letter E.")
}

test "a word that would finish the quilt before its last child is refused" {
  tab = open_tab("/")
  sew_child(tab, "spice", "heart", "chair")
  sew_child(tab, "lemon", "yarn", "money")
  sew_child(tab, "chair", "money", "chime")
  (later, patches) = each((1, "patch"), (2, "2 patches"))
  for _ in 0..later { sew_child(tab, "spice", "heart", "cheap") }
  begin_respelling(tab, "chime")
  reason = "CHIMNEY would bring all four heirlooms together before the last child."
  expect_refusal(tab, "chimney", "{reason} Unpick the last {patches} first.")

  for _ in 0..later { tab.click("Unpick") }
  respell(tab, "chime", "chimney")
  expect tab.name_of(css(".prize")) == "A blue ribbon"
}

test "the bench counts the later patches to unpick, whatever their words" {
  tab = open_tab("/")
  sew_child(tab, "spice", "heart", "chair")
  sew_child(tab, "lemon", "yarn", "money")
  sew_child(tab, "chair", "money", "chime")
  sew_child(tab, "spice", "heart", "cheap")
  sew_child(tab, "spice", "heart", "spear")
  begin_respelling(tab, "chime")
  tab.type(field, "chimney")
  expect verdict(tab)
    == "CHIMNEY would bring all four heirlooms together before the last child. Unpick the last 2 patches first."
}

test "a quilt that's no longer finished keeps its ribbon in the book" {
  tab = open_tab("/")
  finish_alders(tab)
  respell(tab, "chimney", "chime")
  expect tab.count(css(".prize, .filler")) == 0 and tab.is_enabled("Hint")
  tab.reload()
  tab.click("Pattern book")
  expect tab.name_of(css(".pinned")) == "A blue ribbon"
}

test "a word can be chosen from those that are shown, which is help" {
  tab = cheap_and_money()
  begin_respelling(tab, "cheap")
  tab.click("Show them (a hint)")
  tab.click(role(:button, "CHAIR"))
  tab.click("Respell the patch")
  sew_child(tab, "chair", "money", "chimney")
  expect tab.name_of(css(".prize")) == "A red ribbon"
}

test "only the words that would be accepted are counted and shown" {
  tab = open_tab("/")
  finish_alders(tab)

  // CHIMNEY needs its C, H and I from this patch. SPICE and HEART have 389 words in all.
  begin_respelling(tab, "chair")
  expect tab.texts(css(".ideas span")) == ["31 possible words, and 31 keep every heirloom."]
  tab.click("Show them (a hint)")
  shown = tab.texts(css(".words button"))
  expect shown.size == 31 and shown.all(word => "CHI".bytes.all(letter => word.has(letter)))

  // Help that's taken on a finished quilt doesn't cost the book its ribbon.
  tab.click(role(:button, "ETHICS"))
  tab.press("enter")
  expect tab.name_of(css(".prize")) == "A red ribbon" and children(tab)[0] == "ETHICS"
  expect saved_chest(tab).quilt("Alder").best == :blue
}

fn prospects(tab: BrowserTab) -> Text { tab.texts(css(".ideas span")).join("") }

test "a word that would cost a later child an heirloom is warned of, and can still be sewn" {
  tab = open_tab("/")
  sew_child(tab, "heart", "moss", "ashore")
  sew_child(tab, "ashore", "lemon", "home")
  sew_child(tab, "home", "yarn", "harmony")
  begin_respelling(tab, "ashore")
  expect prospects(tab) == "65 possible words, and 57 keep every heirloom."
  tab.type(field, "horse")
  expect tab.texts(css(".verdict.success")) == ["HORSE inherits H."]

  tab.click("Show them (a hint)")
  expect tab.count(css(".keepers button")) == 57
  expect tab.texts(css(".others button")).join(" ")
    == "HAMS HARMS MARSH MASH MATHS SHAM SHAMS SMASH"
  tab.click(role(:button, "MARSH"))
  expect tab.texts(css(".verdict.warning")) == ["MARSH inherits H. Later, HOME would lose M."]

  tab.click("Respell the patch")
  expect tab.name_of(person("home")) == "HOME, child of MARSH and LEMON, with H"
  expect tab.name_of(person("harmony")) == "HARMONY, child of HOME and YARN, with H and Y"
}

test "so is one whose own parents have no heirloom" {
  tab = open_tab("/")
  sew_child(tab, "spice", "heart", "spear")
  sew_child(tab, "spear", "moss", "prose")
  sew_child(tab, "prose", "lemon", "mole")
  begin_respelling(tab, "prose")
  expect prospects(tab) == "55 possible words, and 34 keep every heirloom."

  // SEAM has to give MOLE two letters, and only has its M and E.
  tab.type(field, "seam")
  expect verdict(tab) == "SEAM has no heirlooms to inherit. Later, MOLE would lose M."
}

test "the count says if all four could come together here, but for the later patches" {
  tab = open_tab("/")
  sew_child(tab, "spice", "heart", "chair")
  sew_child(tab, "lemon", "yarn", "money")
  sew_child(tab, "chair", "money", "chime")
  sew_child(tab, "spice", "heart", "cheap")
  begin_respelling(tab, "chime")
  expect prospects(tab)
    == "112 possible words. All four heirlooms can come together here once the later patches are unpicked."

  for button in ["Cancel", "Unpick"] { tab.click(button) }
  respell(tab, "chime", "chimney")
  expect tab.name_of(css(".prize")) == "A blue ribbon"
}

test "or in a later child, by a word that's left out here" {
  tab = open_tab("/")
  sew_child(tab, "spice", "heart", "chair")
  sew_child(tab, "lemon", "yarn", "nearly")
  sew_child(tab, "nearly", "moss", "moneys")
  sew_child(tab, "chair", "moneys", "chimney")
  sew_child(tab, "spice", "heart", "cheap")
  begin_respelling(tab, "nearly")
  expect prospects(tab).ends_with(
    " possible words. From here, all four heirlooms can come together in CHIMNEY once the patches after it are unpicked."
  )
}

test "it doesn't say so if no word would bring them together" {
  tab = cheap_and_money()
  sew_child(tab, "cheap", "money", "home")
  sew_child(tab, "spice", "heart", "chair")
  begin_respelling(tab, "home")
  expect prospects(tab) == "63 possible words, but none keeps every heirloom."
}

fn is_respelling(tab: BrowserTab) -> Bool {
  tab.is_visible("Pick a child to respell") or tab.is_visible("Respell the patch")
}

// Presses Respell, and either stops there or gets as far as typing CHAIR for CHEAP.
fn begin_either_way(tab: BrowserTab) {
  tab.click("Respell")
  if each(false, true) {
    tab.click(person("cheap"))
    tab.type(field, "chair")
  }

  expect is_respelling(tab)
}

test "Cancel, Hint, Unpick, Start over and opening another family each end the respelling" {
  set_time_limit(120s)
  tab = cheap_and_money()
  begin_either_way(tab)
  button = each("Cancel", "Hint", "Unpick", "Start over", "Pattern book")
  tab.click(button)
  if button == "Start over" { tab.click("Unpick it all") }
  if button == "Pattern book" { tab.click(css(".pattern strong", text: "Yarrow")) }

  expect not is_respelling(tab)
  expect saved_chest(tab).quilt("Alder").births.map(step => step.word).join(" ") == match button {
    "Unpick" => "cheap"
    "Start over" => ""
    else => "cheap money"
  }
}

test "a hint that finds no way still ends the respelling" {
  tab = open_tab("/")
  for _ in 0..6 { sew_child(tab, "spice", "heart", "spear") }
  tab.click("Respell")
  tab.click(css("#person-10"))
  tab.click("Hint")
  expect tab.screen().contains("No way to finish") and tab.is_visible("First parent")
}

test "Respell puts away a clue, and Cancel brings back a finished quilt's ending" {
  tab = cheap_and_money()
  tab.click("Hint")
  respell(tab, "cheap", "chair")
  sew_child(tab, "chair", "money", "chimney")
  begin_respelling(tab, "money")
  expect tab.count(css(".clue, .finale")) == 0
  tab.click("Cancel")
  expect tab.name_of(css(".prize")) == "A red ribbon"
}

test "picking the child again lets it go, and declining to start over doesn't" {
  tab = cheap_and_money()
  begin_respelling(tab, "cheap")
  tab.click("Start over")
  tab.click(css("dialog button", text: "Cancel"))
  expect tab.value(field) == "cheap"
  tab.click(person("cheap"))
  expect tab.is_visible("Pick a child to respell")
}

const ended = "This quilt has changed in another tab, so the respelling has ended."

test "another tab's change to this quilt ends the respelling, and one to another quilt doesn't" {
  set_time_limit(120s)
  (one, two) = (cheap_and_money(), open_tab("/?family=yarrow"))
  begin_either_way(one)
  sew_child(two, "finch", "grove", "choir")
  open_family(two, "Alder")
  expect is_respelling(one) and not one.is_visible(ended)

  match each("Sew the patch", "Respell", "Unpick", "Hint") {
    "Sew the patch" => sew_child(two, "yarn", "moss", "mayor")
    "Respell" => respell(two, "money", "manly")
    button => two.click(button)
  }

  expect not is_respelling(one) and one.is_visible(ended) and children(one) == children(two)
}

test "a tab that's behind doesn't respell, or take help, and shows the other tab's quilt" {
  set_time_limit(120s)
  tab = cheap_and_money()
  begin_respelling(tab, "cheap")
  tab.type(field, "chair")

  births = saved_chest(tab).quilt("Alder").births
  other = each(
    Progress {},
    Progress { births: births.reversed() },
    Progress { births, had_help: true },
    Progress { births, best: :red },
  )

  plant(tab, save_of_alders(other), is_heard: false)
  tab.click(each("Respell the patch", "Show them (a hint)"))
  expect saved_chest(tab).quilt("Alder") == other
  expect children(tab) == other.births.map(step => step.word.upper_ascii())
  expect not is_respelling(tab) and tab.is_visible(ended) and tab.count(css("dialog")) == 0
}

test "a respelling that couldn't be saved is saved with the next change, beside another tab's" {
  (one, two) = (cheap_and_money(), open_tab("/?family=yarrow"))
  one.set_storage_full(true)
  respell(one, "cheap", "chair")
  one.set_storage_full(false)
  sew_child(two, "finch", "grove", "choir")
  respell(one, "money", "manly")
  one.reload()
  two.reload()
  expect children(one) == ["CHAIR", "MANLY"] and children(two) == ["GROVE", "CHOIR"]
}

test "a parent that another tab respells shows its new letters on the bench" {
  (one, two) = (cheap_and_money(), open_tab("/"))
  pair(one, "cheap", "money")
  one.type(field, "chimney")
  respell(two, "cheap", "chair")
  expect verdict(one) == "CHIMNEY inherits C, H, M and Y."
}

test "a child can be respelled with the keyboard alone, and the focus is never lost" {
  tab = cheap_and_money()
  tab.resize(1280, 800)
  tab.press_in("Respell", "enter")
  expect tab.is_focused(person("cheap"))
  tab.press("escape")
  expect tab.is_focused("Respell") and not is_respelling(tab)

  for key in ["enter", "tab", "space"] { tab.press(key) }
  expect tab.is_focused(field) and tab.value(field) == "money"
  for key in ["backspace", "backspace", "backspace", "r", "a", "y", "enter"] { tab.press(key) }
  expect children(tab) == ["CHEAP", "MORAY"] and tab.is_focused(person("moray"))
  expect_controls_to_fit(tab)
}

test "a child can be respelled by tapping, on a phone of 320 pixels" {
  set_time_limit(120s)
  tab = open_blank_tab()
  tab.add_touch_screen()
  tab.resize(320, 640)
  tab.visit("/")
  finish_alders(tab)
  tab.tap("Respell")
  expect_controls_to_fit(tab)
  expect tab.bounding_box(css(".vacancy")).y < tab.bounding_box(css("#surname")).y

  tab.tap(person("chair"))
  for _ in 0..3 { tab.tap("Delete the last letter") }
  for letter in ["I", "R", "P", "S"] { tab.tap(css(".parent button", text: letter)) }
  expect_controls_to_fit(tab)
  expect not tab.is_focused(field)
  tab.tap("Respell the patch")
  expect tab.texts(css(".line"))[0] == "SPICE → CHIRPS → CHIMNEY"
}

test "the row of buttons fits under the quilt at any width" {
  set_time_limit(120s)
  tab = cheap_and_money()
  for width in [320, 481, 640, 641, 960, 961, 1120, 1121] {
    tab.resize(width, 800)
    expect_controls_to_fit(tab)
  }
}

test "nothing that's pressed or typed at random while respelling makes the page panic" {
  set_time_limit(120s)
  tab = open_tab("/")
  finish_alders(tab)
  begin_respelling(tab, "chair")
  tab.run_random_steps(80)
}
