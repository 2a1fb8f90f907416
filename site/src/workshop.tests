import test_tabs { BrowserTab, css, open_blank_tab, open_tab, wait }
import ./player {
  begin_respelling, children, finish_bells, own_cards, respell, saved_chest, saved_text, sew_child,
}

with test_tabs

const bell_names = "Rose,Walter,Edith,Frank"

fn fill_in(tab: BrowserTab, surname: Str, names: Str) {
  tab.click("Pattern book")
  tab.click("Make a family")
  tab.type("Surname", surname)
  for at, name in names.split(',').list() { tab.type("Ancestor {at + 1}", name) }
}

fn ask(tab: BrowserTab) {
  tab.click("Make the family")
  wait(1s)
}

fn make(tab: BrowserTab, surname: Str, names: Str, tapped: [Str] = []) {
  fill_in(tab, surname, names)
  for letter in tapped { tab.click(letter) }
  ask(tab)
  tab.click("Start sewing")
}

fn typed_names(tab: BrowserTab) -> Text {
  [1, 2, 3, 4].map(number => tab.value("Ancestor {number}")).join(",")
}

test "the Bells are made, win a ribbon, and are finished by the hints at par" {
  set_time_limit(120s)
  tab = open_tab("/")
  fill_in(tab, " Bell ", bell_names)
  ask(tab)
  expect saved_chest(tab).families() == []
  (preview, offered) = (tab.screen(), tab.texts(css(".offered"))[0])
  outline = tab.name_of(css("dialog .outline"))
  expect tab.texts(css(".par strong")) == ["Par 3."]
  tab.click("Start sewing")

  legend = saved_chest(tab).families()[0].legend.upper_ascii()
  expect not preview.upper_ascii().contains(legend) and tab.name_of(css(".outline")) == outline
  expect offered == "{wording.listed(tab.texts(css(".newcomers button")))} are waiting to marry in."
  expect tab.is_visible("The Bell family") and tab.count(css("dialog")) == 0
  expect tab.texts(css(".patch .treasured")) == ["R", "W", "E", "F"]

  finish_bells(tab)
  tab.reload()
  expect tab.name_of(css(".prize")) == "A blue ribbon"
  tab.click("Pattern book")
  expect tab.texts(css(".won")) == ["Ribbons won: 0 of 24"]
  for button in ["Close", "Start over", "Unpick it all"] { tab.click(button) }
  for _ in 0..3 {
    for button in ["Hint", "Hint", "Sew the patch"] { tab.click(button) }
  }

  expect tab.name_of(css(".heir")) == legend and tab.has_text(css(".judgment"), "right on par")
  expect tab.count(css(".riddle")) == 0
}

test "a made family is respelled in one tab, which ends the respelling in another" {
  set_time_limit(120s)
  one = open_tab("/")
  make(one, "Bell", bell_names)
  sew_child(one, "rose", "walter", "water")
  sew_child(one, "edith", "frank", "father")
  two = open_tab(one.address())
  begin_respelling(two, "father")
  expect two.is_visible("Respell the patch")

  respell(one, "water", "lower")
  expect children(two) == ["LOWER", "FATHER"] and not two.is_visible("Respell the patch")
  sew_child(two, "lower", "father", "flower")
  expect two.name_of(css(".prize")) == "A blue ribbon"
}

test "the very letter that's tapped is the heirloom, and makes another family" {
  set_time_limit(120s)
  tab = open_tab("/")
  make(tab, "Ó Briain", "Ann,Tom,Eva,Margaret")
  sew_child(tab, "ann", "eva", "nave")
  sew_child(tab, "tom", "margaret", "tome")
  sew_child(tab, "nave", "tome", "team")
  expect tab.is_visible("The Ó Briain quilt is finished")

  make(tab, "Ó Briain", "Ann,Tom,Eva,Margaret", ["A, letter 5 of MARGARET", "N, letter 2 of ANN"])
  expect children(tab) == [] and tab.texts(css(".patch .treasured")) == ["N", "T", "E", "A"]

  // MARGARET's middle is at 720, and her letters are 16.5 apart.
  expect tab.attribute(css(".loose .heirloom-3 .strand"), "d")?.starts_with("M728.") == true
  tab.click("Pattern book")
  expect own_cards(tab) == ["Ó Briain (2)", "Ó Briain"]
}

test "heirlooms that no everyday word has are refused, and others can be tapped" {
  set_time_limit(120s)
  tab = open_tab("/")
  fill_in(tab, "Quill", "June,Quinn,Xavier,Zoe")
  ask(tab)
  expect tab.is_visible(
    "No everyday word has J, Q, X and Z. Tap other letters to be the heirlooms."
  )
  expect typed_names(tab) == "June,Quinn,Xavier,Zoe" and saved_chest(tab).families() == []

  for letter in [
    "N, letter 3 of JUNE",
    "I, letter 3 of QUINN",
    "R, letter 6 of XAVIER",
    "E, letter 3 of ZOE",
  ] {
    tab.click(letter)
  }

  ask(tab)
  tab.click("Start sewing")
  sew_child(tab, "june", "quinn", "nine")
  sew_child(tab, "xavier", "zoe", "over")
  sew_child(tab, "nine", "over", "rein")
  expect tab.is_visible("The Quill quilt is finished")
}

test "a family is refused differently if there's a word, but no way to it was found" {
  set_time_limit(120s)
  tab = open_tab("/")
  fill_in(tab, "Quill", "Qqq,Zzz,Uuu,Iii")
  ask(tab)
  expect tab.has_text(css("#no-family"), "No way was found to bring Q, Z, U and I together.")
  expect typed_names(tab) == "Qqq,Zzz,Uuu,Iii" and saved_text(tab) is none
}

test "a refusal points to what's wrong, keeps what was typed, and adds nothing" {
  set_time_limit(120s)
  (surname, names, at_fault, message) = each(
    ("   ", bell_names, "Surname", "Give a surname, of 1 to 20 characters."),
    (
      "Featherstonehaugh-Bell",
      bell_names,
      "Surname",
      "Shorten the surname to 20 characters or fewer.",
    ),
    ("Bell", "Rose,Walter,,Frank", "Ancestor 3", "Give this ancestor a name."),
    ("Bell", "Rose,Jo,Edith,Frank", "Ancestor 2", "JO has 2 letters. Use a name of 3 to 9."),
    (
      "Bell",
      "Alexandria,Tom,Edith,Frank",
      "Ancestor 1",
      "ALEXANDRIA has 10 letters. Use a name of 3 to 9.",
    ),
    ("Bell", "Rose,José,Edith,Frank", "Ancestor 2", "Spell JOSÉ with only the letters A to Z"),
    (
      "Bell",
      "Rose,Tom,Edith,Mary-Ann",
      "Ancestor 4",
      "Spell MARY-ANN with only the letters A to Z",
    ),
    ("Bell", "Rose,ROSE,Edith,Frank", "Ancestor 2", "ROSE is there twice."),
    (
      "Bell",
      "Mary,Tom,Margaret,Frank",
      "Ancestor 3",
      "MARY and MARGARET both have M as their heirloom.",
    ),
  )

  tab = open_tab("/")
  fill_in(tab, surname, names)
  expect tab.count(css(".fault")) == 0
  ask(tab)
  expect tab.texts(css(".fault")) is [only] and only.starts_with(message)
  expect tab.is_focused(at_fault) and tab.attribute(at_fault, "aria-invalid") == "true"
  expect tab.value("Surname") == surname and typed_names(tab) == names
  expect saved_text(tab) is none
}

test "making the same family again opens its quilt, and changes no other" {
  set_time_limit(120s)
  tab = open_tab("/")
  sew_child(tab, "spice", "heart", "chair")
  make(tab, "Alder", bell_names)
  sew_child(tab, "rose", "walter", "water")
  before = saved_text(tab)
  make(tab, "Alder ", "ROSE,walter,Edith ,Frank")
  expect children(tab) == ["WATER"] and tab.is_visible("That family was already in the book.")
  expect saved_text(tab) == before
  expect children(open_tab("/?family=alder")) == ["CHAIR"]
}

test "closing the form keeps the names, and stops the search" {
  tab = open_tab("/")
  fill_in(tab, "Bell", bell_names)
  tab.click("Make the family")
  tab.press("escape")
  wait(1s)
  tab.click("Make a family")
  expect typed_names(tab) == bell_names and saved_chest(tab).families() == []
}

test "writing a riddle reveals the legend, takes up to 100 characters, and isn't help" {
  set_time_limit(120s)
  riddle = each(`<b>Gran’s</b> "favorite" & 100% hers?`, "é".repeat(100), "  ")
  tab = open_tab("/")
  fill_in(tab, "Bell", bell_names)
  ask(tab)
  tab.click("Write a riddle")
  field = tab.name_of(css("#own-riddle"))
  expect tab.is_focused(field)

  tab.type(field, "?".repeat(101))
  tab.click("Start sewing")
  expect tab.is_visible("Shorten the riddle to 100 characters. It has 1 too many.")
  expect tab.is_focused(field) and tab.value(field).size == 101
  expect saved_chest(tab).families() == []

  tab.type(field, riddle)
  tab.press("enter")
  expect field == "A riddle for {saved_chest(tab).families()[0].legend.upper_ascii()}"
  expect tab.texts(css(".riddle")) == if riddle == "  " { [] } else { [riddle] }
  finish_bells(tab)
  expect tab.name_of(css(".prize")) == "A blue ribbon"
}

test "a riddle is kept while its legend is, and isn't given to another" {
  set_time_limit(120s)
  tab = open_tab("/")
  fill_in(tab, "Bel", bell_names)
  ask(tab)
  tab.click("Write a riddle")
  tab.type(css("#own-riddle"), "It blooms.")
  tab.click("Change the names")
  is_same = each(true, false)
  if is_same { tab.type("Surname", "Bell") } else { tab.type("Ancestor 4", "Tom") }
  ask(tab)
  expect tab.is_visible("Write a riddle") != is_same
  tab.click("Start sewing")
  expect tab.texts(css(".riddle")) == if is_same { ["It blooms."] } else { [] }
}

test "a family is made, opened and removed with the keyboard alone" {
  set_time_limit(120s)
  tab = open_tab("/")
  tab.press_in("Pattern book", "enter")
  for key in ["tab", "enter"] { tab.press(key) }
  expect tab.is_focused("Surname")
  tab.type("Surname", "Bell")
  for at, name in bell_names.split(',').list() {
    tab.press("tab")
    expect tab.is_focused("Ancestor {at + 1}")
    tab.type("Ancestor {at + 1}", name)
    tab.press("tab")
  }

  for key in ["right", "right", "tab", "tab", "enter"] { tab.press(key) }
  wait(1s)
  for key in ["tab", "tab", "tab", "enter"] { tab.press(key) }
  expect tab.texts(css(".patch .treasured")) == ["R", "W", "E", "A"]
  expect tab.is_focused(css("#person-0"))

  tab.press_in("Pattern book", "enter")
  for key in ["tab", "tab", "tab", "enter"] { tab.press(key) }
  tab.press_in("Remove it", "enter")
  expect own_cards(tab) == []
}

// No long text spills out of its box, and nothing that floats over the page is off the screen.
fn expect_within_320_pixels(tab: BrowserTab) {
  boxes = "html, .table, .toolbar, .toast, .letters, .own, .buttons, dialog, footer, h2, p"
  expect not tab.overflows_horizontally(css(boxes))
  for box in tab.bounding_boxes(css("button, dialog, .toast")) {
    expect box.x >= 0.0 and box.x + box.width <= 320.0
  }
}

test "the longest surname, names and riddle fit a phone's touch screen" {
  set_time_limit(120s)
  surname = "W".repeat(20)
  tab = open_blank_tab()
  tab.add_touch_screen()
  tab.resize(320, 640)
  tab.visit("/")
  fill_in(tab, surname, "Rosemarie,Winnifred,Elizabeth,{"é".repeat(40)}")
  ask(tab)
  expect_within_320_pixels(tab)
  tab.type("Ancestor 4", "Frederick")
  ask(tab)
  expect_within_320_pixels(tab)
  tab.click("Write a riddle")
  tab.type(css("#own-riddle"), "W".repeat(100))
  for button in ["Start sewing", "Share", "Pattern book", "Remove {surname}", "Cancel", "Close"] {
    expect_within_320_pixels(tab)
    tab.click(button)
  }

  while tab.is_enabled("Hint") {
    for button in ["Hint", "Hint", "Sew the patch"] { tab.click(button) }
  }

  expect_within_320_pixels(tab)
  expect tab.texts(css(".riddle")) == ["W".repeat(100)]
}
