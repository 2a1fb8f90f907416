// Names with their first letters as heirlooms.
pub fn named(names: Str) -> List<Name> { names.split(',').list().map(typed => Name { typed }) }

const bells = "Rose,Walter,Edith,Frank"

test "a surname has 1 to 20 characters in any alphabet, not counting spaces at its ends" {
  letter = each("a", "Ж", "李", "e\u{301}", "👩‍👩‍👧")
  expect faults(letter, named(bells)) == []
  expect faults(" \u{a0}{letter.repeat(20)}\u{3000}", named(bells)) == []
  expect faults(letter.repeat(21), named(bells)) == [:long_surname]
  expect faults(each("", "   ", "\u{3000}"), named(bells)) == [:no_surname]
}

test "an ancestor has three to nine letters A to Z, in either case" {
  expect faults("Bell", named("ann,ELIZABETH, Tom ,mAry")) == []
  expect faults("Bell", named("Jo,Alexandria,José,Mary-Ann"))
    == [:wrong_length(0), :wrong_length(1), :not_letters(2), :not_letters(3)]
  expect faults("", named("Rose, ,Mary Ann,Frank")) == [:no_surname, :no_name(1), :not_letters(2)]
}

test "the ancestors differ, and so do their heirlooms" {
  var names = named("Rose,Mary,ROSE,Margaret")
  names[2].heirloom = 1
  expect faults("Bell", names) == [:same_name(2, 0), :same_heirloom(3, 1)]
  names[2].typed = "Tom"
  names[3].heirloom = 4
  expect faults("Bell", names) == []
  names[3].heirloom = 8
  expect faults("Bell", names) == [:no_heirloom(3)]
}

test "the very letter that's tapped is marked, for as long as it's there" {
  name = Name { typed: " MARGARET", heirloom: 4 }
  expect name.marked() == "margAret" and Name.from_marked("margAret").heirloom == 4
  expect name.retyped("Margarita").marked() == "margArita"
  expect name.retyped("Margery").marked() == "Margery" and name.retyped("Meg").marked() == "Meg"
}

expect fits_riddle("") and fits_riddle("é".repeat(100)) and not fits_riddle("a".repeat(101))
