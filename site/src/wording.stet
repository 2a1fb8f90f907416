// The page's messages, and the sentences that it builds from the state of the quilt.
import unicode
import ./rules/draft { Brood, Verdict }
import ./rules/family { Family, Person, Refusal }
import ./rules/founders { Fault, Name, longest_name, longest_surname, shortest_name }
import ./rules/journal { Stored }
import ./rules/letters { Heirloom }
import ./rules/links { Trouble }
import ./rules/maker
import ./rules/respelling { Choices, Loss, Snag }

pub fn name(person: Person) -> Text { person.word.upper_ascii() }

// Gives "A", "A and B" or "A, B and C".
pub fn listed(items: [Text]) -> Text {
  if items.size <= 1 { return items.join("") }
  "{items[..items.size - 1].join(", ")} and {items[items.size - 1]}"
}

pub fn treasures(family: Family, heirlooms: [Heirloom]) -> Text {
  listed(heirlooms.map(heirloom => family.treasure(heirloom).capital()))
}

// What a screen reader hears for a patch.
pub fn introduce(family: Family, id: Int) -> Text {
  person = family.people[id]
  origin = match person.origin {
    :ancestor => "an ancestor"
    :newcomer => "a newcomer"
    :child(birth) =>
      "child of {name(family.people[birth.first])} and {name(family.people[birth.second])}"
  }

  carried = person.heirlooms()
  "{name(person)}, {origin}"
    + if carried.is_empty() { "" } else { ", with {treasures(family, carried)}" }
}

pub fn refusal(why: Refusal, family: Family, first: Int, second: Int) -> Text {
  couple = "{name(family.people[first])} and {name(family.people[second])}"
  match why {
    :related(how) => "{couple} are {how.label}. Close relatives never pair up."
    :both_newcomers => "{couple} are both newcomers. Pair one with someone from the family."
    :finished => "This quilt is finished."
    :out_of_cloth => "There’s no cloth left for another patch."
    :no_such_person | :unknown_word | :wrong_letters => "{couple} can’t have that child."
  }
}

pub fn verdict(family: Family, parents: [Int], word: Str, found: Verdict) -> Text {
  shown = word.upper_ascii()
  match found {
    :too_short => "Use at least two letters from each parent."
    :missing(letter, 0) => "Neither parent has the letter {letter.capital()}."
    :missing(letter, count) => "The parents have only {count} of the letter {letter.capital()}."
    :unknown_word => "{shown} isn’t in the word list."
    :needs_more_from(side) => {
      parent = family.people[parents[if side == :first { 0 } else { 1 }]]
      "{shown} needs at least two letters from {name(parent)}."
    }
    :ready([], []) => "{shown} has no heirlooms to inherit."
    :ready(kept, []) => "{shown} inherits {treasures(family, kept)}."
    :ready([], lost) => "{shown} would lose {treasures(family, lost)} for this branch."
    :ready(kept, lost) => "{shown} inherits {treasures(family, kept)}, but would lose {treasures(family, lost)} for this branch."
  }
}

const ordinals: List<Text> = [
  "first", "second", "third", "fourth", "fifth", "sixth", "seventh", "eighth",
]

// Several children may have the same word.
pub fn respelling(family: Family, id: Int) -> Text {
  elders = family.people[..id].count(person => person.origin is :child(_))
  "Respelling {name(family.people[id])}, the {ordinals[elders]} child"
}

pub fn not_a_child(person: Person) -> Text {
  origin = if person.origin is :ancestor { "an ancestor" } else { "a newcomer" }
  "{name(person)} is {origin}. Pick a child to respell."
}

// Says what a new word would do to the rest of the quilt. The verdict covers the word itself.
pub fn snag(family: Family, word: Str, found: Snag?) -> Text? {
  shown = word.upper_ascii()
  match try found {
    :not_a_child | :unfit_word => none
    :strands(child, some(letter)) => "{shown} would leave its child {name(family.people[child])} short of the letter {letter.capital()}."
    :strands(child, none) =>
      "{shown} would give its child {name(family.people[child])} fewer than two letters."
    :finishes_early(heir) => {
      later = family.people.size - 1 - heir
      patches = if later == 1 { "patch" } else { "{later} patches" }
      "{shown} would bring all four heirlooms together before the last child. Unpick the last {patches} first."
    }
  }
}

// Follows the verdict on a respelling, if later children would lose by it.
pub fn later_losses(family: Family, losses: [Loss]) -> Text? {
  if losses.is_empty() { return none }
  clauses = Set.of(losses.map(loss => loss.child)).keys().sorted().map(child => {
    lost = losses.filter(loss => loss.child == child).map(loss => loss.heirloom)
    "{name(family.people[child])} would lose {treasures(family, lost)}"
  })

  "Later, {clauses.join(", and ")}."
}

pub const no_hint = "No way to finish was found with the cloth that’s left. Try unpicking a patch."

pub fn clue(word: Str) -> Text {
  "Try these two. Look for {word.size} letters, starting with {word[..1].upper_ascii()}."
}

pub fn prospects(brood: Brood) -> Text {
  if brood.size() == 0 { return "These two can’t spell any word." }

  words = possible_words(brood)
  if not brood.is_heirloom_at_stake { return "{words}." }
  match brood.keepers.size {
    0 => "{words}, but none keeps every heirloom."
    1 => "{words}, and 1 keeps every heirloom."
    keepers => "{words}, and {keepers} keep every heirloom."
  }
}

fn possible_words(brood: Brood) -> Text {
  brood.size().with_noun("possible word", "possible words")
}

pub fn respelling_prospects(family: Family, id: Int, choices: Choices) -> Text {
  brood = choices.brood
  heir = choices.early_heir else return prospects(brood)

  // To say that none keeps every heirloom would be at odds with the sentence that follows.
  count = if brood.keepers.is_empty() { "{possible_words(brood)}." } else { prospects(brood) }
  "{count} {early_finish(family, id, heir)}"
}

// It doesn't give the word away.
fn early_finish(family: Family, id: Int, heir: Int) -> Text {
  if heir == id {
    return "All four heirlooms can come together here once the later patches are unpicked."
  }

  "From here, all four heirlooms can come together in {name(family.people[heir])} once the patches after it are unpicked."
}

pub fn changed_elsewhere(surname: Str, is_open: Bool) -> Text {
  quilt = if is_open { "This quilt" } else { "The {surname} quilt" }
  "{quilt} has changed in another tab. Have a look, and try again."
}

pub const respelling_ended = "This quilt has changed in another tab, so the respelling has ended."

pub fn removed_elsewhere(surname: Str) -> Text {
  "The {surname} family is no longer in the pattern book."
}

// The question, what it would mean, and the button that accepts.
pub fn start_over(surname: Str) -> (Text, Text, Text) {
  (
    "Unpick the whole {surname} quilt?",
    "It goes back to its four ancestors, and any hints are forgotten.",
    "Unpick it all",
  )
}

pub const already_in_book = "That family was already in the book."

pub fn fault(found: Fault, names: [Name]) -> Text {
  shown = names.map(name => unicode.upper(name.word()))
  match found {
    :no_surname => "Give a surname, of 1 to {longest_surname} characters."
    :long_surname => "Shorten the surname to {longest_surname} characters or fewer."
    :no_name(_) => "Give this ancestor a name."
    :not_letters(at) =>
      "Spell {shown[at]} with only the letters A to Z: no accents, hyphens or spaces."
    :wrong_length(at) => "{shown[at]} has {shown[at].size.with_noun("letter", "letters")}. Use a name of {shortest_name} to {longest_name}."
    :no_heirloom(at) => "Tap a letter of {shown[at]} to be its heirloom."
    :same_name(at, _) => "{shown[at]} is there twice. Give four different names."
    :same_heirloom(at, earlier) => "{shown[earlier]} and {shown[at]} both have {heirloom_of(names[at])} as their heirloom. Tap another letter in one of them."
  }
}

fn heirloom_of(name: Name) -> Text { name.word()[name.heirloom..=name.heirloom].upper_ascii() }

pub fn no_family(why: maker.Refusal, names: [Name]) -> Text {
  letters = listed(names.map(heirloom_of))
  match why {
    :no_word => "No everyday word has {letters}. Tap other letters to be the heirlooms."
    :no_way => "No way was found to bring {letters} together. Tap other letters, or change a name."
  }
}

pub fn trouble(found: Trouble) -> Text {
  match found {
    :bad_link => "This link can’t be used. It’s damaged, or its family breaks a rule of the game."
    :not_in_book =>
      "That family isn’t in this pattern book. The link that Share gives would add it."
    :breaks_a_rule(surname) =>
      "The {surname} family can’t be opened, since it breaks a rule of the game."
  }
}

// Says what couldn't be read of what storage holds, if anything.
pub fn damage(stored: Stored) -> Text? {
  loaded = stored.loaded
  var sentences = List<Text>()
  match loaded.unreadable {
    [] => {}
    [only] => sentences.push("The {only} quilt couldn’t be read, so it starts as new.")
    else => sentences.push(
      "The {listed(loaded.unreadable)} quilts couldn’t be read, so they start as new."
    )
  }

  for surname in loaded.altered {
    sentences.push(
      "The {surname} quilt’s save was damaged, so its patches, help or ribbon may be missing."
    )
  }

  for surname in loaded.lost {
    family = surname.map(it => "The {it} family") else "One of your families"
    sentences.push("{family} couldn’t be read, and is gone from the book unless you have its link.")
  }

  may_lack_quilts = loaded.is_garbled or stored.has_unreadable_change
  if may_lack_quilts and loaded.chest.quilts.is_empty() {
    sentences.push("Nothing that was saved could be read, so every quilt starts as new.")
  } else if may_lack_quilts {
    sentences.push("The save was damaged, so some quilts may be missing.")
  }

  if sentences.is_empty() { none } else { sentences.join(" ") }
}

pub fn judgment(births: Int, par: Int, had_help: Bool) -> Text {
  pace = if births < par {
    "{par - births} under par"
  } else if births == par {
    "right on par"
  } else {
    "{births - par} over par"
  }

  "{births} patches, {pace}, {if had_help { "with a helping hand" } else { "with no hints" }}."
}
