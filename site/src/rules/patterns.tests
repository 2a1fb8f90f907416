import ./dictionary
import ./planner

test "every pattern starts from ten different words, and its legend has all four treasures" {
  for pattern in all {
    people = pattern.start().people
    expect Set.of(people.map(person => person.word)).size == 10
    expect people.all(person => dictionary.has(person.word))
    expect dictionary.has(pattern.legend)

    treasures = pattern.ancestors.bytes.filter(byte => byte is 'A'..='Z').lower_ascii()
    expect treasures.size == 4 and Set.of(treasures).size == 4
    expect treasures.all(byte => pattern.legend.bytes.has(byte))
  }

  expect Set.of(all.map(pattern => pattern.surname)).size == all.size
}

test "following the planner finishes every pattern at par" {
  pattern = all[each(0..24)]
  var family = pattern.start()
  while planner.plan(family, pattern.legend) is some(plan) {
    family.sew(plan.next.first, plan.next.second, plan.next.word)
  }

  expect family.is_finished() and family.births() == pattern.par()
  expect family.people.last()?.word == pattern.legend
}

expect all.size == 24
expect find("alder")?.legend == "chimney" and find("Nobody") is none

test "a legend needs a newcomer's letters in every chapter but the first" {
  for pattern in all {
    shared = letters.letters_in_common(pattern.legend, pattern.ancestors.lower_ascii())
    expect (shared == pattern.legend.size) == (pattern.source == :book(:crib))
  }
}

test "every ancestor has one capital, and that letter alone is its heirloom" {
  for pattern in all {
    shown = pattern.start().people.map(person => {
      person.letters
        .map(letter => if letter.heirloom is none { letter.byte } else { letter.byte - 32 })
        .utf8_lossy()
    })

    expect shown.join(" ") == "{pattern.ancestors} {pattern.newcomers}"
  }
}

test "the heirloom is the marked letter, and not an earlier one with its spelling" {
  family = Pattern { ..all[0], ancestors: "lilaC cocOa kayaK leveL" }.start()
  places =
    family.people[..4].map(it => it.letters.find_where(letter => letter.heirloom is not none))
  expect places == [some(4), some(3), some(4), some(4)]
}
