import ./patterns { Pattern }
import ./planner

const first_names: Str = embed "words/first_names.txt"

fn first_accepted(names: [Name]) -> Pattern? {
  words = legends(names)
  for attempt in 0..most_attempts {
    if proposal(" Bell ", names, words, attempt).pattern() is some(pattern) { return pattern }
  }

  none
}

fn marked(ancestors: Str) -> List<Name> { ancestors.split(' ').list().map(Name.from_marked) }

// Goes by the rules in README.md, and follows the plan without the help of `follow_plan`.
fn expect_sound(pattern: Pattern, names: [Name]) {
  var family = pattern.start()
  expect pattern.surname == "Bell" and Set.of(family.people.map(it => it.word)).size == 10
  expect family.people[4..].all(it => dictionary.everyday.has(it.word))
  for id, name in names {
    expect family.people[id].word == name.typed.lower_ascii()
    expect family.people[id].letters[name.heirloom].heirloom == id
  }

  while planner.plan(family, pattern.legend) is some(plan) {
    family.sew(plan.next.first, plan.next.second, plan.next.word)
  }

  expect family.is_finished() and family.births() == pattern.par()
  expect family.people.last()?.word == pattern.legend and dictionary.everyday.has(pattern.legend)
}

test "short, long and awkward names make a family that the plan finishes at par" {
  set_time_limit(120s)
  names = marked(
    each(
      "Rose Walter Edith Frank",
      "aNn Tom Eva margAret",
      "juNe quInn xavieR zoE",
      "Xavier Jack Bob Kim",
      "Anastasia Henrietta Genevieve Christina",
      "Aaa Bbb Ccc Ddd",
    )
  )

  expect_sound(first_accepted(names) else panic("there's a way"), names)
}

expect legends(marked("June Quinn Xavier Zoe")) == []
expect legends(marked("Xavier Jack Bob Kim")) == ["jukebox"]

// Four first names that may make a family, and whose heirlooms some everyday word has.
fn drawn(edit rng: Rng, is_tapped: Bool) -> List<Name> {
  var all = first_names.words().list()
  loop {
    rng.shuffle(edit all)
    names = all[..4].map(typed => {
      Name { typed, heirloom: if is_tapped { rng.below(typed.size) } else { 0 } }
    })

    if founders.faults("Bell", names).is_empty() and not legends(names).is_empty() { return names }
  }
}

test "at least nine in ten families of ordinary first names are accepted" {
  set_time_limit(240s)
  is_tapped = each(false, true)
  var rng = random.new(7), accepted = 0
  for _ in 0..20 {
    names = drawn(edit rng, is_tapped)
    expect_sound(first_accepted(names) else continue, names)
    accepted += 1
  }

  expect accepted >= 18
}
