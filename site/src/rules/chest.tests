import ./patterns
import ./samples { grown }

test "a family that's saved comes back the same" (couples: [(u8, u8)]) {
  family = grown(couples)
  expect Progress { births: family.steps() }.replay(patterns.all[0]) == family
}

test "a saved birth that breaks a rule is dropped, with all that follow it" {
  chair = Step { first: 0, second: 1, word: "chair" }
  with_parent = Step { first: 10, second: 0, word: "price" }
  money = Step { first: 2, second: 3, word: "money" }
  expect Progress { births: [chair, with_parent, money] }.replay(patterns.all[0]).steps() == [chair]
}

test "the next pattern skips those with ribbons, and goes round until there are none" {
  var chest = Chest {}
  for pattern in patterns.all[1..] { chest.quilts[pattern.surname] = Progress { best: :white } }
  expect chest.next_unwon(patterns.all[5])?.surname == "Alder"
  expect chest.next_unwon(patterns.all[0]) is none
}
