import ./samples { alders }

test "the plan builds on children that the player chose" {
  var family = alders()
  family.sew(0, 1, "rich")
  expect plan(family, "chimney")?.births == 2
  family.sew(2, 3, "money")
  expect plan(family, "chimney")
    == Plan { next: Step { first: 10, second: 11, word: "chimney" }, births: 1 }
}

test "the plan passes over a child who has lost the heirlooms" {
  var family = alders()
  family.sew(0, 1, "spear")
  found = plan(family, "chimney") else panic("there's a way")
  expect found.births == 3 and found.next.first != 10 and found.next.second != 10
}

test "there's no plan without enough cloth" {
  var family = alders()
  for _ in 0..5 { family.sew(0, 1, "spear") }
  expect plan(family, "chimney")?.births == 3
  family.sew(0, 1, "spear")
  expect plan(family, "chimney") is none
}
