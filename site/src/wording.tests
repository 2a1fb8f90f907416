import ./rules/samples

expect listed([]) == "" and listed(["A"]) == "A" and listed(["A", "B", "C"]) == "A, B and C"
expect judgment(4, 5, false) == "4 patches, 1 under par, with no hints."

test "a couple's prospects are worded for none, one and many" {
  (nothing, one) = (List<Text>(), ["word"].map(word => Text(word)))
  expect prospects(Brood { keepers: nothing, others: nothing, is_heirloom_at_stake: true })
    == "These two can’t spell any word."
  expect prospects(Brood { keepers: one, others: nothing, is_heirloom_at_stake: false })
    == "1 possible word."
  expect prospects(Brood { keepers: one, others: one, is_heirloom_at_stake: true })
    == "2 possible words, and 1 keeps every heirloom."
  expect prospects(Brood { keepers: nothing, others: one, is_heirloom_at_stake: true })
    == "1 possible word, but none keeps every heirloom."
}

test "an early finish follows the count, which then only speaks of keepers if there are some" {
  family = samples.alders()
  early = "All four heirlooms can come together here once the later patches are unpicked."
  brood = Brood { others: ["word"], is_heirloom_at_stake: true }
  expect respelling_prospects(family, 10, Choices { brood })
    == "1 possible word, but none keeps every heirloom."
  expect respelling_prospects(family, 10, Choices { brood, early_heir: 10 })
    == "1 possible word. {early}"

  kept = Brood { ..brood, keepers: ["ward"] }
  expect respelling_prospects(family, 10, Choices { brood: kept, early_heir: 10 })
    == "2 possible words, and 1 keeps every heirloom. {early}"
}

test "each heirloom that would be lost later is named, with its child" {
  var family = samples.alders()
  family.sew(0, 1, "chair")
  family.sew(2, 3, "money")
  losses = [(0, 11), (1, 10), (3, 11)].map(((heirloom, child)) => {
    Loss { heirloom: Heirloom(heirloom), child }
  })

  expect later_losses(family, losses) == "Later, CHAIR would lose H, and MONEY would lose C and Y."
  expect later_losses(family, []) is none
}
