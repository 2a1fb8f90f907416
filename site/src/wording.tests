import ./rules/samples

expect listed([]) == "" and listed(["A"]) == "A" and listed(["A", "B", "C"]) == "A, B and C"
expect judgment(4, 5, false) == "4 patches, 1 under par, with no hints."

test "a couple's prospects are worded for none, one and many" {
  (nothing, one) = (List<Text>(), ["word"].map(word => Text(word)))
  expect prospects(Brood { keepers: nothing, others: nothing }, true)
    == "These two can’t spell any word."
  expect prospects(Brood { keepers: one, others: nothing }, false) == "1 possible word."
  expect prospects(Brood { keepers: one, others: one }, true)
    == "2 possible words, and 1 keeps every heirloom."
  expect prospects(Brood { keepers: nothing, others: one }, true)
    == "1 possible word, but none keeps every heirloom."
}

test "each heirloom that would be lost later is named, with its child" {
  var family = samples.alders()
  family.sew(0, 1, "chair")
  family.sew(2, 3, "money")
  losses = [(0, 11), (1, 10), (3, 11)].map(((heirloom, child)) => {
    Loss { heirloom: Heirloom(heirloom), child }
  })

  expect later_losses(family, losses) == "Later, CHAIR would lose H, and MONEY would lose C and Y."
  expect later_losses(family, []) is none
}
