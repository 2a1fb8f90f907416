expect listed([]) == "" and listed(["A"]) == "A" and listed(["A", "B", "C"]) == "A, B and C"
expect judgment(4, 5, false) == "4 patches, 1 under par, with no hints."

test "a couple's prospects are worded for none, one and many" {
  (nothing, one) = (List<Text>(), ["word"].map(word => Text(word)))
  expect prospects(Brood { keepers: nothing, others: nothing }, true)
    == "These two can’t spell any word."
  expect prospects(Brood { keepers: one, others: nothing }, false) == "1 possible word."
  expect prospects(Brood { keepers: one, others: one }, true)
    == "2 possible words, and 1 keeps every heirloom."
  expect prospects(Brood { keepers: nothing, others: one }, true)
    == "1 possible word, but none keeps every heirloom."
}
