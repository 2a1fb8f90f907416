import ../rules/samples { alders, grown }
import ./layout { arrange }

test "each thread joins two letters that are the same" (couples: [(u8, u8)]) {
  family = grown(couples)
  found = threads(family, arrange(family, 6))
  expect found.size == family.people[10..].sum(child => child.word.size)

  for thread in found {
    letter = family.people[thread.from.person].letters[thread.from.position]
    expect letter == family.people[thread.to.person].letters[thread.to.position]
    expect letter.heirloom == thread.heirloom
  }
}

test "an heirloom hangs loose until a child takes it up" {
  var family = alders()
  family.sew(0, 1, "crate")
  layout = arrange(family, 6)
  ends = loose_ends(family, layout, threads(family, layout))
  expect ends.map(end => (end.from.person, end.from.position)) == [(1, 0), (2, 2), (3, 0), (10, 0)]
}
