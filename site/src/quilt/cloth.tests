import ../rules/samples { alders }

test "a patch wears the colors of its heirlooms, and calico if it has none" {
  var family = alders()
  family.sew(2, 3, "money")
  family.sew(2, 3, "manor")
  family.sew(2, 3, "loan")
  expect design_for(family.people[10]).quarters == [:marigold, :fern, :marigold, :fern]
  expect design_for(family.people[11]).quarters == [:marigold, :marigold, :marigold, :marigold]
  expect design_for(family.people[12]).quarters.all(fabric => Int(fabric) >= 4)
}
