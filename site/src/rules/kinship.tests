import ./family { Family }
import ./samples { begun, rejoined }

// Everyone who is just this many steps above a person, found by asking who their parents are.
fn elders(family: Family, id: Int, steps: Int) -> List<Int> {
  if steps == 0 { return [id] }
  birth = family.people[id].birth() else return []
  elders(family, birth.first, steps - 1) + elders(family, birth.second, steps - 1)
}

// What each relation means, as the steps that each of the two takes up to someone they share.
table ways_to_be(how: Kinship) -> List<(Int, Int)> {
  :same_person => [(0, 0)]
  :parent      => [(0, 1)]
  :direct_line => [(0, 2), (0, 3), (0, 4), (0, 5), (0, 6), (0, 7), (0, 8)]
  :siblings    => [(1, 1)]
  :aunt        => [(1, 2)]
  :great_aunt  => [(1, 3)]
  :cousins     => [(2, 2)]
}

fn are(family: Family, how: Kinship, a: Int, b: Int) -> Bool {
  ways_to_be(how).any(((near, far)) => {
    elders(family, a, near).any(elder => elders(family, b, far).has(elder))
      or elders(family, b, near).any(elder => elders(family, a, far).has(elder))
  })
}

fn expect_true_relations(family: Family) {
  for a, one in family.people {
    for b, other in family.people {
      true_ones = Kinship.all.filter(how => are(family, how, a, b))
      match between(one.lineage, other.lineage) {
        some(how) => expect true_ones.has(how)
        none => expect true_ones.is_empty()
      }
    }
  }
}

test "any two people who are told how they're related really are, and nobody else is close" (
  seed: u32,
) {
  set_time_limit(120s)
  expect_true_relations(begun(seed, 8).family)
}

test "so are those whose branches have joined again" { expect_true_relations(rejoined().family) }
