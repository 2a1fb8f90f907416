import ../rules/samples { alders, grown, played, rejoined }
import ./layout { arrange }

test "each thread joins two letters that are the same" (couples: [(u8, u8)]) {
  family = grown(couples)
  found = threads(family, arrange(family, 6))
  expect found.size == family.people[10..].sum(child => child.word.size)

  for thread in found {
    letter = family.people[thread.from.person].letters[thread.from.position]
    expect letter == family.people[thread.to.person].letters[thread.to.position]
    expect letter.heirloom == thread.heirloom
  }
}

// Follows the threads up from a letter, and returns each stitch on the way, with the oldest first.
fn followed(sewn: [Thread], stitch: Stitch) -> List<Stitch> {
  thread = sewn.first_where(it => it.to == stitch) else return [stitch]
  followed(sewn, thread.from) + [stitch]
}

fn expect_threaded(family: Family, columns: Int) {
  layout = arrange(family, columns)
  sewn = threads(family, layout)
  expect sewn.size == family.people[10..].sum(child => child.word.size)
  expect Set.of(sewn.map(it => it.to)).size == sewn.size
  expect Set.of(sewn.map(it => (it.to.person, it.from))).size == sewn.size

  for thread in sewn {
    (parent, child) = (family.people[thread.from.person], family.people[thread.to.person])
    expect child.birth() is some(birth) and [birth.first, birth.second].has(thread.from.person)
    expect parent.letters[thread.from.position] == child.letters[thread.to.position]
    expect thread.heirloom == child.letters[thread.to.position].heirloom

    (from, to) = (middle_of(thread.from, family, layout), middle_of(thread.to, family, layout))
    expect thread.path.starts_with("M{from.x.to_fixed(1)} {from.y} ")
    expect thread.path.ends_with(" {to.x.to_fixed(1)} {to.y}")
  }

  // Every heirloom on the quilt leads back to its ancestor, and goes on to a child or hangs loose.
  loose = loose_ends(family, layout, sewn)
  for id, person in family.people {
    for position, letter in person.letters {
      stitch = Stitch { person: id, position }
      is_passed_on = sewn.any(it => it.from == stitch)
      hanging = loose.filter(it => it.from == stitch).map(it => it.heirloom)
      expect hanging == if letter.heirloom is none or is_passed_on { [] } else { [letter.heirloom] }
      heirloom = letter.heirloom else continue
      expect followed(sewn, stitch)[0].person == heirloom
    }

    // The line of descent that's told is the one that's drawn.
    for heirloom in person.heirlooms() {
      position = person.letters.find_where(it => it.heirloom == heirloom) else panic("it's carried")
      expect family.descent(id, heirloom)
        == followed(sewn, Stitch { person: id, position }).map(it => it.person)
    }
  }
}

test "in a whole game, the threads follow each heirloom from its ancestor" (
  seed: u32,
  is_wide: Bool,
) {
  set_time_limit(120s)
  expect_threaded(played(seed).family, if is_wide { 6 } else { 4 })
}

test "an heirloom that comes down both sides has a thread from each" {
  family = rejoined().family
  expect_threaded(family, 6)
  arriving =
    threads(family, arrange(family, 6)).filter(it => it.to.person == 15 and it.heirloom == 0)
  expect arriving.map(it => it.from.person) == [13, 14]
}

test "an heirloom hangs loose until a child takes it up" {
  var family = alders()
  family.sew(0, 1, "crate")
  layout = arrange(family, 6)
  ends = loose_ends(family, layout, threads(family, layout))
  expect ends.map(end => (end.from.person, end.from.position)) == [(1, 0), (2, 2), (3, 0), (10, 0)]
}
