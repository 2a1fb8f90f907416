import ../rules/samples { alders, book_pattern, game_after, grown, played, rejoined }
import ./layout { arrange }

test "each thread joins two letters that are the same" (couples: [(u8, u8)]) {
  family = grown(couples)
  found = threads(family, arrange(family, 6))
  expect found.size == family.people[10..].sum(child => child.word.size)

  for thread in found {
    letter = family.people[thread.from.person].letters[thread.from.position]
    expect letter == family.people[thread.to.person].letters[thread.to.position]
    expect letter.heirloom == thread.heirloom
  }
}

// Follows the threads up from a letter, and returns each stitch on the way, with the oldest first.
fn followed(sewn: [Thread], stitch: Stitch) -> List<Stitch> {
  thread = sewn.first_where(it => it.to == stitch) else return [stitch]
  followed(sewn, thread.from) + [stitch]
}

// Points all along a path, which are worked out from its text, as a browser would.
fn points_on(path: Str) -> List<Point> {
  var points = List<Point>()
  for command in path.replace(" C", "|C").replace(" V", "|V").split('|') {
    numbers = command[1..].words().list().map(it => it.to_float() else panic("{it} in {path}"))
    from = points.last() else Point { x: numbers[0], y: numbers[1] }
    for step in 0..=60 {
      (t, u) = (F64(step) / 60.0, 1.0 - F64(step) / 60.0)
      points.push(match numbers {
        [y] => Point { x: from.x, y: u * from.y + t * y }
        [x1, y1, x2, y2, x, y] => Point {
          x: u * u * u * from.x + 3.0 * u * t * (u * x1 + t * x2) + t * t * t * x,
          y: u * u * u * from.y + 3.0 * u * t * (u * y1 + t * y2) + t * t * t * y,
        }
        else => from
      })
    }
  }

  points
}

// The words whose labels a thread would touch if it were as thick as an heirloom's, from the top.
fn words_touched(thread: Thread, family: Family, layout: Layout) -> List<Text> {
  points = points_on(thread.path)
  touched = layout.places.keys().filter(id => {
    patch = corner(layout.places[id])
    reach = label_width(family.people[id].word.size) / 2.0 + 4.75
    points.any(it => (it.x - patch.x - 80.0).abs() < reach and (it.y - patch.y - 80.0).abs() < 21.0)
  })

  touched.sorted_by(id => layout.places[id].row).map(id => family.people[id].word)
}

fn expect_threaded(family: Family, columns: Int) {
  layout = arrange(family, columns)
  sewn = threads(family, layout)
  expect sewn.size == family.people[10..].sum(child => child.word.size)
  expect Set.of(sewn.map(it => it.to)).size == sewn.size
  expect Set.of(sewn.map(it => (it.to.person, it.from))).size == sewn.size

  for thread in sewn {
    (parent, child) = (family.people[thread.from.person], family.people[thread.to.person])
    expect child.birth() is some(birth) and [birth.first, birth.second].has(thread.from.person)
    expect parent.letters[thread.from.position] == child.letters[thread.to.position]
    expect thread.heirloom == child.letters[thread.to.position].heirloom

    (from, to) = (middle_of(thread.from, family, layout), middle_of(thread.to, family, layout))
    expect thread.path.starts_with("M{from.x.to_fixed(1)} {from.y} ")
    expect thread.path.ends_with(" {to.x.to_fixed(1)} {to.y}")
    expect words_touched(thread, family, layout) == [parent.word, child.word]
  }

  // Every heirloom on the quilt leads back to its ancestor, and goes on to a child or hangs loose.
  loose = loose_ends(family, layout, sewn)
  for id, person in family.people {
    for position, letter in person.letters {
      stitch = Stitch { person: id, position }
      is_passed_on = sewn.any(it => it.from == stitch)
      hanging = loose.filter(it => it.from == stitch).map(it => it.heirloom)
      expect hanging == if letter.heirloom is none or is_passed_on { [] } else { [letter.heirloom] }
      heirloom = letter.heirloom else continue
      expect followed(sewn, stitch)[0].person == heirloom
    }

    // The line of descent that's told is the one that's drawn.
    for heirloom in person.heirlooms() {
      position = person.letters.find_where(it => it.heirloom == heirloom) else panic("it's carried")
      expect family.descent(id, heirloom)
        == followed(sewn, Stitch { person: id, position }).map(it => it.person)
    }
  }
}

test "in a whole game, the threads follow each heirloom from its ancestor" (
  seed: u32,
  is_wide: Bool,
) {
  set_time_limit(120s)
  expect_threaded(played(seed).family, if is_wide { 6 } else { 4 })
}

test "an heirloom that comes down both sides has a thread from each" {
  family = rejoined().family
  expect_threaded(family, 6)
  arriving =
    threads(family, arrange(family, 6)).filter(it => it.to.person == 15 and it.heirloom == 0)
  expect arriving.map(it => it.from.person) == [13, 14]
}

test "an heirloom hangs loose until a child takes it up" {
  var family = alders()
  family.sew(0, 1, "crate")
  layout = arrange(family, 6)
  ends = loose_ends(family, layout, threads(family, layout))
  expect ends.map(end => (end.from.person, end.from.position)) == [(1, 0), (2, 2), (3, 0), (10, 0)]
}

test "P goes from PONY to NEPHEW without touching GROVE" {
  births = "1 2 awhile, 0 2 plow, 7 10 shadow, 4 10 where, 0 13 nephew, 5 11 prowl"
  family = game_after(book_pattern("Yarrow"), births).family
  columns = each(4, 6)
  layout = arrange(family, columns)
  to_p = threads(family, layout).filter(it => it.to.person == 14 and it.heirloom == 0)
  expect to_p.map(it => words_touched(it, family, layout)) == [["pony", "nephew"]]
  expect_threaded(family, columns)
}

test "threads find their way between rows that are full of long words" {
  var family = alders()
  for _ in 0..8 { family.sew(0, 1, "teachers") }
  expect_threaded(family, each(4, 6))
}
