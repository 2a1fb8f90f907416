import ../rules/samples { alders, grown, played }

test "a child sits between its parents, and a newcomer beside whoever they marry" {
  var family = alders()
  family.sew(0, 1, "chair")
  family.sew(5, 3, "bakery")
  places = arrange(family, 6).places
  expect places[0] == Place { row: 0, column: 2 } and places[1] == Place { row: 0, column: 4 }
  expect places[10] == Place { row: 1, column: 3 }
  expect places[5] == Place { row: 0, column: 10 } and places[11] == Place { row: 1, column: 9 }
  expect not places.has(4)
}

fn expect_orderly(family: Family, columns: Int) {
  layout = arrange(family, columns)
  places = layout.places.values()
  expect Set.of(places).size == places.size

  for id, place in layout.places {
    expect 0 <= place.column <= 2 * columns - 2 and place.column % 2 == place.row % 2
    expect place.row < layout.rows() and not layout.spare().has(place)
    birth = family.people[id].birth() else continue
    expect place.row > max(layout.places[birth.first].row, layout.places[birth.second].row)
  }
}

test "patches stay on the quilt, apart, and below their parents" (
  couples: [(u8, u8)],
  is_wide: Bool,
) {
  expect_orderly(grown(couples), if is_wide { 6 } else { 4 })
}

test "so do those of a whole game, which has a patch for all but the waiting newcomers" (
  seed: u32,
) {
  set_time_limit(120s)
  family = played(seed).family
  for columns in [4, 6] {
    expect_orderly(family, columns)
    shown = arrange(family, columns).places.keys()
    expect (shown + family.waiting()).sorted() == List.filled_by(family.people.size, id => id)
  }
}
