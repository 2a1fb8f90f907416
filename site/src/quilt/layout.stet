// Where each patch goes. The rows are offset like bricks, so that a child can sit between its
// parents, and a patch never moves once it's sewn.
import ../rules/family { Family }
import ../rules/letters { heirloom_count }

const least_rows = 4

// `column` counts half patches from the left edge. It's even in even rows, and odd in odd rows.
pub data Place { row: Int, column: Int }

// `places` has everyone on the quilt by id, which leaves out newcomers who haven't married in.
pub data Layout { columns: Int, places: Map<Int, Place> }

pub fn arrange(family: Family, columns: Int) -> Layout {
  require columns >= heirloom_count and columns % 2 == 0

  var layout = Layout { columns, places: Map() }
  for id in 0..heirloom_count {
    layout.places[id] = Place { row: 0, column: columns - heirloom_count + 2 * id }
  }

  for id, person in family.people {
    birth = person.birth() else continue
    layout.marry_in(birth.first, birth.second)
    layout.marry_in(birth.second, birth.first)

    (first, second) = (layout.places[birth.first], layout.places[birth.second])
    row = max(first.row, second.row) + 1
    layout.places[id] = layout.nearest_free(row, first.column, second.column)
  }

  layout
}

fn Layout.marry_in(edit self, id: Int, spouse: Int) {
  if @places.has(id) { return }
  beside = @places[spouse]
  @places[id] = @nearest_free(beside.row, beside.column, beside.column)
}

// The free place in this row that's closest to halfway between two columns, or one further down if
// the row is full.
fn Layout.nearest_free(self, row: Int, one: Int, other: Int) -> Place {
  free = @row_of_places(row).filter(place => @is_whole(place) and @is_free(place))
  middle = @columns - 1

  // A tie goes outward, which leaves the middle for the generations to come.
  closest = free.min_by(place => {
    ((2 * place.column - one - other).abs(), -(place.column - middle).abs())
  })

  closest else @nearest_free(row + 1, one, other)
}

// An odd row begins and ends with a place that's half off the edge.
fn Layout.row_of_places(self, row: Int) -> List<Place> {
  offset = row % 2
  List.filled_by(@columns + offset, i => Place { row, column: 2 * i - offset })
}

fn Layout.is_whole(self, place: Place) -> Bool { 0 <= place.column <= 2 * (@columns - 1) }

fn Layout.is_free(self, place: Place) -> Bool { not @places.any((_, taken) => taken == place) }

pub fn Layout.rows(self) -> Int {
  max(least_rows, (@places.map((_, place) => place.row).max() else 0) + 1)
}

// The places that nobody has, which are filled with plain cloth.
pub fn Layout.spare(self) -> List<Place> {
  List
    .filled_by(@rows(), row => @row_of_places(row))
    .flat_map(row => row.filter(place => @is_free(place)))
}
