// Where a thread crosses the rows between a parent and its child. It never goes under a word, which
// it would seem to enter. It keeps off other people's patches and other threads if that's not far.
import ../rules/family { Family }
import ./geometry { corner, label_width, patch_size }
import ./layout { Layout }

// There's a lane on every seam, and even the widest label leaves that one clear.
const lane_width = 4.0
const clearance = 5.5

// These run over the border on each side, and ease the crush when a row is full.
const outer_lanes = 5

// How far out of its way a thread goes to avoid each of these.
const patch_toll = 70.0
const plain_thread_toll = 30.0
const heirloom_thread_toll = 150.0

// For each row, what it costs to take each lane, or none where there's a word.
pub type Lanes { tolls: List<List<F64?>> }

pub fn Lanes.new(family: Family, layout: Layout) -> Lanes {
  count = (F64(layout.columns) * patch_size / lane_width).to_int() else panic("it's a small number")
  var tolls = List.filled(layout.rows(), List.filled(count + 1 + 2 * outer_lanes, some(0.0)))
  for id, place in layout.places {
    middle = corner(place).x + patch_size / 2.0
    reach = label_width(family.people[id].word.size) / 2.0 + clearance
    for lane, edit toll in tolls[place.row] {
      distance = (x_of(lane) - middle).abs()
      if distance < reach {
        toll = none
      } else if distance < patch_size / 2.0 + 2.0 * clearance {
        toll = toll.map(_ => patch_toll)
      }
    }
  }

  Lanes { tolls }
}

fn x_of(lane: Int) -> F64 { F64(lane - outer_lanes) * lane_width }

// Takes a lane in each row between these two, and returns where they are.
pub fn Lanes.lay(
  edit self,
  from_row: Int,
  from_x: F64,
  to_row: Int,
  to_x: F64,
  is_heirloom: Bool,
) -> List<F64> {
  (added, reach) = if is_heirloom { (heirloom_thread_toll, 2) } else { (plain_thread_toll, 1) }

  var passed = List<F64>()
  for row in from_row + 1..to_row {
    above = passed.last() else from_x
    taken = cheapest(@tolls[row], above + (to_x - above) / F64(to_row - row + 1))
    passed.push(x_of(taken))
    for lane, edit toll in @tolls[row] {
      if (lane - taken).abs() <= reach { toll = toll.map(it => it + added) }
    }
  }

  passed
}

fn cheapest(tolls: [F64?], straight_x: F64) -> Int {
  open = List
    .filled_by(tolls.size, lane => lane)
    .filter_map(lane => (lane, try tolls[lane] + (x_of(lane) - straight_x).abs()))
  open.min_by(((_, cost)) => cost)?.0 else panic("the seams are clear")
}
