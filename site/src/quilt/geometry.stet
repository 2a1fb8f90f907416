// The quilt's measurements, and the paths of its threads, in the drawing's own units.
import ../rules/family { Family }
import ../rules/letters { Heirloom }
import ./lanes { Lanes }
import ./layout { Layout, Place }

pub const patch_size = 160.0
pub const label_height = 42.0
const widest_word = 132.0
const widest_letter = 26.0

// A thread is straight for this far above and below the middle of a row that it only passes.
const straight_reach = label_height / 2.0 + 4.0

pub data Point { x: F64, y: F64 }

// One letter of one person.
pub data Stitch { person: Int, position: Int }

// A thread runs from a parent's letter to the child's letter that it became.
pub data Thread { from: Stitch, key to: Stitch, heirloom: Heirloom?, path: Text }

pub fn corner(place: Place) -> Point {
  Point { x: F64(place.column) * patch_size / 2.0, y: F64(place.row) * patch_size }
}

pub fn letter_width(word_size: Int) -> F64 { min(widest_letter, widest_word / F64(word_size)) }

pub fn label_width(word_size: Int) -> F64 { letter_width(word_size) * F64(word_size) + 16.0 }

// The middle of a letter, from the left edge of its patch.
pub fn letter_x(position: Int, word_size: Int) -> F64 {
  patch_size / 2.0 + (F64(position) - F64(word_size - 1) / 2.0) * letter_width(word_size)
}

pub fn middle_of(stitch: Stitch, family: Family, layout: Layout) -> Point {
  patch = corner(layout.places[stitch.person])
  word_size = family.people[stitch.person].word.size
  Point { x: patch.x + letter_x(stitch.position, word_size), y: patch.y + patch_size / 2.0 }
}

// A thread for every letter of every child.
pub fn threads(family: Family, layout: Layout) -> List<Thread> {
  var found = List<Thread>(), free = Lanes(family, layout)
  for id, child in family.people {
    birth = child.birth() else continue
    split = family.people[birth.first].letters.size
    for position, source in birth.sources {
      from = if source < split {
        Stitch { person: birth.first, position: source }
      } else {
        Stitch { person: birth.second, position: source - split }
      }

      to = Stitch { person: id, position }
      heirloom = child.letters[position].heirloom
      (start, end) = (middle_of(from, family, layout), middle_of(to, family, layout))
      passed = free.lay(
        layout.places[from.person].row,
        start.x,
        layout.places[id].row,
        end.x,
        is_heirloom: heirloom is not none,
      )

      found.push(Thread { from, to, heirloom, path: curve(start, end, passed) })
    }
  }

  found
}

// It leaves and arrives upright, so that it's clear which letter it belongs to. `passed` has where
// it crosses each row on the way.
pub fn curve(from: Point, to: Point, passed: [F64] = []) -> Text {
  var path = "M{from.x.to_fixed(1)} {from.y}", at = from
  for row, x in passed {
    middle = from.y + F64(row + 1) * patch_size
    path += bend(at, Point { x, y: middle - straight_reach })
    at = Point { x, y: middle + straight_reach }
    path += " V{at.y}"
  }

  path + bend(at, to)
}

fn bend(from: Point, to: Point) -> Text {
  pull = (to.y - from.y) * 0.62
  (x1, x2) = (from.x.to_fixed(1), to.x.to_fixed(1))
  " C{x1} {(from.y + pull).to_fixed(1)} {x2} {(to.y - pull).to_fixed(1)} {x2} {to.y}"
}

// The end of each heirloom's thread that no child has taken up hangs loose.
pub fn loose_ends(family: Family, layout: Layout, sewn: [Thread]) -> List<Thread> {
  var found = List<Thread>()
  for id, _ in layout.places {
    for position, letter in family.people[id].letters {
      stitch = Stitch { person: id, position }
      if letter.heirloom is none or sewn.any(thread => thread.from == stitch) { continue }
      start = middle_of(stitch, family, layout)
      path = "M{start.x.to_fixed(1)} {start.y} v22 c0 16 -11 20 -8 32 s14 10 11 22"
      found.push(Thread { from: stitch, to: stitch, heirloom: letter.heirloom, path })
    }
  }

  found
}
