// A child's letters, and where each of them comes from.

pub const least_from_each = 2

// The four heirlooms are numbered as their ancestors are.
pub const heirloom_count = 4
pub type Heirloom = Int where 0 <= it < heirloom_count
pub const heirlooms: List<Heirloom> = [0, 1, 2, 3]

// An heirloom is one particular letter. Another with the same spelling is just a plain letter.
pub data Letter { byte: u8, heirloom: Heirloom? = none }

pub fn Letter.capital(self) -> Text { "{Char(@byte)}".upper_ascii() }

pub fn carries(letters: [Letter], heirloom: Int) -> Bool {
  letters.any(letter => letter.heirloom == heirloom)
}

// The heirlooms among these letters, in order.
pub fn heirlooms_in(letters: [Letter]) -> List<Heirloom> {
  heirlooms.filter(heirloom => carries(letters, heirloom))
}

// A repeated letter counts as often as both words have it.
pub fn letters_in_common(word: [u8], other: [u8]) -> Int {
  var left = other.list()
  for byte in word {
    if left.find(byte) is some(at) { left.swap_remove(at) }
  }

  other.size - left.size
}

// The letters of both parents in one row, with the first parent's before `split`. An *assignment*
// is a list that gives, for each letter of a child's word, its position in this row.
pub data Pool { letters: List<Letter>, split: Int }

pub fn Pool.new(first: [Letter], second: [Letter]) -> Pool {
  Pool { letters: first + second, split: first.size }
}

// The child's letters under an assignment, each with the heirloom that it was in its parent.
pub fn Pool.inherit(self, sources: [Int]) -> List<Letter> {
  sources.map(source => @letters[source])
}

// Each letter so far traces to a parent's letter with the same spelling, and no two share one.
spec fn begins(row: [Letter], word: [u8], sources: [Int]) -> Bool {
  sources.size <= word.size and every i in 0..sources.size {
    0 <= sources[i] < row.size
      and row[sources[i]].byte == word[i]
      and every j in 0..i { sources[j] != sources[i] }
  }
}

// The rule for a birth: every letter is traced, and each parent gives at least `least` of them.
pub spec fn is_legal(row: [Letter], split: Int, word: [u8], sources: [Int], least: Int) -> Bool {
  sources.size == word.size
    and begins(row, word, sources)
    and sources.count(source => source < split) >= least
    and sources.count(source => source >= split) >= least
}

pub spec fn Pool.allows(self, word: [u8], sources: [Int], least: Int) -> Bool {
  is_legal(@letters, @split, word, sources, least)
}

spec fn Pool.keeps(self, sources: [Int], heirloom: Int) -> Bool {
  any source in sources {
    0 <= source < @letters.size and @letters[source].heirloom == heirloom
  }
}

// How many different heirlooms an assignment passes on.
pub spec fn Pool.kept(self, sources: [Int]) -> Int {
  heirlooms.count(heirloom => @keeps(sources, heirloom))
}

fn Pool.count_kept(self, sources: [Int]) -> Int {
  proved require every source in sources { 0 <= source < @letters.size }
  claim result == @kept(sources)

  heirlooms.count(heirloom => sources.any(source => @letters[source].heirloom == heirloom))
}

// Finds the legal assignment that keeps the most heirlooms, or none if no assignment is legal.
pub fn Pool.trace(self, word: [u8], least: Int = least_from_each) -> List<Int>? {
  claim if result is some(sources) { @allows(word, sources, least) }
  claim every other: List<Int> {
    if @allows(word, other, least) { result is some(sources) and @kept(sources) >= @kept(other) }
  }

  @best_completion(word, [], least)
}

// Tries every way to trace the rest of the word, but only one of those that differ just by twins.
// Only a repeated letter gives a choice, so a real word seldom has more than a handful.
fn Pool.best_completion(self, word: [u8], chosen: [Int], least: Int) -> List<Int>? {
  proved require begins(@letters, word, chosen)
  claim if result is some(sources) { @allows(word, sources, least) }
  claim every other: List<Int> {
    if @allows(word, other, least) and extends(other, chosen) {
      result is some(sources) and @kept(sources) >= @kept(other)
    }
  }

  if chosen.size == word.size {
    from_first = chosen.count(source => source < @split)
    from_second = chosen.count(source => source >= @split)
    return if from_first >= least and from_second >= least { chosen } else { none }
  }

  var best: List<Int>? = none
  for source in 0..@letters.size {
    // `best` is as good as any legal assignment that takes this letter from an earlier source.
    invariant every other: List<Int> {
      if @allows(word, other, least) and extends(other, chosen) and other[chosen.size] < source {
        best is some(sources) and @kept(sources) >= @kept(other)
      }
    }

    if @letters[source].byte != word[chosen.size] or chosen.has(source) { continue }
    if @spare_twin(source, chosen) is some(twin) {
      prove every other: List<Int> {
        if @allows(word, other, least) and extends(other, chosen) and other[chosen.size] == source {
          best is some(sources) and @kept(sources) >= @kept(other)
        }
      } by {
        twins_can_swap(self, word, other, least, chosen, source, twin)
      }

      continue
    }

    found = @best_completion(word, chosen + [source], least) else continue
    if best is some(so_far) and @count_kept(so_far) >= @count_kept(found) { continue }
    best = found
  }

  best
}

// An earlier letter of the same parent that's just like this one, and hasn't been used. Without
// this, a made family's name that repeats a letter nine times would take seconds to trace from.
fn Pool.spare_twin(self, source: Int, chosen: [Int]) -> Int? {
  claim if result is some(twin) {
    twin < source and @are_twins(twin, source) and not chosen.has(twin)
  }

  for twin in 0..source {
    if @are_twins(twin, source) and not chosen.has(twin) { return twin }
  }

  none
}

fn Pool.are_twins(self, a: Int, b: Int) -> Bool {
  @letters[a] == @letters[b] and (a < @split) == (b < @split)
}

spec fn swapped(sources: [Int], a: Int, b: Int) -> [Int] {
  sources.map(source => if source == a { b } else if source == b { a } else { source })
}

// An assignment that takes a letter next is no better than one that takes its twin.
proof fn twins_can_swap(
  pool: Pool,
  word: [u8],
  other: [Int],
  least: Int,
  chosen: [Int],
  source: Int,
  twin: Int,
) {
  require 0 <= twin < source < pool.letters.size and pool.are_twins(twin, source)
  require not chosen.has(twin) and not chosen.has(source)
  require pool.allows(word, other, least) and extends(other, chosen)
  require other.get(chosen.size) == source

  spec mirror = swapped(other, source, twin)
  claim pool.allows(word, mirror, least) and extends(mirror, chosen)
  claim mirror[chosen.size] == twin and pool.kept(mirror) == pool.kept(other)
}

spec fn extends(sources: [Int], start: [Int]) -> Bool {
  start.size <= sources.size and every i in 0..start.size { sources[i] == start[i] }
}
