// Makes a parent from a word in which each capital is an heirloom: J, K, X or Z.
fn parent(word: Str) -> List<Letter> {
  word.bytes.map(byte => Letter {
    byte: if byte is 'A'..='Z' { byte + 32 } else { byte },
    heirloom: "JKXZ".bytes.find(byte).map(at => Heirloom(at)),
  })
}

fn trace(first: Str, second: Str, word: Str) -> List<Int>? {
  Pool(parent(first), parent(second)).trace(word)
}

fn kept(first: Str, second: Str, word: Str) -> List<Heirloom>? {
  pool = Pool(parent(first), parent(second))
  heirlooms_in(pool.inherit(try pool.trace(word)))
}

test "each letter comes from its own letter in a parent" {
  expect trace("Jolt", "Kite", "joke") == [0, 1, 4, 7]
  expect trace("Jolt", "Kite", "totter") is none
  expect trace("Jolt", "Kite", "toilet") == [3, 1, 5, 2, 7, 6]
  expect trace("Jolt", "Kite", "tool") is none
}

test "each parent has to give two letters" {
  expect trace("Jolt", "Kite", "like") is none
  expect trace("Jolt", "Kite", "jolt") is none
  expect trace("Kite", "Jolt", "like") is none
}

test "a shared letter goes to the side that needs it" {
  expect trace("Jolt", "Kite", "kilt") == [4, 5, 2, 3]
  expect trace("Kite", "Jolt", "kilt") == [0, 1, 6, 7]
}

test "an heirloom is taken before a plain letter with its spelling" {
  expect kept("lake", "Kite", "talk") == [1]
  expect kept("Kite", "lake", "talk") == [1]
  expect kept("kayaK", "pole", "leak") == [1]
}

test "an heirloom is given up when that's the only legal way" {
  expect kept("Kite", "lark", "like") == []
}

test "two different heirlooms count for more than the same one twice" {
  expect kept("KZa", "Kzb", "kzab") == [1, 3]
  expect kept("Kzb", "KZa", "kzab") == [1, 3]
}

test "names that repeat a letter are traced at once, from their first letters" {
  expect trace("ssssssssa", "essssssse", "assesses") == [8, 0, 1, 9, 2, 3, 17, 4]
}

type Few = List<Bool> where 2 <= it.size <= 5

// Saved quilts are traced again as they load, so a tie has to go the way that it always has.
test "of the best assignments, the first is taken, whatever twins there are" (
  first: Few,
  second: Few,
  child: Few,
  treasured: u8,
) {
  spelled = [first, second, child].map(word => word.map(is_a => if is_a { u8('a') } else { 'b' }))
  var row = (spelled[0] + spelled[1]).map(byte => Letter { byte })
  row[Int(treasured) % row.size].heirloom = 0

  var ways = [List<Int>()].list()
  for byte in spelled[2] {
    ways = ways.flat_map(way => {
      free =
        List.filled_by(row.size, at => at).filter(at => row[at].byte == byte and not way.has(at))
      free.map(at => way + [at])
    })
  }

  legal = ways.filter(way => 2 <= way.count(at => at < first.size) <= way.size - 2)
  best = legal.first_where(way => way.any(at => row[at].heirloom == 0)) else legal.first()
  expect Pool { letters: row, split: first.size }.trace(spelled[2]) == best
}
