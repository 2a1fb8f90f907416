// The built-in words. Each is in lower case, and has from four to nine letters.

pub const shortest_word = 4
pub const longest_word = 9

const everyday_text: Str = embed "words/everyday.txt"
const others_text: Str = embed "words/others.txt"

// Plain, familiar words. A hint suggests no other, unless it needs one to finish the quilt.
pub const everyday: List<Text> = split(everyday_text)

// The others are plurals, past tenses and the like, and words that are too grim to suggest. They're
// here so that a fair try is seldom turned down.
pub const all: List<Text> = (everyday + split(others_text)).sorted()

fn split(text: Str) -> List<Text> { text.words().list().map(word => Text(word)) }

pub fn has(word: Str) -> Bool {
  // A test covers the other direction, by looking up every word in the list.
  claim if result { all.has(word) }

  all.get(all.partition_point(other => other < word)) == word
}
