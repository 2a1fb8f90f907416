import codec
import sha256

test "every word is in lower case, has four to nine letters, and is listed once" {
  for word in all {
    expect 4 <= word.size <= 9
    expect word.bytes.all(byte => byte is 'a'..='z')
  }

  expect Set.of(all).size == all.size
}

test "every listed word is found" {
  for word in all { expect has(word) }
}

// Those of these words that are short enough to be listed, and aren't.
fn unlisted(words: [Text]) -> List<Text> { words.filter(word => word.size <= 9 and not has(word)) }

expect unlisted(split("older oldest stranger strangest feelings")) == []
expect unlisted(split("chai chia ramen pokey crybaby emoji")) == []

const adjectives: Str = embed "words/adjectives.txt"
const ing_nouns: Str = embed "words/ing_nouns.txt"

// How an adjective is spelled before -ER and -EST.
fn stem(adjective: Str) -> Text {
  vowels = ascii_set("aeiou")
  (front, last) = (adjective[..adjective.size - 1], adjective[adjective.size - 1..])
  is_after_vowel = vowels.has(front[front.size - 1])
  is_short = is_after_vowel and front.bytes.count(byte => vowels.has(byte)) == 1
  if adjective.strip_suffix("ey") is some(rest) { return "{rest}i" }
  match last {
    "e" => front
    "y" if not is_after_vowel => "{front}i"
    "w" | "x" | "y" => adjective
    else => if is_short { adjective + last } else { adjective }
  }
}

test "an everyday adjective has its comparative and its superlative" {
  forms = split(adjectives).flat_map(word => ["{stem(word)}er", "{stem(word)}est"])
  expect unlisted(forms) == []
}

test "an everyday noun in -ING has its plural" {
  expect unlisted(split(ing_nouns).map(word => "{word}s")) == []
}

// The words that have been listed since the first release. To list another, put it here too, and
// raise the count below.
const added: Str = embed "words/added.txt"

// This never changes. If the test fails, a word is gone, or a new one isn't in added.txt.
const first_release_digest = "2e190ee6c984723a0e02ad0eaba0d273485ff2cf92b0f30098b073adc9f1c3d8"

// Saved quilts are cut short at a word that's no longer listed.
test "every word that has ever been listed still is" {
  later = Set.of(split(added))
  expect later.size == 438
  for word in later { expect has(word) }

  first_release = all.filter(word => not later.has(word))
  expect first_release.size == 37_026
  expect codec.hex(sha256.sha256(first_release.join(" "))) == first_release_digest
}

expect has("quilt") and has("quilts") and has("quilting") and has("patchwork")
expect not has("") and not has("jam") and not has("quil") and not has("zzzz") and not has("QUILT")
