// Looks for newcomers and a legend to go with a player's ancestors. It only ever proposes a family,
// and `Made.pattern` still decides. The same ancestors always get the same proposals.
import crc
import random { Rng }
import unicode
import ./dictionary
import ./founders { Name }
import ./letters { letters_in_common }
import ./made { Made, newcomer_count }
import ./patterns

// The first attempt nearly always works.
pub const most_attempts = 12
const drawn_for_each_newcomer = 30

// Legends of about this length make the best riddles.
const ideal_length = 6

// The book's newcomers are homely words, so they're the first to be asked.
const homely: List<Text> = Set.of(
  patterns.all.flat_map(pattern => pattern.newcomers.words().list().map(word => Text(word)))
)
  .keys()
  .filter(word => dictionary.everyday.has(word))

// Either no everyday word has the four heirlooms' letters, or no attempt worked.
pub type Refusal = no_word | no_way

// The everyday words that have all four heirlooms' letters, with the likeliest legend first.
pub fn legends(names: [Name]) -> List<Text> {
  claim every word: Text {
    result.has(word)
      == (dictionary.everyday.has(word)
        and every name in names { name.treasure() is some(letter) and word.bytes.has(letter) })
  }

  treasures = names.map(name => name.treasure())
  words = names.map(name => name.word())
  inherited = words.join("")
  dictionary.everyday
    .filter(word => treasures.all(it => it is some(letter) and word.bytes.has(letter)))
    .sorted_by(word => {
      lacking = word.size - letters_in_common(word, inherited)
      (words.has(word), 2 * lacking + (word.size - ideal_length).abs())
    })
}

// Each attempt has other newcomers, and the next of the legends.
pub fn proposal(surname: Str, names: [Name], legends: [Text], attempt: Int) -> Made {
  require not legends.is_empty()

  ancestors = names.map(name => name.marked()).join(" ")
  legend = legends[attempt % legends.size]
  var rng = random.new(Int(crc.crc32(0, ancestors)) + attempt)
  newcomers = newcomers_for(legend, names.map(name => name.word()), edit rng).join(" ")
  Made { surname: unicode.trim(surname), ancestors, newcomers, legend }
}

// Each is the best of a few that are drawn: the one that brings most of the letters that the legend
// still lacks, and then the one that's most like it.
fn newcomers_for(legend: Text, ancestors: [Text], edit rng: Rng) -> List<Text> {
  var waiting = homely.filter(word => word != legend and not ancestors.has(word))
  var chosen = List<Text>(), letters = ancestors.join("")
  for _ in 0..newcomer_count {
    rng.shuffle(edit waiting)
    waiting[..drawn_for_each_newcomer].sort_by(word => {
      (-letters_in_common(legend, letters + word), -letters_in_common(legend, word))
    })

    letters += waiting[0]
    chosen.push(waiting.remove(0))
  }

  chosen
}
