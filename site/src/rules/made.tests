pub const bells = Made {
  surname: "Bell",
  ancestors: "Rose Walter Edith Frank",
  newcomers: "button baker arrow linen saddle moss",
  legend: "software",
}

pub const coles = Made {
  surname: "Cole",
  ancestors: "Jim Philip Daniel Raj",
  newcomers: "grove story garden paddle radio clover",
  legend: "jeopardy",
}

// Links that have been sent, and quilts that have been saved, depend on this never changing.
const bells_code: Text = "QmVsbApSb3NlIFdhbHRlciBFZGl0aCBGcmFuawpidXR0b24gYmFrZXIgYXJy"
  + "b3cgbGluZW4gc2FkZGxlIG1vc3MKc29mdHdhcmUK.15a05b66"

test "a code that was given out still opens its family, at the same par" {
  expect bells.code() == bells_code and from_code(bells_code) == bells
  expect bells.pattern()?.par() == 3 and bells.pattern()?.id() == bells_code
  expect not bells_code.contains("software")
}

test "a code reads back, whatever the surname and the riddle" (surname: Text, riddle: Text) {
  made = Made { ..bells, surname: each(surname, "Ó Briain"), riddle }
  expect from_code(made.code()) == if made.is_well_formed() { some(made) } else { none }
}

test "a code that's cut short, added to or changed anywhere is refused" {
  for at in 0..bells_code.size {
    (before, after) = (bells_code[..at], bells_code[at + 1..])
    expect from_code(before) is none and from_code(before + after) is none
    for other in ["A", "b", "0", "-", ".", " "] {
      changed = before + other + after
      expect changed == bells_code or from_code(changed) is none
      expect from_code(before + other + bells_code[at..]) is none
    }
  }
}

test "a family that breaks a rule doesn't open, though its code is whole" {
  broken = each(
    Made { ..bells, surname: "" },
    Made { ..bells, surname: " Bell" },
    Made { ..bells, surname: "B".repeat(21) },
    Made { ..bells, riddle: "?".repeat(101) },
    Made { ..bells, ancestors: "Rose Walter Edith" },
    Made { ..bells, ancestors: "Rose Walter Edith Frank Tom" },
    Made { ..bells, ancestors: "Rose  Walter Edith" },
    Made { ..bells, ancestors: "rose Walter Edith Frank" },
    Made { ..bells, ancestors: "RosE Walter Edith Frank" },
    Made { ..bells, ancestors: "Rosé Walter Edith Frank" },
    Made { ..bells, ancestors: "Ro Walter Edith Frank" },
    Made { ..bells, ancestors: "Rose Walter Edith fRank" },
    Made { ..bells, ancestors: "Rose Walter rosE Frank" },
    Made { ..bells, newcomers: "button baker arrow linen saddle" },
    Made { ..bells, newcomers: "button baker arrow linen saddle moss pony" },
    Made { ..bells, newcomers: "button baker arrow linen saddle baker" },
    Made { ..bells, newcomers: "button baker arrow linen saddle rose" },
    Made { ..bells, newcomers: "button baker arrow linen saddle mosses" },
    Made { ..bells, newcomers: "button baker arrow linen saddle MOSS" },
    Made { ..bells, newcomers: "button baker arrow linen saddle " },
    Made { ..bells, legend: "" },
    Made { ..bells, legend: "wafers" },
    Made { ..bells, legend: "father" },
    Made { ..bells, legend: "waterproof" },
    Made { ..bells, ancestors: "June Quinn Xavier Zoe" },
  )

  expect broken.pattern() is none and from_code(broken.code())?.pattern() is none
}

test "a legend has to be the very word that the plan ends on" {
  other = Made { ..bells, legend: "powerful" }
  expect dictionary.everyday.has(other.legend)
  expect planner.follow_plan(other.start(), other.legend) is some(solution)
    and solution.last_word != other.legend
  expect other.pattern() is none
}

test "a made family's par is worked out as the book's were" {
  book = patterns.all[each(0, 8, 23)]
  Pattern { surname, ancestors, newcomers, legend, riddle, .. } = copy book
  own = Made { surname, ancestors, newcomers, legend, riddle }.pattern() else panic("it's sound")
  expect own.par() == book.par() and own.start() == book.start() and own.id() != book.id()
}

// The Bells under another name.
pub fn renamed(surname: Str) -> Made { Made { ..bells, surname } }

// Their pattern, without the wait for the planner.
pub fn opened(surname: Str) -> Pattern { renamed(surname).with_par(3) }

test "even the shortest code is known from a surname" {
  shortest = Made {
    surname: "A",
    ancestors: "Ann Tom Eva Bob",
    newcomers: "a b c d e f",
    legend: "",
  }

  expect is_code(shortest.code()) and not patterns.all.any(pattern => is_code(pattern.id()))
}
