// Which family an address opens.
import ./chest { Chest }
import ./made { Made }
import ./patterns { Pattern }
import ./planner

// The parts of an address's query. `family` is one of the 24 by surname, and `made` is a whole
// code. `kept` only names a made family that's in this book, so a reload never adds one.
pub data Address { family: Text? = none, made: Text? = none, kept: Text? = none }

pub type Trouble = bad_link | not_in_book | breaks_a_rule(surname: Text)

// If the family `is_received`, it came whole in the link, and belongs in the book.
pub data Arrival { pattern: Pattern, is_received: Bool = false, troubles: List<Trouble> = [] }

// What `kept` calls a family, which is its code's checksum.
pub fn short_name(code: Str) -> Str { code.cut('.').1 else "" }

pub fn arrive(address: Address, chest: Chest) -> Arrival {
  claim is_playable(result.pattern)
  claim if result.is_received { address.made == result.pattern.id() }

  if address.made is some(code) {
    pattern = made.from_code(code)?.pattern() else return where_left(chest, [:bad_link])
    return Arrival { pattern, is_received: true }
  }

  if address.kept is some(name) {
    family = chest.families().first_where(it => short_name(it.code()) == name)
    return reopen(family else return where_left(chest, [:not_in_book]), [])
  }

  if address.family is some(surname) { return from_book(surname, []) }
  where_left(chest, [])
}

// It's one of the 24, or else following the plan finishes it on its legend in just par births.
spec fn is_playable(pattern: Pattern) -> Bool {
  patterns.all.has(pattern)
    or planner.plan_ends_on(pattern.start(), pattern.legend, pattern.legend, pattern.par())
}

fn where_left(chest: Chest, troubles: [Trouble]) -> Arrival {
  id = chest.last_opened
  if chest.quilts.has(id) and made.from_code(id) is some(family) {
    reopen(family, troubles)
  } else {
    from_book(id, troubles)
  }
}

fn reopen(family: Made, troubles: [Trouble]) -> Arrival {
  pattern = family.pattern() else return from_book("", troubles + [:breaks_a_rule(family.surname)])
  Arrival { pattern, troubles }
}

fn from_book(surname: Str, troubles: [Trouble]) -> Arrival {
  Arrival { pattern: patterns.find(surname) else patterns.all[0], troubles }
}
