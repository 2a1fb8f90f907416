// Why the search for two births may skip what it skips.
part of endgame

// A finish of two births uses the first child, unless its last birth would do by itself.
pub proof fn two_births_are_linked(family: Family, step: Step, last: Step) {
  require would_finish_in_two(family, step, last)
  claim not family.is_finished()
    and family.births() + 2 <= most_births
    and dictionary.all.has(step.word)
  claim would_finish(family, last) or is_linking(family, step)

  if after(family, step) is some(next) and after(next, last) is some(end) {
    what_is_sewn(family, step, next)
    what_is_sewn(next, last, end)
    size = family.people.size
    child = next.people[size]
    both = next.pool(last.first, last.second)
    prove keeps_all(both, last.word)
    prove last.first != last.second
    heirlooms_are_old(family, next, last, both)
    if last.first == size {
      prove may_wed_child(family, step.first, step.second, family.people[last.second])
      prove joins(both, child.letters, family.people[last.second].letters)
      prove finish_together(child.letters, family.people[last.second].letters, last.word)
      prove leads_to(family, step, family.people[last.second], last.word)
    } else if last.second == size {
      prove may_wed_child(family, step.first, step.second, family.people[last.first])
      prove joins(both, family.people[last.first].letters, child.letters)
      prove finish_together(child.letters, family.people[last.first].letters, last.word)
      prove leads_to(family, step, family.people[last.first], last.word)
    } else {
      prove family.pairing_refusal(last.first, last.second) is none
      prove family.pool(last.first, last.second) == both
      prove would_finish(family, last)
    }
  }
}

// A birth brings in no letter, so the last child's heirlooms are already in the family.
proof fn heirlooms_are_old(family: Family, next: Family, last: Step, both: Pool) {
  require every person in next.people {
    every letter in person.letters {
      any elder in family.people { elder.letters.has(letter) }
    }
  }

  require 0 <= last.first < next.people.size and 0 <= last.second < next.people.size
  require joins(both, next.people[last.first].letters, next.people[last.second].letters)
  require keeps_all(both, last.word)
  claim spells_heirlooms(family, last.word)

  comes_from(both, last.word, both.letters)
}

// All that these proofs need to know of `Family.sew`.
proof fn what_is_sewn(family: Family, step: Step, next: Family) {
  require after(family, step) is some(sewn) and identical(sewn, next)

  spec size = family.people.size
  claim 0 <= step.first < size and 0 <= step.second < size
  claim family.pairing_refusal(step.first, step.second) is none
  claim not kinship.are_close(family.people[step.first].lineage, family.people[step.second].lineage)
  claim not family.is_finished() and next.births() == family.births() + 1
  claim dictionary.all.has(step.word)
  claim next.people.size == size + 1
    and every id in 0..size { next.people[id] == family.people[id] }
  claim family.pool(step.first, step.second).trace(step.word) is some(sources)
    and next.people[size].letters == family.pool(step.first, step.second).inherit(sources)
  claim next.people[size].lineage == kinship.lineage_of_child(
    size,
    family.people[step.first].lineage,
    family.people[step.second].lineage,
  )
  claim every person in next.people {
    every letter in person.letters {
      any elder in family.people { elder.letters.has(letter) }
    }
  }
}

// A last child's letters all come from its parents, and so from any row that has all of theirs.
proof fn comes_from(pool: Pool, last_word: Str, row: [Letter]) {
  require keeps_all(pool, last_word)
  require every letter in pool.letters { row.has(letter) }
  claim has_all(row) and has_letters(row, last_word) and could_keep_all(row, last_word)
}

// The same goes for its grandparents.
proof fn link_comes_from(pool: Pool, word: Str, partner: [Letter], last_word: Str, row: [Letter]) {
  require is_link(pool, word, partner, last_word)
  require every letter in pool.letters { row.has(letter) }
  require every letter in partner { row.has(letter) }
  claim has_all(row) and has_letters(row, last_word) and could_keep_all(row, last_word)

  if pool.trace(word) is some(sources) {
    child = pool.inherit(sources)
    prove every both: Pool {
      if (joins(both, child, partner) or joins(both, partner, child))
          and keeps_all(both, last_word) {
        has_all(row) and has_letters(row, last_word) and could_keep_all(row, last_word)
      }
    } by {
      comes_from(both, last_word, row)
    }
  }
}
