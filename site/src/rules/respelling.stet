// Another word for a child who is already on the quilt, and what can stand in its way.
import ./draft { Brood }
import ./family { Family, Person }
import ./letters { Heirloom, Letter, carries, heirloom_count, heirlooms }

pub type Snag =
  | not_a_child
  // The word breaks a rule for any birth, and the draft's verdict says which.
  | unfit_word
  // This child would carry every heirloom, though others were born later.
  | finishes_early(heir: Int)
  // This child of the patch would lack a letter, or else get fewer than two from it.
  | strands(child: Int, lacking: Letter?)

pub fn respelled(family: Family, id: Int, word: Str) -> Family {
  claim if succeeds { changes_one_word(family, result, id, word) }

  // No word is refused if every birth can be sewn again.
  claim if family.people.get(id)?.birth() is not none {
    succeeds == (family.resewn(id, word).people.size == family.people.size)
  }

  if family.people.get(id)?.birth() is none { fail Snag.not_a_child }
  sewn = family.resewn(id, word)
  refused = sewn.people.size
  if refused == family.people.size { return sewn }
  if refused == id { fail Snag.unfit_word }
  if sewn.is_finished() { fail Snag.finishes_early(refused - 1) }

  child = family.people[refused]
  birth = child.birth() else panic("only a birth is refused")
  verdict = draft.review(sewn.pool(birth.first, birth.second), child.word).verdict
  fail Snag.strands(refused, if verdict is :missing(letter, _) { letter } else { none })
}

// Everyone is still there, in the same order and with the same parents, and only `id` has a new
// word.
pub spec fn changes_one_word(before: Family, after: Family, id: Int, word: Str) -> Bool {
  after.people.size == before.people.size
    and after.people.get(id)?.word == word
    and every at, was in before.people {
      has_same_parents(after.people[at], was) and (at == id or after.people[at].word == was.word)
    }
}

spec fn has_same_parents(now: Person, was: Person) -> Bool {
  :child(birth) = was.origin else return now == was
  now.origin is :child(again) and again.first == birth.first and again.second == birth.second
}

pub fn snag(family: Family, id: Int, word: Str) -> Snag? {
  _ = respelled(family, id, word) catch found { return found }
  none
}

// A later child who has an heirloom now, and is the first that a respelling would take it from.
pub data Loss { heirloom: Heirloom, child: Int }

// What the later children would lose by this word. They lose nothing by one that's refused.
pub fn losses(family: Family, id: Int, word: Str) -> List<Loss> {
  claim if respelled(family, id, word) returns after { are_losses(family, after, id, result) }

  lost_after(family, respelled(family, id, word) catch _ { return [] }, id)
}

fn lost_after(before: Family, after: Family, id: Int) -> List<Loss> {
  claim are_losses(before, after, id, result)

  heirlooms.filter_map(heirloom => {
    Loss { heirloom, child: try first_to_lose(before, after, id, heirloom) }
  })
}

fn first_to_lose(before: Family, after: Family, id: Int, heirloom: Heirloom) -> Int? {
  claim if result is some(first) { id < first and loses(before, after, first, heirloom) }
  claim every child in id + 1..before.people.size {
    if loses(before, after, child, heirloom) { result is some(first) and first <= child }
  }

  for child in id + 1..before.people.size {
    if carries(before.people[child].letters, heirloom)
        and not carries(after.people[child].letters, heirloom) {
      return child
    }
  }

  none
}

// Each is a real loss, and whoever loses an heirloom is there, or else an elder who loses it too.
spec fn are_losses(before: Family, after: Family, id: Int, found: [Loss]) -> Bool {
  are_real = every loss in found {
    id < loss.child and loses(before, after, loss.child, loss.heirloom)
  }

  are_real and every child in id + 1..before.people.size {
    every heirloom in 0..heirloom_count {
      if loses(before, after, child, heirloom) {
        any loss in found { loss.heirloom == heirloom and loss.child <= child }
      }
    }
  }
}

spec fn loses(before: Family, after: Family, child: Int, heirloom: Int) -> Bool {
  was = before.people.get(child) else return false
  now = after.people.get(child) else return carries(was.letters, heirloom)
  carries(was.letters, heirloom) and not carries(now.letters, heirloom)
}

spec fn costs_nothing_later(family: Family, id: Int, word: Str) -> Bool {
  if family.resewn(id, word) returns after { are_losses(family, after, id, []) }
}

// The words that a child could have instead. Some may be left out for giving all four heirlooms to
// a child who isn't the last, and `early_heir` is the eldest such child.
pub data Choices { brood: Brood, early_heir: Int? = none }

// Narrows its parents' brood to the words that no later birth rules out.
pub fn choices(family: Family, id: Int, brood: Brood) -> Choices {
  // No word is said to keep every heirloom if a later child would lose one by it.
  claim every word in result.brood.keepers { costs_nothing_later(family, id, word) }

  var keepers = List<Text>(), others = List<Text>(), early_heirs = List<Int>()
  for (words, keeps_its_own) in [(brood.keepers[..], true), (brood.others[..], false)] {
    for word in words {
      // This is quicker than `snag`, since it doesn't look for the reason.
      sewn = family.resewn(id, word)
      if sewn.people.size < family.people.size {
        if sewn.is_finished() { early_heirs.push(sewn.people.size - 1) }
      } else if keeps_its_own and lost_after(family, sewn, id).is_empty() {
        keepers.push(word)
      } else {
        others.push(word)
      }
    }
  }

  // Even if the parents have no heirloom, a word can cost a later child one.
  is_heirloom_at_stake = brood.is_heirloom_at_stake or not others.is_empty()
  Choices {
    brood: Brood { keepers, others: others.sorted(), is_heirloom_at_stake },
    early_heir: early_heirs.min(),
  }
}
