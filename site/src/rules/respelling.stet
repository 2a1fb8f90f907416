// Another word for a child who is already on the quilt, and what can stand in its way.
import ./draft { Brood }
import ./family { Family, Person }
import ./letters { Letter, carries, heirloom_count }

pub type Snag =
  | not_a_child
  // The word breaks a rule for any birth, and the draft's verdict says which.
  | unfit_word
  // This child would carry every heirloom, though others were born later.
  | finishes_early(heir: Int)
  // This child of the patch would lack a letter, or else get fewer than two from it.
  | strands(child: Int, lacking: Letter?)

pub fn respelled(family: Family, id: Int, word: Str) -> Family {
  claim if succeeds { changes_one_word(family, result, id, word) }

  // No word is refused if every birth can be sewn again.
  claim if family.people.get(id)?.birth() is not none {
    succeeds == (family.resewn(id, word).people.size == family.people.size)
  }

  if family.people.get(id)?.birth() is none { fail Snag.not_a_child }
  sewn = family.resewn(id, word)
  refused = sewn.people.size
  if refused == family.people.size { return sewn }
  if refused == id { fail Snag.unfit_word }
  if sewn.is_finished() { fail Snag.finishes_early(refused - 1) }

  child = family.people[refused]
  birth = child.birth() else panic("only a birth is refused")
  verdict = draft.review(sewn.pool(birth.first, birth.second), child.word).verdict
  fail Snag.strands(refused, if verdict is :missing(letter, _) { letter } else { none })
}

// Everyone is still there, in the same order and with the same parents, and only `id` has a new
// word.
pub spec fn changes_one_word(before: Family, after: Family, id: Int, word: Str) -> Bool {
  after.people.size == before.people.size
    and after.people.get(id)?.word == word
    and every at, was in before.people {
      has_same_parents(after.people[at], was) and (at == id or after.people[at].word == was.word)
    }
}

spec fn has_same_parents(now: Person, was: Person) -> Bool {
  :child(birth) = was.origin else return now == was
  now.origin is :child(again) and again.first == birth.first and again.second == birth.second
}

pub fn snag(family: Family, id: Int, word: Str) -> Snag? {
  _ = respelled(family, id, word) catch found { return found }
  none
}

// The words that this child could have instead, without those that a later birth rules out.
pub fn choices(family: Family, id: Int, brood: Brood) -> Brood {
  // No word is said to keep every heirloom if a later child would lose one by it.
  claim every word in result.keepers {
    every child in id + 1..family.people.size {
      every heirloom in 0..heirloom_count {
        not loses(family, family.resewn(id, word), child, heirloom)
      }
    }
  }

  Brood {
    keepers: brood.keepers.filter(word => fits(family, id, word)),
    others: brood.others.filter(word => fits(family, id, word)),
  }
}

spec fn loses(before: Family, after: Family, child: Int, heirloom: Int) -> Bool {
  carries(before.people[child].letters, heirloom)
    and not carries(after.people[child].letters, heirloom)
}

// This is quicker than `snag`, since it doesn't look for the reason.
fn fits(family: Family, id: Int, word: Str) -> Bool {
  family.resewn(id, word).people.size == family.people.size
}
