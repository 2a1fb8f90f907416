// Every birth with one of these words whose child could be a parent of the last one. It's the slow
// model of `linking_birth`, which skips those that can't be the best.
pub fn linking_births(family: Family, words: [Text]) -> List<Step> {
  last_words = possible_last_words(family)
  var found = List<Step>()
  for first in 0..family.people.size {
    for second in 0..family.people.size {
      if family.pairing_refusal(first, second) is not none { continue }
      pool = family.pool(first, second)
      partners = family.people.filter_map(
        person => partner_of_child(family, first, second, person, last_words)
      )
      if partners.is_empty() { continue }

      for word in spellable(pool.letters, words) {
        child = pool.inherit(pool.trace(word) else continue)
        is_linking = partners.any(partner => {
          [Pool(child, partner.letters), Pool(partner.letters, child)].any(both => {
            not finishing_words(both, partner.last_words).is_empty()
          })
        })

        if is_linking { found.push(Step { first, second, word }) }
      }
    }
  }

  found
}
