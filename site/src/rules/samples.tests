// Families for the other tests to start from.
import ./dictionary
import ./family { Family }
import ./patterns

// SPICE, HEART, LEMON and YARN are 0 to 3. BUTTON, BAKER, ARROW, LINEN, SADDLE and MOSS are 4 to 9,
// and the first child is 10.
pub fn alders() -> Family { patterns.all[0].start() }

// Gives each couple the first child that it can have, and skips those who can't have one.
pub fn grown(couples: [(u8, u8)]) -> Family {
  var family = alders()
  for (a, b) in couples {
    (first, second) = (Int(a) % family.people.size, Int(b) % family.people.size)
    if family.pairing_refusal(first, second) is not none { continue }
    pool = family.pool(first, second)
    word = dictionary.everyday.first_where(word => pool.trace(word) is not none) else continue
    family.sew(first, second, word)
  }

  family
}
