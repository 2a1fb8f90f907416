// Who is too closely related to pair up.

// First cousins are four steps apart: two up to a grandparent, and two down again.
pub const close_steps = 4

// Someone in a person's lineage, which is that person and all of their forebears. A parent is one
// step up.
pub data Forebear { id: Int, steps: Int }

pub table Kinship | label: Str {
  same_person     | "the same person"
  parent          | "parent and child"
  direct_line     | "in the same direct line"
  siblings        | "siblings"
  aunt            | "aunt or uncle and niece or nephew"
  great_aunt      | "a great-aunt or great-uncle and a sibling's grandchild"
  cousins         | "first cousins"
}

pub fn founder(id: Int) -> List<Forebear> { [Forebear { id, steps: 0 }] }

pub fn lineage_of_child(id: Int, first: [Forebear], second: [Forebear]) -> List<Forebear> {
  claim includes(result, id, 0) and continues(result, first) and continues(result, second)
  claim adds_nobody(result, id, first, second)

  var lineage = founder(id)
  lineage.append(first.map(one_step_further))
  lineage.append(second.map(one_step_further))
  lineage
}

fn one_step_further(kin: Forebear) -> Forebear { Forebear { id: kin.id, steps: kin.steps + 1 } }

pub spec fn includes(lineage: [Forebear], id: Int, steps: Int) -> Bool {
  any kin in lineage { kin.id == id and kin.steps == steps }
}

// Everyone in the parent's lineage is in the child's, one step further up.
pub spec fn continues(child: [Forebear], parent: [Forebear]) -> Bool {
  every kin in parent { includes(child, kin.id, kin.steps + 1) }
}

// A child's lineage has nobody but the child itself, and those who are in a parent's.
pub spec fn adds_nobody(child: [Forebear], id: Int, first: [Forebear], second: [Forebear]) -> Bool {
  every kin in child {
    (kin.id == id and kin.steps == 0)
      or includes(first, kin.id, kin.steps - 1)
      or includes(second, kin.id, kin.steps - 1)
  }
}

pub spec fn stands_alone(lineage: [Forebear], id: Int) -> Bool {
  every kin in lineage { kin.id == id and kin.steps == 0 }
}

// Two people are close if one descends from the other, or a short path joins them through a
// forebear that they share.
pub spec fn are_close(first: [Forebear], second: [Forebear]) -> Bool {
  any a in first {
    any b in second {
      a.id == b.id and (a.steps == 0 or b.steps == 0 or a.steps + b.steps <= close_steps)
    }
  }
}

// Says how two people are related, if they're close.
pub fn between(first: [Forebear], second: [Forebear]) -> Kinship? {
  claim (result is not none) == are_close(first, second)

  links = first.flat_map(a => second.filter(b => a.id == b.id).map(b => (a.steps, b.steps)))
  close = links.filter(((a, b)) => a == 0 or b == 0 or a + b <= close_steps)
  (a, b) = try close.min_by(((a, b)) => a + b)
  name(min(a, b), max(a, b))
}

table name(nearer: Int, further: Int) -> Kinship {
  0 | 0 => :same_person
  0 | 1 => :parent
  0 | _ => :direct_line
  1 | 1 => :siblings
  1 | 2 => :aunt
  1 | _ => :great_aunt
  _ | _ => :cousins
}
