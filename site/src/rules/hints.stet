// What the Hint button says: the planner's next birth, or else one from the way that it would
// finish a new quilt.
import ./family { Family, Step, most_births }
import ./patterns { Pattern }
import ./planner { Plan, follow_plan, plan, plan_ends_on }

pub fn hint(family: Family, pattern: Pattern) -> Plan? {
  // Whenever there's a plan, that's the hint. So on a new quilt, the hints follow the plan.
  claim if plan(family, pattern.legend) is some(found) { result == found }

  // If the plan finishes a new quilt at par, there's a hint whenever that much cloth is left.
  claim if plan_ends_on(pattern.start(), pattern.legend, pattern.legend, pattern.par()) {
    family.is_finished() or most_births - family.births() < pattern.par() or result is not none
  }

  if family.is_finished() { return none }
  if plan(family, pattern.legend) is some(found) { return found }

  // No way of one or two births is missed, so that spares the wait.
  cloth = most_births - family.births()
  if cloth <= 2 and cloth < pattern.par() { return none }

  // The player's own children can crowd a way out of the long search, but they don't stand in the
  // way of the births that would finish a new quilt.
  found = try rest_of((try follow_plan(pattern.start(), pattern.legend)).steps, family)
  if found.births <= cloth { found } else { none }
}

// `steps` finish a new quilt. This is what's left of them on an unfinished one that may have any
// children, and so may have some of theirs already.
fn rest_of(steps: [Step], family: Family) -> Plan? {
  claim steps.is_empty() or (result is some(found) and found.births <= steps.size)

  if steps.is_empty() { return none }

  // The last child is never there yet, or the quilt would be finished.
  twins = twins_of(steps[..steps.size - 1], family) + [none]
  next = try twins.find(none)
  Plan {
    next: try renumbered(steps[next], family, twins[..next]),
    births: twins.count(twin => twin is none),
  }
}

// For each of a new quilt's births, the child on this quilt who has the same parents and word, if
// there's one. No child is the twin of two births.
fn twins_of(steps: [Step], family: Family) -> List<Int?> {
  sewn = family.steps()
  first_child = family.people.size - sewn.size
  children = List.filled_by(sewn.size, at => first_child + at)

  var twins = List<Int?>()
  for step in steps {
    wanted = renumbered(step, family, twins)
    twins.push(children.first_where(id => wanted == sewn[id - first_child] and not twins.has(id)))
  }

  twins
}

// A new quilt's birth, with the ids that its parents have on this one. The ancestors and newcomers
// keep theirs. Gives none if a parent is a child who has no twin.
fn renumbered(step: Step, family: Family, twins: [Int?]) -> Step? {
  ids = List.filled_by(family.people.size - family.births(), id => some(id)) + twins
  Step { ..step, first: try ids[step.first], second: try ids[step.second] }
}
