// Whether a group of instruments can share a deck. The server enforces this, and the page uses the
// same code to explain it.
import ./figures { Amount, Disturbance, Figures }

// The rule, as the brief words it. It shares no helper with the code below, so a slip there can't
// change both.
pub spec fn is_within_limits(group: [Figures], mass_limit: Amount) -> Bool {
  group.sum(it => it.mass.units) <= mass_limit.units
    and every at in 0..group.size { tolerates_heat(group, at) and tolerates_noise(group, at) }
}

spec fn tolerates_heat(group: [Figures], at: Int) -> Bool {
  group.without(at).sum(it => it.heat.units) <= group[at].heat_tolerance.units
}

spec fn tolerates_noise(group: [Figures], at: Int) -> Bool {
  group.without(at).sum(it => it.noise.units) <= group[at].noise_tolerance.units
}

pub fn total_mass(group: [Figures]) -> Amount {
  claim result.units == group.sum(it => it.mass.units)

  group.sum(it => Amount(it.mass))
}

// What the instrument at `at` gets from its neighbors.
pub fn exposure(group: [Figures], at: Size, kind: Disturbance) -> Amount {
  require at < group.size
  claim if kind is :heat { result.units == group.without(at).sum(it => it.heat.units) }
  claim if kind is :noise { result.units == group.without(at).sum(it => it.noise.units) }

  group.sum(it => it.output(kind)) - group[at].output(kind)
}

// `at` is the position in the group of the instrument that gets too much.
pub type Problem =
  | too_heavy(mass: Amount, limit: Amount)
  | disturbed(at: Size, kind: Disturbance, gets: Amount)

// Whether the group really has this problem, with just this instrument, kind and amount.
pub spec fn has_problem(group: [Figures], mass_limit: Amount, problem: Problem) -> Bool {
  match problem {
    :too_heavy(mass, limit) =>
      mass.units == group.sum(it => it.mass.units) and limit == mass_limit and mass > limit
    :disturbed(at, kind, gets) => gets_too_much(group, at, kind, gets)
  }
}

spec fn gets_too_much(group: [Figures], at: Int, kind: Disturbance, gets: Amount) -> Bool {
  at < group.size and match kind {
    :heat =>
      gets.units == group.without(at).sum(it => it.heat.units) and not tolerates_heat(group, at)
    :noise =>
      gets.units == group.without(at).sum(it => it.noise.units) and not tolerates_noise(group, at)
  }
}

// Everything that keeps this group off a deck with this limit.
pub fn problems(group: [Figures], mass_limit: Amount) -> List<Problem> {
  claim result.is_empty() == is_within_limits(group, mass_limit)
  claim every problem: Problem {
    result.count_of(problem) == if has_problem(group, mass_limit, problem) { 1 } else { 0 }
  }

  var found = List<Problem>()
  mass = total_mass(group)
  if mass > mass_limit { found.push(:too_heavy(mass, mass_limit)) }
  found + disturbances(group, :heat) + disturbances(group, :noise)
}

fn disturbances(group: [Figures], kind: Disturbance) -> List<Problem> {
  claim result.is_empty() == every at in 0..group.size {
    if kind is :heat { tolerates_heat(group, at) } else { tolerates_noise(group, at) }
  }

  claim lists_disturbed(result, group, kind, group.size)

  var found = List<Problem>()
  for at, figures in group {
    // The instruments before this one have been listed.
    invariant lists_disturbed(found, group, kind, at)

    gets = exposure(group, at, kind)
    if gets > figures.tolerance(kind) { found.push(:disturbed(at, kind, gets)) }
  }

  found
}

// Whether `found` has each instrument before `end` that gets too much of `kind` once, and no more.
spec fn lists_disturbed(found: [Problem], group: [Figures], kind: Disturbance, end: Int) -> Bool {
  every problem: Problem {
    is_due = problem is :disturbed(at, its_kind, gets)
      and at < end
      and its_kind == kind
      and gets_too_much(group, at, kind, gets)
    found.count_of(problem) == if is_due { 1 } else { 0 }
  }
}

pub fn can_share(group: [Figures], mass_limit: Amount) -> Bool {
  claim result == is_within_limits(group, mass_limit)

  // A search calls this often, and mass is much the quickest to test.
  total_mass(group) <= mass_limit and problems(group, mass_limit).is_empty()
}

// Nobody is ever put beside an instrument that would be too much for them by itself.
pub proof fn no_neighbor_is_too_much(
  group: [Figures],
  mass_limit: Amount,
  mine: Size,
  theirs: Size,
) {
  require is_within_limits(group, mass_limit)
  require mine < group.size and theirs < group.size and mine != theirs
  claim group[theirs].heat <= group[mine].heat_tolerance
  claim group[theirs].noise <= group[mine].noise_tolerance
}

// Instruments that leave never spoil the deck for those that stay.
pub proof fn less_hurts_nobody(part: [Figures], group: [Figures], mass_limit: Amount) {
  require is_within_limits(group, mass_limit) and every it in part { group.has(it) }
  require part.sum(it => it.mass.units) <= group.sum(it => it.mass.units)
  require part.sum(it => it.heat.units) <= group.sum(it => it.heat.units)
  require part.sum(it => it.noise.units) <= group.sum(it => it.noise.units)
  claim is_within_limits(part, mass_limit)
}

pub proof fn order_is_ignored(a: [Figures], b: [Figures], mass_limit: Amount) {
  require is_permutation(a, b)
  claim is_within_limits(a, mass_limit) == is_within_limits(b, mass_limit)

  // Each is a part of the other.
  if is_within_limits(a, mass_limit) { less_hurts_nobody(b, a, mass_limit) }
  if is_within_limits(b, mass_limit) { less_hurts_nobody(a, b, mass_limit) }
}
