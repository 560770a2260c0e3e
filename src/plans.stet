// The office's systems, and the part that each of them plays in a job.

pub table System | can_prepare: Bool {
  gold           | true
  workshop       | true
  invoicing      | false
  hallmarks      | false
}

// Every message has room for one of these, so it's a flag for each system and not a list.
pub type SystemSet { flags: [Bool; 4] }

pub fn SystemSet.of(systems: [System]) -> SystemSet {
  claim every system: System { result.has(system) == systems.has(system) }

  var flags = [false; 4]
  for system in System.all { flags[Int(system)] = systems.has(system) }
  SystemSet { flags }
}

pub fn SystemSet.has(self, system: System) -> Bool { @flags[Int(system)] }

// In each attempt, the preparers promise to commit. Then the keeper commits at once, and its marker
// decides that attempt.
pub type Plan { pub readonly preparers: List<System>, pub readonly keeper: System }
  claim every system in @preparers { system.can_prepare and system != @keeper }

pub type Refusal = no_systems | two_holdouts(System, System)

// The holdout has to be the keeper. If a job has none, the last of its systems stands in.
pub fn Plan.for_systems(systems: [System]) -> Plan {
  // A job is refused exactly when it has no systems, or two that can't prepare.
  claim fails == (systems.is_empty() or has_two_holdouts(systems))

  // The plan covers all of the job's systems, and no others.
  claim if succeeds {
    every system: System { result.involves(system) == systems.has(system) }
  }

  last = systems.last() else fail Refusal.no_systems
  keeper = systems.first_where(system => not system.can_prepare) else last
  preparers = systems.filter(system => system != keeper)
  if preparers.first_where(system => not system.can_prepare) is some(second) {
    fail Refusal.two_holdouts(keeper, second)
  }

  Plan { preparers, keeper }
}

pub fn Plan.involves(self, system: System) -> Bool { system == @keeper or @preparers.has(system) }

pub spec fn has_two_holdouts(systems: [System]) -> Bool {
  // The systems are named here so that a slip in `can_prepare` can't fool the claims too.
  claim result == (systems.has(:invoicing) and systems.has(:hallmarks))

  any first in systems {
    any second in systems {
      first != second and not first.can_prepare and not second.can_prepare
    }
  }
}
