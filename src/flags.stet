// Decides which paths are flagged.
import ./plan { Plan, RiskPath, Safeguard, ServiceId }

pub type Flag =
  | no_safeguards
  | all_rely_on(List<ServiceId>)  // Losing any one of these disables every safeguard on the path.

spec fn all_rely_on(path: RiskPath, safeguards: [Safeguard], service: ServiceId) -> Bool {
  every id in path.safeguards {
    id < safeguards.size and safeguards[id].relies_on.has(service)
  }
}

// Returns why the path is flagged, or none if it isn't. `safeguards` are all those of its plan.
pub fn flag_for(path: RiskPath, safeguards: [Safeguard]) -> Flag? {
  require every id in path.safeguards { id < safeguards.size }
  claim (result is some(:no_safeguards)) == path.safeguards.is_empty()

  // A flag names at least one service, and exactly those that all the safeguards rely on.
  claim if result is some(:all_rely_on(services)) {
    not services.is_empty() and every service: ServiceId {
      services.has(service) == all_rely_on(path, safeguards, service)
    }
  }

  // Nobody is falsely reassured: whichever service is lost, an unflagged path keeps a safeguard.
  claim if result is none {
    every lost: ServiceId {
      any id in path.safeguards { not safeguards[id].relies_on.has(lost) }
    }
  }

  first = path.safeguards.first() else return :no_safeguards
  common = safeguards[first].relies_on.filter(service => {
    path.safeguards.all(id => safeguards[id].relies_on.has(service))
  })

  if common.is_empty() { none } else { :all_rely_on(common) }
}

pub fn flagged_count(plan: Plan) -> Int {
  claim result == (plan.causes + plan.consequences).count(path => is_weak(path, plan.safeguards))

  plan.paths().count(path => flag_for(path, plan.safeguards) is not none)
}

spec fn is_weak(path: RiskPath, safeguards: [Safeguard]) -> Bool {
  path.safeguards.size == 0 or any lost: ServiceId { all_rely_on(path, safeguards, lost) }
}

// For each service, how many paths would lose all their safeguards with it. A path that had none to
// begin with isn't counted.
pub fn exposed_counts(plan: Plan) -> List<Int> {
  claim result.size == plan.services.size and every lost in 0..plan.services.size {
    result[lost]
      == (plan.causes + plan.consequences).count(path => is_exposed(path, plan.safeguards, lost))
  }

  paths = plan.paths()
  var counts = List.filled(plan.services.size, 0)
  for done, path in paths {
    invariant counts.size == plan.services.size and every lost in 0..plan.services.size {
      counts[lost] == paths[..done].count(earlier => is_exposed(earlier, plan.safeguards, lost))
    }

    some(:all_rely_on(services)) = flag_for(path, plan.safeguards) else continue
    for lost in 0..counts.size {
      if services.has(lost) { counts[lost] += 1 }
    }
  }

  counts
}

spec fn is_exposed(path: RiskPath, safeguards: [Safeguard], lost: ServiceId) -> Bool {
  path.safeguards.size > 0 and all_rely_on(path, safeguards, lost)
}
