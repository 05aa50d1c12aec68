// Decides which paths are flagged.
import ./losses { Losses, is_disabled }
import ./plan { Plan, RiskPath, ServiceId }

pub type Flag =
  | no_safeguards
  | all_rely_on(List<ServiceId>)  // Losing any one of these disables every safeguard on the path.

spec fn all_rely_on(path: RiskPath, plan: Plan, service: ServiceId) -> Bool {
  every id in path.safeguards { is_disabled(plan, service, id) }
}

// Returns why the path is flagged, or none if it isn't.
pub fn flag_for(path: RiskPath, losses: Losses) -> Flag? {
  require every id in path.safeguards { id < losses.plan.safeguards.size }
  claim (result is some(:no_safeguards)) == path.safeguards.is_empty()

  // A flag names at least one service, and exactly those whose loss disables all the safeguards.
  claim if result is some(:all_rely_on(services)) {
    not services.is_empty() and every service: ServiceId {
      services.has(service) == all_rely_on(path, losses.plan, service)
    }
  }

  // Nobody is falsely reassured: whichever service is lost, an unflagged path keeps a safeguard.
  claim if result is none {
    every lost: ServiceId {
      any id in path.safeguards { not is_disabled(losses.plan, lost, id) }
    }
  }

  first = path.safeguards.first() else return :no_safeguards
  common = losses.disabling(first)
    .filter(service => { path.safeguards.all(id => losses.disables(service, id)) })

  if common.is_empty() { none } else { :all_rely_on(common) }
}

pub fn flagged_count(losses: Losses) -> Int {
  claim result == (losses.plan.causes + losses.plan.consequences).count(
    path => should_be_flagged(path, losses.plan)
  )

  losses.plan.paths().count(path => is_flagged(path, losses))
}

pub fn is_flagged(path: RiskPath, losses: Losses) -> Bool {
  claim result == should_be_flagged(path, losses.plan)

  flag_for(path, losses) is not none
}

// The count as the picture and the report both give it.
pub fn summary(losses: Losses) -> Text {
  paths = losses.plan.paths().size.with_noun("path", "paths")
  "{flagged_count(losses).with_commas()} of {paths} flagged"
}

pub spec fn should_be_flagged(path: RiskPath, plan: Plan) -> Bool {
  path.safeguards.size == 0 or any lost: ServiceId { all_rely_on(path, plan, lost) }
}

// For each service, how many paths would lose all their safeguards with it. A path that had none to
// begin with isn't counted.
pub fn exposed_counts(losses: Losses) -> List<Int> {
  claim result.size == losses.plan.services.size and every lost in 0..losses.plan.services.size {
    result[lost] == (losses.plan.causes + losses.plan.consequences).count(
      path => is_exposed(path, losses.plan, lost)
    )
  }

  paths = losses.plan.paths()
  var counts = List.filled(losses.plan.services.size, 0)
  for done, path in paths {
    invariant counts.size == losses.plan.services.size
      and every lost in 0..losses.plan.services.size {
        counts[lost] == paths[..done].count(earlier => is_exposed(earlier, losses.plan, lost))
      }

    some(:all_rely_on(services)) = flag_for(path, losses) else continue
    for lost in 0..counts.size {
      if services.has(lost) { counts[lost] += 1 }
    }
  }

  counts
}

pub spec fn is_exposed(path: RiskPath, plan: Plan, lost: ServiceId) -> Bool {
  path.safeguards.size > 0 and all_rely_on(path, plan, lost)
}
