// Decides which paths are flagged.
import ./plan { RiskPath, Safeguard, ServiceId }

pub type Flag =
  | no_safeguards
  | all_rely_on(List<ServiceId>)  // Losing any one of these disables every safeguard on the path.

spec fn all_rely_on(path: RiskPath, safeguards: [Safeguard], service: ServiceId) -> Bool {
  every id in path.safeguards {
    id < safeguards.size and safeguards[id].relies_on.has(service)
  }
}

// Returns why the path is flagged, or none if it isn't. `safeguards` are all those of its plan.
pub fn flag_for(path: RiskPath, safeguards: [Safeguard]) -> Flag? {
  require every id in path.safeguards { id < safeguards.size }
  claim (result is some(:no_safeguards)) == path.safeguards.is_empty()

  // A flag names at least one service, and exactly those that all the safeguards rely on.
  claim if result is some(:all_rely_on(services)) {
    not services.is_empty() and every service: ServiceId {
      services.has(service) == all_rely_on(path, safeguards, service)
    }
  }

  // Nobody is falsely reassured: whichever service is lost, an unflagged path keeps a safeguard.
  claim if result is none {
    every lost: ServiceId {
      any id in path.safeguards { not safeguards[id].relies_on.has(lost) }
    }
  }

  first = path.safeguards.first() else return :no_safeguards
  common = safeguards[first].relies_on.filter(service => {
    path.safeguards.all(id => safeguards[id].relies_on.has(service))
  })

  if common.is_empty() { none } else { :all_rely_on(common) }
}
