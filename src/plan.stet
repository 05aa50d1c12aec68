// What the manager lists: one event, the paths to and from it, and the safeguards along them.
import graph

pub type ServiceId = Size    // A position in Plan.services.
pub type SafeguardId = Size  // A position in Plan.safeguards.

// Something that may rely on services.
pub data Dependent {
  name: Text,
  relies_on: List<ServiceId> = [],     // It fails when any of these is down,
  any_of: List<List<ServiceId>> = [],  // or when all those in one of these groups are.
}

pub type Service = Dependent
pub type Safeguard = Dependent

// A cause or a consequence, with its safeguards in the order in which they come into play.
pub data RiskPath { name: Text, safeguards: List<SafeguardId> = [] }

pub data Plan {
  title: Text? = none,
  event: Text,
  services: List<Service> = [],
  safeguards: List<Safeguard> = [],
  causes: List<RiskPath> = [],
  consequences: List<RiskPath> = [],
}

pub fn Plan.paths(self) -> List<RiskPath> { @causes + @consequences }

// Puts each service after all that it relies on, by either kind of line, or fails with a loop.
pub fn supply_order(services: [Service]) -> List<ServiceId> {
  needs = graph.Graph.of(services, (edges, service) => {
    for id in service.relies_on + service.any_of.flat_map(group => group) { edges.add(id) }
  })

  needs.reverse_toposort().map(id => Size(id))
}

// The number on each of a safeguard's boxes.
pub fn number_of(id: SafeguardId) -> Int { id + 1 }
