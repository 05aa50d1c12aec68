// What the manager lists: one event, the paths to and from it, and the safeguards along them.
import graph

pub type ServiceId = Size    // A position in Plan.services.
pub type SafeguardId = Size  // A position in Plan.safeguards.

// Something that may rely on services.
pub data Dependent {
  name: Text,
  relies_on: List<ServiceId> = [],     // It fails when any of these is down,
  any_of: List<List<ServiceId>> = [],  // or when all those in one of these groups are.
}

pub spec fn Dependent.names(self, id: ServiceId) -> Bool {
  @relies_on.has(id) or any group in @any_of { group.has(id) }
}

// The services on its lines of either kind.
pub fn Dependent.named(self) -> List<ServiceId> {
  claim every id: ServiceId { result.has(id) == @names(id) }

  @relies_on + @any_of.flat_map(group => group)
}

pub type Service = Dependent
pub type Safeguard = Dependent

// A cause or a consequence, with its safeguards in the order in which they come into play.
pub data RiskPath { name: Text, safeguards: List<SafeguardId> = [] }

pub data Plan {
  title: Text? = none,
  event: Text,
  services: List<Service> = [],
  safeguards: List<Safeguard> = [],
  causes: List<RiskPath> = [],
  consequences: List<RiskPath> = [],
}

pub fn Plan.paths(self) -> List<RiskPath> { @causes + @consequences }

// Puts each service after all that it relies on, by either kind of line, or fails with a loop.
pub fn supply_order(services: [Service]) -> List<ServiceId> {
  claim if succeeds { is_supply_order(services, result) }

  var edges = List<(Int, Int)>()
  for id, service in services {
    invariant every earlier in 0..id {
      every needed: ServiceId {
        if services[earlier].names(needed) { edges.has((earlier, needed)) }
      }
    }

    edges.append(service.named().map(needed => (Int(id), Int(needed))))
  }

  needs = graph.Graph.from_edges(services.size, edges) else panic("a service isn't in the plan")
  needs.reverse_toposort().map(id => Size(id))
}

// Services that have a loop have no such order.
pub spec fn is_supply_order(services: [Service], order: [ServiceId]) -> Bool {
  order.size == services.size
    and every id in 0..services.size { order.has(id) }
    and every at, id in order {
      id < services.size and every needed: ServiceId {
        if services[id].names(needed) { order[..at].has(needed) }
      }
    }
}

// The number on each of a safeguard's boxes.
pub fn number_of(id: SafeguardId) -> Int { id + 1 }
