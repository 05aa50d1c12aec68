// Works out what the loss of each service would take down and disable.
import ./plan { Dependent, Plan, SafeguardId, Service, ServiceId, supply_order }

// Whether a service is down once the loss of `lost` has spread for that many steps.
spec fn is_down(services: [Service], lost: Int, id: Int, steps: Int) -> Bool {
  if id == lost { return true }
  if steps <= 0 or not 0 <= id < services.size { return false }
  any needed in services[id].relies_on { is_down(services, lost, needed, steps - 1) }
    or any group in services[id].any_of {
      every needed in group { is_down(services, lost, needed, steps - 1) }
    }
}

// Whether a safeguard fails once the loss has spread for as many steps as there are services.
pub spec fn is_disabled(plan: Plan, lost: ServiceId, id: SafeguardId) -> Bool {
  if id >= plan.safeguards.size { return false }
  (safeguard, steps) = (plan.safeguards[id], plan.services.size)
  any needed in safeguard.relies_on { is_down(plan.services, lost, needed, steps) }
    or any group in safeguard.any_of {
      every needed in group { is_down(plan.services, lost, needed, steps) }
    }
}

pub type Losses {
  pub readonly plan: read Plan,
  downed_by: List<Set<ServiceId>>,  // For each service, the losses that take it down, its own too.
  disabled_by: List<Set<ServiceId>>,  // For each safeguard, the losses that disable it.
}

pub fn Losses.new(plan: Plan) -> Losses {
  downed_by = follow_chains(plan.services)
  Losses { plan, disabled_by: plan.safeguards.map(each => fatal_to(each, downed_by)), downed_by }
}

pub fn Losses.disables(self, lost: ServiceId, id: SafeguardId) -> Bool {
  claim result == is_disabled(@plan, lost, id)

  @disabled_by[id].has(lost)
}

// The services whose loss would disable the safeguard, in order.
pub fn Losses.disabling(self, id: SafeguardId) -> List<ServiceId> {
  @disabled_by[id].keys().sorted()
}

// Those of them that aren't on its "relies on:" lines.
pub fn Losses.disabling_indirectly(self, id: SafeguardId) -> List<ServiceId> {
  listed = Set.of(@plan.safeguards[id].relies_on)
  @disabling(id).filter(lost => not listed.has(lost))
}

// For each service, the others that its loss would take down, in order.
pub fn Losses.downed_services(self) -> List<List<ServiceId>> {
  downed = by_loss(@downed_by, @plan.services.size)
  List.filled_by(downed.size, lost => downed[lost].filter(id => id != lost))
}

// For each service, the safeguards that its loss would disable, in order.
pub fn Losses.disabled_safeguards(self) -> List<List<SafeguardId>> {
  by_loss(@disabled_by, @plan.services.size)
}

// A service comes after all that it relies on, so one pass follows chains of any length.
fn follow_chains(services: [Service]) -> List<Set<ServiceId>> {
  order = supply_order(services) catch _ { panic("a plan with a loop is refused as it's read") }
  var downed_by = List.filled(services.size, Set<ServiceId>())
  for id in order {
    var fatal = fatal_to(services[id], downed_by)
    fatal.add(id)
    downed_by[id] = fatal
  }

  downed_by
}

// The losses that make it fail, given those that take down each service that it names.
fn fatal_to(dependent: Dependent, downed_by: [Set<ServiceId>]) -> Set<ServiceId> {
  var fatal = Set<ServiceId>()
  for id in dependent.relies_on { fatal.add_all(downed_by[id]) }
  for group in dependent.any_of {
    fatal.add_all(downed_by[group[0]].filter(lost => group.all(id => downed_by[id].has(lost))))
  }

  fatal
}

// For each service, the positions of the sets that have it.
fn by_loss(sets: [Set<ServiceId>], service_count: Size) -> List<List<Size>> {
  var positions = List.filled(service_count, List<Size>())
  for at, fatal in sets {
    for lost in fatal { positions[lost].push(at) }
  }

  positions
}
