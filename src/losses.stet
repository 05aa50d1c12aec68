// Works out what the loss of each service would take down and disable.
import ./plan { Dependent, Plan, SafeguardId, Service, ServiceId, supply_order }

part losses_rules

pub type Losses {
  pub readonly plan: read Plan,
  downed_by: List<Set<ServiceId>>,  // For each service, the losses that take it down, its own too.
  disabled_by: List<Set<ServiceId>>,  // For each safeguard, the losses that disable it.
}
  claim @downed_by.size == @plan.services.size
    and every id, fatal in @downed_by { is_settled(@plan.services, id, fatal, @plan.services.size) }

  claim @disabled_by.size == @plan.safeguards.size and every id, fatal in @disabled_by {
    are_fatal_to(@plan.services, @plan.safeguards[id], fatal, @plan.services.size)
  }

pub fn Losses.new(plan: Plan) -> Losses {
  require every safeguard in plan.safeguards {
    every id in safeguard.relies_on { id < plan.services.size }
      and every group in safeguard.any_of {
        every id in group { id < plan.services.size }
      }
  }

  claim result.plan == plan

  downed_by = follow_chains(plan.services)
  disabled_by = plan.safeguards.map(safeguard => fatal_to(safeguard, downed_by))
  Losses { plan, downed_by, disabled_by }
}

pub fn Losses.disables(self, lost: ServiceId, id: SafeguardId) -> Bool {
  claim result == is_disabled(@plan, lost, id)

  @disabled_by[id].has(lost)
}

// The services whose loss would disable the safeguard, in order.
pub fn Losses.disabling(self, id: SafeguardId) -> List<ServiceId> {
  claim every lost: ServiceId { result.has(lost) == is_disabled(@plan, lost, id) }

  @disabled_by[id].keys().sorted()
}

// Those of them that aren't on its "relies on:" lines.
pub fn Losses.disabling_indirectly(self, id: SafeguardId) -> List<ServiceId> {
  listed = Set.of(@plan.safeguards[id].relies_on)
  @disabling(id).filter(lost => not listed.has(lost))
}

// For each service, the others that its loss would take down, in order.
pub fn Losses.downed_services(self) -> List<List<ServiceId>> {
  claim result.size == @plan.services.size and every lost, others in result {
    every id: ServiceId {
      others.has(id) == (id != lost and is_taken_down(@plan, lost, id))
    }
  }

  downed = by_loss(@downed_by, @plan.services.size)
  List.filled_by(downed.size, lost => downed[lost].filter(id => id != lost))
}

// For each service, the safeguards that its loss would disable, in order.
pub fn Losses.disabled_safeguards(self) -> List<List<SafeguardId>> {
  claim result.size == @plan.services.size and every lost, disabled in result {
    every id: SafeguardId { disabled.has(id) == is_disabled(@plan, lost, id) }
  }

  by_loss(@disabled_by, @plan.services.size)
}

// A service comes after all that it relies on, so one pass follows chains of any length.
fn follow_chains(services: [Service]) -> List<Set<ServiceId>> {
  claim result.size == services.size
    and every id, fatal in result { is_settled(services, id, fatal, services.size) }

  order = supply_order(services) catch _ { panic("a plan with a loop is refused as it's read") }
  var downed_by = List.filled(services.size, Set<ServiceId>())
  for done, id in order {
    invariant downed_by.size == services.size
      and every earlier in order[..done] { is_settled(services, earlier, downed_by[earlier], done) }

    var fatal = fatal_to(services[id], downed_by)
    proof one_step(services, services[id], downed_by, fatal, done)
    fatal.add(id)
    prove is_settled(services, id, fatal, done + 1)
    downed_by[id] = fatal
  }

  downed_by
}

// The losses that make it fail, given those that take down each service that it names.
fn fatal_to(dependent: Dependent, downed_by: [Set<ServiceId>]) -> Set<ServiceId> {
  claim every lost: ServiceId { result.has(lost) == fails_with(dependent, downed_by, lost) }

  var fatal = Set<ServiceId>()
  for done, id in dependent.relies_on {
    invariant every lost: ServiceId {
      fatal.has(lost) == downs_any(dependent.relies_on[..done], downed_by, lost)
    }

    fatal.add_all(downed_by[id])
  }

  for done, group in dependent.any_of {
    invariant every lost: ServiceId {
      fatal.has(lost)
        == (downs_any(dependent.relies_on, downed_by, lost)
          or any earlier in dependent.any_of[..done] { downs_all(earlier, downed_by, lost) })
    }

    fatal.add_all(fatal_to_all(group, downed_by))
  }

  fatal
}

fn fatal_to_all(group: [ServiceId], downed_by: [Set<ServiceId>]) -> Set<ServiceId> {
  claim every lost: ServiceId { result.has(lost) == downs_all(group, downed_by, lost) }

  var fatal = downed_by[group[0]]
  for done, id in group {
    invariant every lost: ServiceId {
      fatal.has(lost)
        == (downed_by[group[0]].has(lost) and downs_all(group[..done], downed_by, lost))
    }

    fatal.retain_all(downed_by[id])
  }

  fatal
}

// For each service, the positions of the sets that have it.
fn by_loss(sets: [Set<ServiceId>], service_count: Size) -> List<List<Size>> {
  claim result.size == service_count and every lost in 0..service_count {
    every at: Size {
      result[lost].has(at) == (at < sets.size and sets[at].has(lost))
    }
  }

  var positions = List.filled(service_count, List<Size>())
  for at, fatal in sets {
    for lost in fatal {
      invariant positions.size == service_count and every service in 0..service_count {
        every other: Size {
          positions[service].has(other)
            == ((other < at or (other == at and not _rest.has(service)))
              and sets[other].has(service))
        }
      }

      positions[lost].push(at)
    }
  }

  positions
}
