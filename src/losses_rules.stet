// What it means for a loss to spread. Only claims use these.
part of losses

// Whether a service is down once the loss of `lost` has spread for that many steps.
spec fn is_down(services: [Service], id: Int, lost: Int, steps: Int) -> Bool {
  decreases (max(steps, 0), 0)

  id == lost
    or (steps > 0
      and 0 <= id < services.size
      and has_failed(services, services[id], lost, steps - 1))
}

spec fn has_failed(services: [Service], dependent: Dependent, lost: Int, steps: Int) -> Bool {
  decreases (max(steps, 0), 1)

  any id in dependent.relies_on { is_down(services, id, lost, steps) }
    or any group in dependent.any_of {
      every id in group { is_down(services, id, lost, steps) }
    }
}

// These let a loss spread for as many steps as there are services. The claims on Losses show that
// more steps would change nothing.
pub spec fn is_taken_down(plan: Plan, lost: Int, id: ServiceId) -> Bool {
  id < plan.services.size and is_down(plan.services, id, lost, plan.services.size)
}

pub spec fn is_disabled(plan: Plan, lost: Int, id: SafeguardId) -> Bool {
  id < plan.safeguards.size
    and has_failed(plan.services, plan.safeguards[id], lost, plan.services.size)
}

// Whether `fatal` has just the losses that take the service down, in `enough` steps or any more.
spec fn is_settled(services: [Service], id: Int, fatal: Set<ServiceId>, enough: Int) -> Bool {
  every lost: ServiceId {
    every steps: Int {
      if steps >= enough { fatal.has(lost) == is_down(services, id, lost, steps) }
    }
  }
}

spec fn are_fatal_to(
  services: [Service],
  dependent: Dependent,
  fatal: Set<ServiceId>,
  enough: Int,
) -> Bool {
  every lost: ServiceId {
    every steps: Int {
      if steps >= enough {
        fatal.has(lost) == has_failed(services, dependent, lost, steps)
      }
    }
  }
}

// A loss never stops short. A service that's said to stay up has all that it relies on, and one of
// each group, still up. So does a safeguard that's said to work.
pub proof fn what_works_has_all_it_needs(losses: Losses, lost: ServiceId, id: Size) {
  spec plan = losses.plan
  claim if id < plan.services.size and not losses.downed_by[id].has(lost) {
    is_supplied(losses, plan.services[id], lost)
  }

  claim if id < plan.safeguards.size and not losses.disabled_by[id].has(lost) {
    is_supplied(losses, plan.safeguards[id], lost)
  }

  prove if id < plan.services.size {
    losses.downed_by[id].has(lost) == is_down(plan.services, id, lost, plan.services.size + 1)
  }

  prove if id < plan.safeguards.size {
    losses.disabled_by[id].has(lost) == is_disabled(plan, lost, id)
  }
}

spec fn is_supplied(losses: Losses, dependent: Dependent, lost: ServiceId) -> Bool {
  every id in dependent.relies_on { not is_taken_down(losses.plan, lost, id) }
    and every group in dependent.any_of {
      any id in group { not is_taken_down(losses.plan, lost, id) }
    }
}

spec fn fails_with(dependent: Dependent, downed_by: [Set<ServiceId>], lost: ServiceId) -> Bool {
  downs_any(dependent.relies_on, downed_by, lost)
    or any group in dependent.any_of { downs_all(group, downed_by, lost) }
}

spec fn downs_any(ids: [ServiceId], downed_by: [Set<ServiceId>], lost: ServiceId) -> Bool {
  any id in ids { id < downed_by.size and downed_by[id].has(lost) }
}

spec fn downs_all(ids: [ServiceId], downed_by: [Set<ServiceId>], lost: ServiceId) -> Bool {
  every id in ids { id < downed_by.size and downed_by[id].has(lost) }
}

// If all that it names is settled, their sets say when it fails.
proof fn one_step(
  services: [Service],
  dependent: Dependent,
  downed_by: [Set<ServiceId>],
  fatal: Set<ServiceId>,
  enough: Int,
) {
  require every id: ServiceId {
    if dependent.names(id) {
      id < downed_by.size and is_settled(services, id, downed_by[id], enough)
    }
  }

  require every lost: ServiceId { fatal.has(lost) == fails_with(dependent, downed_by, lost) }
  claim are_fatal_to(services, dependent, fatal, enough)
}
