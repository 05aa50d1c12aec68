// Slow, plain models of shared boxes and of losses. They share no code with the program.
import ../plan { Dependent, Plan, RiskPath, SafeguardId }

// How many safeguards two paths can share while both keep their order, by trying every way.
pub fn most_shared(a: [SafeguardId], b: [SafeguardId]) -> Int {
  if a.is_empty() { return 0 }
  var most = most_shared(a[1..], b)
  for at, id in b {
    if id == a[0] { most = max(most, 1 + most_shared(a[1..], b[at + 1..])) }
  }

  most
}

pub fn shared_by_neighbors(paths: [RiskPath]) -> Int {
  var total = 0
  for at in 1..paths.size {
    total += most_shared(paths[at - 1].safeguards, paths[at].safeguards)
  }

  total
}

// Which services are down in the end, by taking down whatever fails until nothing more does.
fn down_after(plan: Plan, lost: Int) -> List<Bool> {
  var is_down = List.filled_by(plan.services.size, id => id == lost)
  loop {
    next = List.filled_by(is_down.size, id => is_down[id] or has_failed(plan.services[id], is_down))
    if next == is_down { return is_down }
    is_down = next
  }
}

fn has_failed(dependent: Dependent, is_down: [Bool]) -> Bool {
  dependent.relies_on.any(id => is_down[id])
    or dependent.any_of.any(group => group.all(id => is_down[id]))
}

pub fn others_down(plan: Plan, lost: Int) -> List<Size> {
  is_down = down_after(plan, lost)
  List.filled_by(is_down.size, id => Size(id)).filter(id => is_down[id] and id != lost)
}

pub fn would_disable(plan: Plan, lost: Int, id: Int) -> Bool {
  has_failed(plan.safeguards[id], down_after(plan, lost))
}
