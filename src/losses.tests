import ./testing/model { others_down, would_disable }
import ./testing/samples { plan_from }

test "each loss does what a plain model says, and every list is in order" (seed: u32) {
  sample = plan_from(seed)
  losses = Losses(sample)
  services = List.filled_by(sample.services.size, id => Size(id))
  safeguards = List.filled_by(sample.safeguards.size, id => Size(id))
  expect losses.downed_services() == services.map(lost => others_down(sample, lost))
  expect losses.disabled_safeguards()
    == services.map(lost => safeguards.filter(id => would_disable(sample, lost, id)))
  for id in safeguards {
    expect losses.disabling(id) == services.filter(lost => would_disable(sample, lost, id))
  }
}

test "a loss runs down a long chain, and not up it" {
  chain = Plan {
    event: "Event",
    services: List.filled_by(300, id => Service {
      name: "link",
      relies_on: if id < 299 { [id + 1] } else { [] },
    }),
    safeguards: [Dependent { name: "valve", relies_on: [100] }],
  }

  expect Losses(chain).disabling(0) == List.filled_by(200, at => Size(100 + at))
}
