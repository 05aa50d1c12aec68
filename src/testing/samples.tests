// Generated paths and plans, for the tests of several modules.
import random { Rng }
import ../ordering
import ../plan { Plan, RiskPath, Safeguard, SafeguardId, Service }

// With so few safeguards, generated paths often share them, cross and repeat.
pub type FewIds = Int where 0 <= it < 5
pub type Row = List<FewIds> where it.size <= 5
pub type Rows = List<Row> where it.size <= 6

pub fn ids_of(row: Row) -> List<SafeguardId> { row.map(id => Size(id)) }

// Each path is named by its position.
pub fn paths_of(rows: [List<SafeguardId>]) -> List<RiskPath> {
  List.filled_by(rows.size, at => RiskPath { name: "{at}", safeguards: rows[at] })
}

// A plan with the five safeguards A to E, and no services.
pub fn plan_with_rows(causes: Rows, consequences: Rows) -> Plan {
  Plan {
    event: "Event",
    safeguards: ["A", "B", "C", "D", "E"].map(name => Safeguard { name }),
    causes: paths_of(causes.map(ids_of)),
    consequences: paths_of(consequences.map(ids_of)),
  }
}

// A plan with short names, which shrinks well when a test fails.
pub data SmallPlan {
  causes: Rows,
  consequences: Rows,
  needs: [[Bool; 3]; 5],  // Which of three services each safeguard relies on.
}

pub fn SmallPlan.without_services(self) -> Plan { plan_with_rows(@causes, @consequences) }

pub fn SmallPlan.with_services(self) -> Plan {
  var plan = Plan { ..@without_services(), services: services_named(["power", "phone", "staff"]) }
  for id, edit safeguard in plan.safeguards {
    for service, is_needed in @needs[id] {
      if is_needed { safeguard.relies_on.push(service) }
    }
  }

  plan
}

pub fn services_named(names: [Text]) -> List<Service> { names.map(name => Service { name }) }

// A whole plan, which may have long names, long paths and more services than there are colors.
// No two of its names are the same.
pub fn plan_from(seed: u32) -> Plan {
  var rng = random.new(seed)
  max_words = one_of(edit rng, [1, 4, 16])
  var plan = Plan { event: name_from(edit rng, "Event", 3 * max_words) }
  if rng.chance(0.5) { plan.title = name_from(edit rng, "Title", 3 * max_words) }

  service_count = one_of(edit rng, [0, 1, 3, 10])
  plan.services = List.filled_by(service_count, id => Service {
    name: name_from(edit rng, "s{id}s", max_words / 2),
  })

  // A service only relies on those before it in a shuffled order, so there's no loop.
  var order = List.filled_by(service_count, id => Size(id))
  rng.shuffle(edit order)
  chain_chance = one_of(edit rng, [0.0, 0.2, 0.5])
  max_groups = one_of(edit rng, [0, 1, 3])
  for at, id in order {
    plan.services[id].relies_on = order[..at].filter(_ => rng.chance(chain_chance)).sorted()
    plan.services[id].any_of = groups_from(edit rng, order[..at], max_groups)
  }

  // If safeguards rely on most services, even a long path is often flagged, and for several.
  need_chance = one_of(edit rng, [0.0, 0.2, 0.6, 0.9])
  for id in 0..one_of(edit rng, [1, 4, 12]) {
    var safeguard = Safeguard { name: name_from(edit rng, "G{id}g", max_words) }
    for service in 0..plan.services.size {
      if rng.chance(need_chance) { safeguard.relies_on.push(service) }
    }

    safeguard.any_of = groups_from(edit rng, order, max_groups)
    plan.safeguards.push(safeguard)
  }

  plan.causes = paths_from(edit rng, "Cause", plan.safeguards.size, max_words)
  plan.consequences = paths_from(edit rng, "Harm", plan.safeguards.size, max_words)
  plan
}

// A plan whose paths may be listed in a good order, so that lifting the flagged ones often costs a
// box.
pub fn well_listed_plan_from(seed: u32) -> Plan {
  var rng = random.new(seed)
  Plan {
    event: "Event",
    services: services_named(["power"]),
    safeguards: List.filled_by(8, id => Safeguard {
      name: "G{id}",
      relies_on: if id < 5 { [0] } else { [] },
    }),
    causes: well_listed_paths(edit rng),
    consequences: well_listed_paths(edit rng),
  }
}

fn well_listed_paths(edit rng: Rng) -> List<RiskPath> {
  paths = paths_of(List.filled_by(one_of(edit rng, [3, 4, 6, 17, 25]), _ => {
    List.filled_by(rng.below(4), _ => Size(rng.below(8)))
  }))

  if rng.chance(0.7) { ordering.arrange(paths) } else { paths }
}

fn groups_from(edit rng: Rng, choices: [Size], max_groups: Int) -> List<List<Size>> {
  if choices.size < 2 { return [] }
  List.filled_by(rng.below(max_groups + 1), _ => {
    var shuffled = copy choices
    rng.shuffle(edit shuffled)
    shuffled.first_items(one_of(edit rng, [2, 2, 4])).sorted()
  })
}

fn paths_from(edit rng: Rng, kind: Str, safeguard_count: Int, max_words: Int) -> List<RiskPath> {
  max_length = one_of(edit rng, [1, 3, 8])

  // A side of 18 gets the search that's for many paths.
  List.filled_by(one_of(edit rng, [0, 1, 2, 4, 7, 18]), at => RiskPath {
    name: name_from(edit rng, "{kind}{at}p", max_words),
    safeguards: List.filled_by(rng.below(max_length + 1), _ => Size(rng.below(safeguard_count))),
  })
}

const words: List<Text> = [
  "a", "door", "can't", "EMERGENCY", "WWW", "illicit", "R&D", "<b>", "#2", "-", "cause:", "24/7",
  "(manned)", "\"off\"", "electromagnetically-operated",
]

fn name_from(edit rng: Rng, first_word: Str, max_words: Int) -> Text {
  var name: Text = first_word
  for _ in 0..rng.below(max_words + 1) { name.add(" {one_of(edit rng, words)}") }
  name
}

pub fn one_of<T: Copy>(edit rng: Rng, choices: [T]) -> T { choices[rng.below(choices.size)] }
