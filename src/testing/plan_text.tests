// Writes plans as text, and says what reading one gives.
import random { Rng }
import ../plan { Dependent, Plan, RiskPath, Service, ServiceId }
import ../plan_file
import ./samples { one_of }

// The mistake's line and message, or "accepted".
pub fn refusal(text: Str) -> Text {
  _ = plan_file.parse(text) catch mistake {
    return "{mistake.line_number else 0}: {mistake.message}"
  }

  "accepted"
}

// Writes a plan as someone might: with its kinds of entry mixed, and its lists over several lines.
pub fn lines_of(plan: Plan, edit rng: Rng) -> List<Text> {
  var kinds: List<List<List<Text>>> = [
    [["event: {plan.event}"]],
    if plan.title is some(title) { [["title: {title}"]] } else { [] },
    service_lines(plan, edit rng),
    plan.safeguards.map(safeguard => dependent_lines(plan, "safeguard:", safeguard, edit rng)),
    plan.causes.map(path => path_lines(plan, "cause:", path)),
    plan.consequences.map(path => path_lines(plan, "consequence:", path)),
  ]

  var lines = List<Text>()
  while kinds.any(entries => not entries.is_empty()) {
    edit entries = kinds[rng.below(kinds.size)]
    if not entries.is_empty() { lines.append(entries.remove(0)) }
  }

  lines
}

fn service_lines(plan: Plan, edit rng: Rng) -> List<List<Text>> {
  is_listed = rng.chance(0.7)
  plan.services.chunks_by(relies_on_nothing).flat_map(run => {
    if is_listed and relies_on_nothing(run[0]) {
      list_lines("services:", run.map(service => service.name), edit rng).map(line => [line])
    } else {
      run.map(service => dependent_lines(plan, "service:", service, edit rng))
    }
  })
}

fn relies_on_nothing(service: Service) -> Bool { service == Service { name: service.name } }

fn dependent_lines(plan: Plan, keyword: Str, dependent: Dependent, edit rng: Rng) -> List<Text> {
  needs = jumbled_names(plan, dependent.relies_on, edit rng)
  var details = list_lines("relies on:", needs, edit rng), at = 0
  for ids in dependent.any_of {
    at += rng.below(details.size - at + 1)
    details.insert(at, "relies on any of: {jumbled_names(plan, ids, edit rng).join(", ")}")
    at += 1
  }

  ["{keyword} {dependent.name}"] + details
}

fn jumbled_names(plan: Plan, ids: [ServiceId], edit rng: Rng) -> List<Text> {
  var names = ids.map(id => plan.services[id].name)
  if not names.is_empty() and rng.chance(0.3) { names.push(one_of(edit rng, names)) }
  rng.shuffle(edit names)
  names
}

fn list_lines(keyword: Str, names: [Text], edit rng: Rng) -> List<Text> {
  names.chunks(one_of(edit rng, [1, 2, 100])).map(some_names => "{keyword} {some_names.join(", ")}")
}

fn path_lines(plan: Plan, keyword: Str, path: RiskPath) -> List<Text> {
  ["{keyword} {path.name}"] + path.safeguards.map(id => "- {plan.safeguards[id].name}")
}

pub fn is_heading(line: Str) -> Bool {
  not line.starts_with("-") and not line.starts_with("relies on")
}
