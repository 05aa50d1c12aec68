// A plain model of what a picture should say. It shares no code with the drawing.
import ../plan { Plan, RiskPath }
import ./model { others_down, would_disable }

pub fn warning_for(plan: Plan, path: RiskPath) -> Text {
  if path.safeguards.is_empty() { return "No safeguards" }
  fatal = fatal_losses(plan, path)
  if fatal.is_empty() { "" } else { "Every safeguard relies on {fatal.join(" ")}" }
}

// The services whose loss would leave the path with none of the safeguards that it has.
fn fatal_losses(plan: Plan, path: RiskPath) -> List<Text> {
  var fatal = List<Text>()
  for lost, service in plan.services {
    working = path.safeguards.count(id => not would_disable(plan, lost, id))
    if working == 0 and path.safeguards.size > 0 { fatal.push(service.name) }
  }

  fatal
}

pub fn box_words(plan: Plan, id: Int) -> Text {
  safeguard = plan.safeguards[id]
  tags = names_of(plan, safeguard.relies_on)
    + safeguard.any_of.map(group => names_of(plan, group).join(" or "))
    + names_of(plan, indirect_losses(plan, id))
  "{id + 1} {safeguard.name} {tags.join(" ")}"
}

pub fn indirect_losses(plan: Plan, id: Int) -> List<Size> {
  List
    .filled_by(plan.services.size, lost => Size(lost))
    .filter(lost => would_disable(plan, lost, id) and not plan.safeguards[id].relies_on.has(lost))
}

const about_dashes =
  "dashed tag The safeguard relies on this service indirectly: losing it disables the safeguard too"

pub fn key_words(plan: Plan) -> List<Text> {
  paths = plan.causes + plan.consequences
  ids = List.filled_by(plan.safeguards.size, id => Size(id))
  var entries = List<Text>()
  for lost, service in plan.services {
    numbers = ids.filter(id => would_disable(plan, lost, id)).map(id => "{id + 1}")
    disabled = match numbers.size {
      0 => "nothing"
      1 => "safeguard"
      else => "safeguards"
    }

    harm = match paths.count(path => fatal_losses(plan, path).has(service.name)) {
      0 => ""
      1 => "and leaves 1 path unprotected"
      count => "and leaves {count} paths unprotected"
    }

    others = names_of(plan, others_down(plan, lost)).join(", ")
    spread = if others.is_empty() { "" } else { "takes down {others} and" }
    entries.push(
      "{service.name} Losing it {spread} disables {disabled} {numbers.join(", ")} {harm}"
    )
  }

  if paths.any(path => path.safeguards.any(id => indirect_losses(plan, id).size > 0)) {
    entries.push(about_dashes)
  }

  unused = ids
    .filter(id => not paths.any(path => path.safeguards.has(id)))
    .map(id => "{id + 1}. {plan.safeguards[id].name}")
  if not unused.is_empty() { entries.push("On no path {unused.join(" ")}") }
  entries
}

pub fn names_of(plan: Plan, services: [Size]) -> List<Text> {
  services.map(id => plan.services[id].name)
}
