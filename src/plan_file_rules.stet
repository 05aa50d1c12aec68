// What it means for a plan to have been read faithfully. Only claims use these.
part of plan_file

// Whether the plan has just the paths, services and safeguards that the entries list, in that
// order.
spec fn is_plan_of(entries: [Entry], plan: Plan) -> Bool {
  safeguard_names = plan.safeguards.map(safeguard => safeguard.name)
  service_names = plan.services.map(service => service.name)
  are_paths_of(listed(entries, :cause), plan.causes, safeguard_names)
    and are_paths_of(listed(entries, :consequence), plan.consequences, safeguard_names)
    and one_per_service(entries) returns service_entries
    and are_dependents_of(service_entries, plan.services, service_names)
    and are_dependents_of(listed(entries, :safeguard), plan.safeguards, service_names)
}

spec fn listed(entries: [Entry], keyword: Keyword) -> [Entry] {
  entries.filter(entry => entry.heading.keyword == keyword)
}

spec fn are_dependents_of(entries: [Entry], dependents: [Dependent], services: [Text]) -> Bool {
  dependents.size == entries.size
    and every id, dependent in dependents { is_dependent_of(entries[id], dependent, services) }
}

spec fn are_paths_of(entries: [Entry], paths: [RiskPath], safeguards: [Text]) -> Bool {
  paths.size == entries.size
    and every at, path in paths { is_path_of(entries[at], path, safeguards) }
}

// Whether the path has just the safeguards that its entry lists, in that order.
spec fn is_path_of(entry: Entry, path: RiskPath, safeguards: [Text]) -> Bool {
  path.name == entry.heading.value
    and path.safeguards.size == entry.details.size
    and every at, id in path.safeguards {
      id < safeguards.size and is_same_name(entry.details[at].value, safeguards[id])
    }
}

// Whether it relies on just what its entry lists, and has a group for each "any of" line.
spec fn is_dependent_of(entry: Entry, dependent: Dependent, services: [Text]) -> Bool {
  plain_lines = entry.details.filter(line => line.keyword is :relies_on)
  group_lines = entry.details.filter(line => line.keyword is :any_of)
  dependent.name == entry.heading.value
    and are_just_listed(dependent.relies_on, plain_lines, services)
    and dependent.any_of.size == group_lines.size
    and every at, ids in dependent.any_of { are_backups_of(group_lines[at], ids, services) }
}

spec fn are_backups_of(line: Line, ids: [ServiceId], services: [Text]) -> Bool {
  ids.size >= 2 and are_just_listed(ids, [line], services)
}

spec fn are_just_listed(ids: [ServiceId], lines: [Line], services: [Text]) -> Bool {
  opaque

  has_all_listed(ids, lines, services) and are_all_listed(ids, lines, services)
}

spec fn has_all_listed(ids: [ServiceId], lines: [Line], services: [Text]) -> Bool {
  every line in lines {
    line.names() returns names and every name in names { has_named(ids, name, services) }
  }
}

spec fn has_named(ids: [ServiceId], name: Str, services: [Text]) -> Bool {
  any id in ids { id < services.size and is_same_name(name, services[id]) }
}

spec fn are_all_listed(ids: [ServiceId], lines: [Line], services: [Text]) -> Bool {
  every id in ids {
    id < services.size and any line in lines { lists(line, services[id]) }
  }
}

spec fn lists(line: Line, service: Str) -> Bool {
  line.names() returns names and any name in names { is_same_name(name, service) }
}

spec fn has_distinct_names(plan: Plan) -> Bool {
  are_distinct(plan.services.map(each => each.name))
    and are_distinct(plan.safeguards.map(each => each.name))
}
