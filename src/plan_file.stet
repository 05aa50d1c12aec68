// Builds a plan from the entries in its text. README.md describes the format.
import ./mistake { Mistake }
import ./names { Names, are_distinct, is_same_name }
import ./plan { Dependent, Plan, RiskPath, Safeguard, Service, ServiceId, supply_order }
import ./plan_lines { Entry, Keyword, Line, gather_entries, read_lines, split_lines }

part plan_file_rules

pub fn parse(text: Str) -> Plan {
  claim if succeeds {
    is_plan_of(gather_entries(read_lines(split_lines(text))), result)
  }

  // One service can't pass for two that fail separately, and one safeguard can't get two numbers.
  claim if succeeds { has_distinct_names(result) }

  // No service relies on itself, directly or through others.
  claim if succeeds { supply_order(result.services) returns _ }

  plan_of(gather_entries(read_lines(split_lines(text))))
}

fn plan_of(entries: [Entry]) -> Plan {
  claim if succeeds { is_plan_of(entries, result) }
  claim if succeeds { has_distinct_names(result) }
  claim if succeeds { supply_order(result.services) returns _ }

  event = only_value(entries, :event)
    else fail Mistake { line_number: none, message: "the plan needs an \"event:\" line" }
  title = only_value(entries, :title)
  (services, service_names) = read_services(one_per_service(entries))
  (safeguards, safeguard_names) = read_safeguards(headed_by(entries, :safeguard), service_names)
  causes = headed_by(entries, :cause).map(entry => read_path(entry, safeguard_names))
  consequences = headed_by(entries, :consequence).map(entry => read_path(entry, safeguard_names))
  Plan { title, event, services, safeguards, causes, consequences }
}

fn headed_by(entries: [Entry], keyword: Keyword) -> List<Entry> {
  entries.filter(entry => entry.heading.keyword == keyword)
}

fn only_value(entries: [Entry], keyword: Keyword) -> Text? {
  found = headed_by(entries, keyword)
  if found.size > 1 {
    fail found[1].heading.mistake("a plan has only one {keyword.name}")
  }

  found.first()?.heading.value
}

// The "service:" entries, and one like them for each name on a "services:" line, in order.
fn one_per_service(entries: [Entry]) -> List<Entry> {
  // A service keeps the lines below it, and gets no others.
  claim if succeeds {
    every entry in entries {
      if entry.heading.keyword is :service { result.has(entry) }
    }
      and every entry in result {
        entry.details.is_empty() or (entry.heading.keyword is :service and entries.has(entry))
      }
  }

  var found = List<Entry>()
  for entry in entries {
    line = entry.heading
    if line.keyword is :service {
      if line.value.has(',') { fail line.mistake("a service's name can't have a comma") }
      found.push(entry)
    } else if line.keyword is :services {
      for name in line.names() {
        found.push(Entry { heading: Line { number: line.number, keyword: :service, value: name } })
      }
    }
  }

  found
}

// A service may rely on one that's declared below it, so they're all declared before any is read.
fn read_services(entries: [Entry]) -> (List<Service>, Names) {
  claim if succeeds { result.0.map(each => each.name) == result.1.declared }
  claim if succeeds { are_dependents_of(entries, result.0, result.1.declared) }
  claim if succeeds { supply_order(result.0) returns _ }

  names = declare_services(entries)
  services = entries.map(entry => read_dependent(entry, names))
  _ = supply_order(services) catch cycle { fail loop_mistake(cycle.nodes, entries, names) }
  (services, names)
}

fn declare_services(entries: [Entry]) -> Names {
  claim if succeeds { result.declared == entries.map(entry => entry.heading.value) }

  var names = Names("service")
  for entry in entries { names.declare(entry.heading.value, entry.heading.number) }

  names
}

// Nothing relies on a safeguard, so each is read as it's declared, and the first mistake among them
// is the one that's reported.
fn read_safeguards(entries: [Entry], services: Names) -> (List<Safeguard>, Names) {
  claim if succeeds { result.0.map(each => each.name) == result.1.declared }
  claim if succeeds { are_dependents_of(entries, result.0, services.declared) }

  var safeguards = List<Safeguard>(), names = Names("safeguard")
  for entry in entries {
    names.declare(entry.heading.value, entry.heading.number)
    safeguards.push(read_dependent(entry, services))
  }

  (safeguards, names)
}

// In `ids`, each service relies on the next, and the last relies on the first.
fn loop_mistake(ids: [u32], entries: [Entry], services: Names) -> Mistake {
  start = ids.find_min_by(id => id) else panic("a loop has a service")
  first = entries[ids[start]]
  rest = ids[start + 1..] + ids[..start + 1]
  line = first.details.first_where(detail => ids_on([detail], services).has(rest[0]))
    else panic("a service in a loop names the next one")
  chain = rest.map(id => "\"{services.declared[id]}\"").join(", which relies on ")
  line.mistake("there's a loop: \"{first.heading.value}\" relies on {chain}")
}

// The ids of all the names that the lines list, once each and in order.
fn ids_on(lines: [Line], services: Names) -> List<ServiceId> {
  claim if succeeds { are_just_listed(result, lines, services.declared) }

  var ids = List<ServiceId>()
  for done, line in lines {
    invariant are_all_listed(ids, lines, services.declared)

    names = line.names()
    for at, name in names {
      invariant has_all_listed(ids, lines[..done], services.declared)
      invariant every earlier in names[..at] { has_named(ids, earlier, services.declared) }

      ids.push_unique(services.id_of(name, line.number))
    }
  }

  ids.sorted()
}

fn read_dependent(entry: Entry, services: Names) -> Dependent {
  claim if succeeds { is_dependent_of(entry, result, services.declared) }

  Dependent {
    name: entry.heading.value,
    relies_on: ids_on(entry.details.filter(line => line.keyword is :relies_on), services),
    any_of: entry.details
      .filter(line => line.keyword is :any_of)
      .map(line => read_backups(line, services)),
  }
}

fn read_backups(line: Line, services: Names) -> List<ServiceId> {
  claim if succeeds { are_backups_of(line, result, services.declared) }

  ids = ids_on([line], services)
  if ids.size < 2 {
    fail line.mistake("\"{line.keyword.prefix}\" needs at least two different services")
  }

  ids
}

fn read_path(entry: Entry, safeguards: Names) -> RiskPath {
  claim if succeeds { is_path_of(entry, result, safeguards.declared) }

  RiskPath {
    name: entry.heading.value,
    safeguards: entry.details.map(line => safeguards.id_of(line.value, line.number)),
  }
}
