// Reads a plan from its text. README.md describes the format.
import unicode
import ./mistake { Mistake }
import ./names { Names, are_distinct, is_same_name, looks_blank }
import ./plan { Dependent, Plan, RiskPath, ServiceId, supply_order }

part plan_file_rules

table Keyword | prefix: Str {
  title       | "title:"
  event       | "event:"
  services    | "services:"
  service     | "service:"
  safeguard   | "safeguard:"
  relies_on   | "relies on:"
  any_of      | "relies on any of:"
  cause       | "cause:"
  consequence | "consequence:"
  item        | "-"
}

data Line { number: Int, keyword: Keyword, value: Text }

fn Line.mistake(self, message: Str) -> Mistake { Mistake { line_number: @number, message } }

// A line, and the lines below it that add to it.
data Entry { heading: Line, details: List<Line> = [] }

pub fn parse(text: Str) -> Plan {
  claim if succeeds { is_plan_of(group(read_lines(split_lines(text))), result) }

  // One service can't pass for two that fail separately, and one safeguard can't get two numbers.
  claim if succeeds { has_distinct_names(result) }

  // No service relies on itself, directly or through others.
  claim if succeeds { supply_order(result.services) returns _ }

  plan_of(group(read_lines(split_lines(text))))
}

fn plan_of(entries: [Entry]) -> Plan {
  claim if succeeds { is_plan_of(entries, result) }
  claim if succeeds { has_distinct_names(result) }
  claim if succeeds { supply_order(result.services) returns _ }

  event = only_value(entries, :event)
    else fail Mistake { line_number: none, message: "the plan needs an \"event:\" line" }
  var plan = Plan { title: only_value(entries, :title), event }

  service_entries = one_per_service(entries)
  services = declare_services(service_entries)
  plan.services = read_services(service_entries, services)

  var safeguards = Names("safeguard")
  declarations = entries_of(entries, :safeguard)
  for at, entry in declarations {
    invariant plan.safeguards.size == at
    invariant safeguards.declared == plan.safeguards.map(each => each.name)
    invariant every id, safeguard in plan.safeguards {
      is_dependent_of(declarations[id], safeguard, services.declared)
    }

    safeguards.declare(entry.heading.value, entry.heading.number)
    plan.safeguards.push(entry.to_dependent(services))
  }

  prove every id, safeguard in plan.safeguards {
    is_dependent_of(declarations[id], safeguard, plan.services.map(each => each.name))
  }

  plan.causes = entries_of(entries, :cause).map(entry => entry.to_path(safeguards))
  plan.consequences = entries_of(entries, :consequence).map(entry => entry.to_path(safeguards))
  plan
}

fn read_lines(written: [Text]) -> List<Line> {
  // Each line is understood and kept, in its place, unless it's blank or a comment.
  claim if succeeds {
    every index in 0..written.size {
      read_line(index + 1, written[index]) returns found
        and if found is some(line) { result.has(line) }
    }
  }

  claim if succeeds {
    every at in 1..result.size { result[at - 1].number < result[at].number }
  }

  claim if succeeds {
    every line in result {
      1 <= line.number <= written.size and read_line(line.number, written[line.number - 1]) == line
    }
  }

  // No line reaches past a commented-out heading, to add to the one above that.
  claim if succeeds { stay_below_own_headings(result, written) }

  var lines = List<Line>(), has_lost_heading = false
  for index, text in written {
    invariant stay_below_own_headings(lines, written)
    invariant has_lost_heading or has_no_commented_heading(written, last_number(lines), index)

    if read_line(index + 1, text) is some(line) {
      if has_lost_heading and line.keyword is :relies_on | :any_of | :item {
        fail line.mistake("this line's heading is commented out")
      }

      lines.push(line)
      has_lost_heading = false
    } else if is_commented_heading(text) {
      has_lost_heading = true
    }
  }

  lines
}

fn is_commented_heading(written: Str) -> Bool {
  (signs, text) = unicode.split_prefix_where(written, char => char == '#' or char.is_space())
  signs.has('#') and keyword_of(text) is some(:cause | :consequence | :safeguard | :service)
}

fn keyword_of(text: Str) -> Keyword? {
  lower = text.lower_ascii()
  Keyword.all.first_where(known => lower.starts_with(known.prefix))
}

fn group(lines: [Line]) -> List<Entry> {
  // No line is lost, repeated or moved, so each one adds to the heading that's nearest above it.
  claim if succeeds {
    result.flat_map(entry => [entry.heading] + entry.details) == lines
  }

  claim if succeeds {
    every entry in result { is_well_formed(entry) }
  }

  var entries = List<Entry>()
  for at, line in lines {
    invariant entries.flat_map(entry => [entry.heading] + entry.details) == lines[..at]

    above = entries.last()?.heading.keyword
    if line.keyword is :relies_on | :any_of and above is not some(:safeguard | :service) {
      fail line.mistake(
        "\"{line.keyword.prefix}\" belongs below a \"safeguard:\" or \"service:\" line"
      )
    }

    if line.keyword is :item and above is not some(:cause | :consequence) {
      fail line.mistake("\"-\" belongs below a \"cause:\" or \"consequence:\" line")
    }

    if line.keyword is :relies_on | :any_of | :item {
      entries[entries.size - 1].details.push(line)
    } else {
      entries.push(Entry { heading: line })
    }
  }

  entries
}

// Besides LF and CR LF, Unicode has these, which text pasted from other programs may hold. If one
// were read as a space, the line after it would vanish into a name or a comment.
const other_line_breaks: List<Text> = ["\r", "\u{b}", "\u{c}", "\u{85}", "\u{2028}", "\u{2029}"]

fn split_lines(text: Str) -> List<Text> {
  var plain = text.replace("\r\n", "\n")
  for line_break in other_line_breaks { plain = plain.replace(line_break, "\n") }
  plain.lines().map(line => Text(line))  // This also drops a byte-order mark.
}

// Returns none for a blank line or a comment.
fn read_line(number: Int, written: Str) -> Line? {
  text = unicode.words(written).join(" ")
  if text.is_empty() or text.starts_with("#") { return none }
  keyword = keyword_of(text) else {
    choices = Keyword.all.map(known => "\"{known.prefix}\"").join(", ")
    fail Mistake { line_number: number, message: "a line has to start with one of {choices}" }
  }

  line = Line { number, keyword, value: text[keyword.prefix.size..].trim() }
  if looks_blank(line.value) { fail line.mistake("nothing follows \"{keyword.prefix}\"") }
  line
}

// Whether there's an "event:" line, whatever mistakes are in it or around it. One mistake is the
// wrong encoding: UTF-16 has a zero beside each of the keyword's letters, and a mark at its start
// that isn't UTF-8.
pub fn has_event_line(bytes: [u8]) -> Bool {
  split_lines(bytes.utf8_lossy().replace("\u{0}", "")).any(line => {
    (start, some(_)) = line.cut(':') else return false
    unicode.trim_where(start, is_padding).equals_no_case_ascii(Keyword.event.name)
  })
}

fn is_padding(char: Char) -> Bool {
  char.is_space() or unicode.is_default_ignorable(char) or char == '\u{fffd}'
}

fn entries_of(entries: [Entry], keyword: Keyword) -> List<Entry> {
  entries.filter(entry => entry.heading.keyword == keyword)
}

// The "service:" entries, and one like them for each name on a "services:" line, in order.
fn one_per_service(entries: [Entry]) -> List<Entry> {
  // A service keeps the lines below it, and gets no others.
  claim if succeeds {
    every entry in entries {
      if entry.heading.keyword is :service { result.has(entry) }
    }
      and every entry in result {
        entry.details.is_empty() or (entry.heading.keyword is :service and entries.has(entry))
      }
  }

  var found = List<Entry>()
  for entry in entries {
    line = entry.heading
    if line.keyword is :service {
      if line.value.has(',') { fail line.mistake("a service's name can't have a comma") }
      found.push(entry)
    } else if line.keyword is :services {
      for name in line.names() {
        found.push(Entry { heading: Line { number: line.number, keyword: :service, value: name } })
      }
    }
  }

  found
}

fn declare_services(entries: [Entry]) -> Names {
  claim if succeeds { result.declared == entries.map(entry => entry.heading.value) }

  var names = Names("service")
  for entry in entries { names.declare(entry.heading.value, entry.heading.number) }

  names
}

fn read_services(entries: [Entry], names: Names) -> List<Dependent> {
  proved require names.declared == entries.map(entry => entry.heading.value)
  claim if succeeds { result.map(each => each.name) == names.declared }
  claim if succeeds { are_services_of(entries, result) }
  claim if succeeds { supply_order(result) returns _ }

  services = entries.map(entry => entry.to_dependent(names))
  prove services.map(each => each.name) == names.declared
  _ = supply_order(services) catch cycle { fail loop_mistake(cycle.nodes, entries, names) }
  services
}

// In `ids`, each service relies on the next, and the last relies on the first.
fn loop_mistake(ids: [u32], entries: [Entry], services: Names) -> Mistake {
  start = ids.find_min_by(id => id) else panic("a loop has a service")
  first = entries[ids[start]]
  rest = ids[start + 1..] + ids[..start + 1]
  line = first.details.first_where(detail => ids_on([detail], services).has(rest[0]))
    else panic("a service in a loop names the next one")
  chain = rest.map(id => "\"{services.declared[id]}\"").join(", which relies on ")
  line.mistake("there's a loop: \"{first.heading.value}\" relies on {chain}")
}

fn only_value(entries: [Entry], keyword: Keyword) -> Text? {
  found = entries_of(entries, keyword)
  if found.size > 1 {
    fail found[1].heading.mistake("a plan has only one {keyword.name}")
  }

  found.first()?.heading.value
}

fn Line.names(self) -> List<Str> {
  claim if succeeds {
    result.size == @value.parts(',').size
      and every at, name in result { name == @value.parts(',')[at].trim() }
  }

  names = @value.split(',').map(name => name.trim())
  if names.any(name => looks_blank(name)) { fail @mistake("a name is missing beside a comma") }
  names
}

// The ids of all the names that the lines list, once each and in order.
fn ids_on(lines: [Line], services: Names) -> List<ServiceId> {
  claim if succeeds { are_just_listed(result, lines, services.declared) }

  var ids = List<ServiceId>()
  for done, line in lines {
    invariant are_all_listed(ids, lines, services.declared)

    names = line.names()
    for at, name in names {
      invariant has_all_listed(ids, lines[..done], services.declared)
      invariant every earlier in names[..at] { has_named(ids, earlier, services.declared) }

      ids.push_unique(services.id_of(name, line.number))
    }
  }

  ids.sorted()
}

fn Entry.to_dependent(self, services: Names) -> Dependent {
  claim if succeeds { is_dependent_of(self, result, services.declared) }

  Dependent {
    name: @heading.value,
    relies_on: ids_on(@details.filter(line => line.keyword is :relies_on), services),
    any_of: @details.filter(line => line.keyword is :any_of).map(line => line.to_group(services)),
  }
}

fn Line.to_group(self, services: Names) -> List<ServiceId> {
  claim if succeeds { is_group_of(self, result, services.declared) }

  ids = ids_on([self], services)
  if ids.size < 2 {
    fail @mistake("\"{@keyword.prefix}\" needs at least two different services")
  }

  ids
}

fn Entry.to_path(self, safeguards: Names) -> RiskPath {
  claim if succeeds { is_path_of(self, result, safeguards.declared) }

  RiskPath {
    name: @heading.value,
    safeguards: @details.map(line => safeguards.id_of(line.value, line.number)),
  }
}
