// Reads a plan from its text. README.md describes the format.
//
// Every safeguard and service has to be declared. Otherwise a misspelled one would count as a new,
// independent thing, and could hide a flag.
import unicode
import ./plan { Plan, RiskPath, Safeguard, ServiceId }

pub data Mistake { line_number: Int?, message: Text }

pub fn Mistake.describe(self) -> Text {
  if @line_number is some(number) { "line {number}: {@message}" } else { @message }
}

table Keyword | prefix: Str {
  title       | "title:"
  event       | "event:"
  services    | "services:"
  safeguard   | "safeguard:"
  relies_on   | "relies on:"
  cause       | "cause:"
  consequence | "consequence:"
  item        | "-"
}

data Line { number: Int, keyword: Keyword, value: Text }

fn Line.mistake(self, message: Str) -> Mistake { Mistake { line_number: @number, message } }

// A line, and the lines below it that add to it.
data Entry { heading: Line, details: List<Line> = [] }

// The declared names of one kind, whose ids count up from 0.
type Names { kind: Str, ids: Map<Text, Size> = Map() }

fn Names.declare(edit self, name: Str, line: Line) {
  key = unicode.name_key(name)
  if @ids.has(key) {
    fail line.mistake("the {@kind} \"{name}\" is declared twice")
  }

  @ids[key] = @ids.size
}

fn Names.id_of(self, name: Str, line: Line) -> Size {
  @ids.get(unicode.name_key(name)) else fail line.mistake("the {@kind} \"{name}\" isn't declared")
}

pub fn parse(text: Str) -> Plan {
  entries = read_entries(text)
  event = only_value(entries, :event)
    else fail Mistake { line_number: none, message: "the plan needs an \"event:\" line" }
  var plan = Plan { title: only_value(entries, :title), event }

  var services = Names { kind: "service" }
  for entry in entries_of(entries, :services) {
    for name in entry.heading.names() {
      services.declare(name, entry.heading)
      plan.services.push(name)
    }
  }

  var safeguards = Names { kind: "safeguard" }
  for entry in entries_of(entries, :safeguard) {
    safeguards.declare(entry.heading.value, entry.heading)
    plan.safeguards.push(entry.to_safeguard(services))
  }

  plan.causes = entries_of(entries, :cause).map(entry => entry.to_path(safeguards))
  plan.consequences = entries_of(entries, :consequence).map(entry => entry.to_path(safeguards))
  plan
}

fn read_entries(text: Str) -> List<Entry> {
  var entries = List<Entry>()
  for index, written in split_lines(text) {
    line = read_line(index + 1, written) else continue
    above = entries.last()?.heading.keyword
    if line.keyword is :relies_on and above is not some(:safeguard) {
      fail line.mistake("\"relies on:\" belongs below a \"safeguard:\" line")
    }

    if line.keyword is :item and above is not some(:cause | :consequence) {
      fail line.mistake("\"-\" belongs below a \"cause:\" or \"consequence:\" line")
    }

    if line.keyword is :relies_on | :item {
      entries[entries.size - 1].details.push(line)
    } else {
      entries.push(Entry { heading: line })
    }
  }

  entries
}

// Besides LF and CR LF, Unicode has these, which text pasted from other programs may hold. If one
// were read as a space, the line after it would vanish into a name or a comment.
const other_line_breaks: List<Text> = ["\r", "\u{b}", "\u{c}", "\u{85}", "\u{2028}", "\u{2029}"]

fn split_lines(text: Str) -> List<Text> {
  var plain = text.replace("\r\n", "\n")
  for line_break in other_line_breaks { plain = plain.replace(line_break, "\n") }
  plain.lines().map(line => Text(line))  // This also drops a byte-order mark.
}

// Returns none for a blank line or a comment.
fn read_line(number: Int, written: Str) -> Line? {
  text = unicode.words(written).join(" ")
  if text.is_empty() or text.starts_with("#") { return none }
  keyword = Keyword.all.first_where(known => text.lower_ascii().starts_with(known.prefix)) else {
    choices = Keyword.all.map(known => "\"{known.prefix}\"").join(", ")
    fail Mistake { line_number: number, message: "a line has to start with one of {choices}" }
  }

  line = Line { number, keyword, value: text[keyword.prefix.size..].trim() }
  if line.value.is_empty() { fail line.mistake("nothing follows \"{keyword.prefix}\"") }
  line
}

fn entries_of(entries: [Entry], keyword: Keyword) -> List<Entry> {
  entries.filter(entry => entry.heading.keyword == keyword)
}

fn only_value(entries: [Entry], keyword: Keyword) -> Text? {
  found = entries_of(entries, keyword)
  if found.size > 1 {
    fail found[1].heading.mistake("a plan has only one {keyword.name}")
  }

  found.first()?.heading.value
}

fn Line.names(self) -> List<Str> {
  names = @value.split(',').map(name => name.trim())
  if names.has("") { fail @mistake("a name is missing beside a comma") }
  names
}

fn Entry.to_safeguard(self, services: Names) -> Safeguard {
  var relies_on = List<ServiceId>()
  for line in @details {
    for name in line.names() { relies_on.push_unique(services.id_of(name, line)) }
  }

  Safeguard { name: @heading.value, relies_on: relies_on.sorted() }
}

fn Entry.to_path(self, safeguards: Names) -> RiskPath {
  RiskPath {
    name: @heading.value,
    safeguards: @details.map(line => safeguards.id_of(line.value, line)),
  }
}
