import random { Rng }
import ./testing/samples { one_of, plan_from, services_named }

const library: [u8] = embed "../examples/library.txt"

fn refusal(text: Str) -> Text {
  _ = parse(text) catch mistake { return "{mistake.line_number else 0}: {mistake.message}" }
  "accepted"
}

test "reads every part of a plan, whose names may be declared after they're used" {
  text = """
    # A comment
    title: Evenings
    event: Shut in: no way out
    cause: Jam
      - Bar, heavy
      - Button

    consequence: Panic
    safeguard: Button
      relies on: internet, power
      relies on: power
    safeguard: Bar, heavy
    services: power, phone
    services: internet
    """
  expect parse(text) == Plan {
    title: "Evenings",
    event: "Shut in: no way out",
    services: services_named(["power", "phone", "internet"]),
    safeguards: [Safeguard { name: "Button", relies_on: [0, 2] }, Safeguard { name: "Bar, heavy" }],
    causes: [RiskPath { name: "Jam", safeguards: [1, 0] }],
    consequences: [RiskPath { name: "Panic" }],
  }
}

test "case, spacing, line endings and a byte-order mark make no difference" {
  plain = "event: E\nservices: a b\nsafeguard: Café key\nrelies on: a b\ncause: C\n- Café key"
  untidy = "\u{feff}Event:E\r\nSERVICES: a  b\r\nsafeguard: Café key \r\n\tRelies  on: A\u{a0}B\r\n"
    + "cause: C\r\n-CAFE\u{301} KEY\r\n"
  expect parse(untidy) == parse(plain)
}

test "every kind of line break ends a line, so a comment can't swallow the next one" {
  lines = ["event: E", "services: power", "safeguard: S", "# On the mains", "relies on: power"]
  line_break = each("\n", "\r\n", "\r", "\u{b}", "\u{c}", "\u{85}", "\u{2028}", "\u{2029}")
  text = lines.join(line_break)
  expect parse(text).safeguards == [Safeguard { name: "S", relies_on: [0] }]
  expect refusal(text + line_break + "oops").starts_with("6: ")
}

test "a misspelled name is refused" {
  expect refusal("event: E\nservices: power\nsafeguard: S\nrelies on: powr")
    == `4: the service "powr" isn't declared`
  expect refusal("event: E\nsafeguard: Button\ncause: C\n- Buton")
    == `4: the safeguard "Buton" isn't declared`
}

test "a name is declared once" {
  expect refusal("event: E\nservices: power, Power") == `2: the service "Power" is declared twice`
  expect refusal("event: E\nsafeguard: S\nsafeguard: s") == `3: the safeguard "s" is declared twice`
}

test "a service that's declared twice is reported first, but safeguards' mistakes come in order" {
  expect refusal("event: E\nservice: a\nrelies on: b\nservice: A")
    == `4: the service "A" is declared twice`
  expect refusal("event: E\nsafeguard: a\nrelies on: b\nsafeguard: A")
    == `3: the service "b" isn't declared`
}

test "a service may have a line of its own, under the same rules for its name" {
  expect parse("event: E\nservice: a\nservices: b, c\nSERVICE:  D  e").services
    == services_named(["a", "b", "c", "D e"])
  expect refusal("event: E\nservices: a, b\nservice: B") == `3: the service "B" is declared twice`
  expect refusal("event: E\nservice: b\nservices: a, B") == `3: the service "B" is declared twice`
  expect refusal("event: E\nservice: a, b") == "2: a service's name can't have a comma"
}

test "a soft hyphen doesn't make a second service, which would hide a flag" {
  text = """
    event: Shut in
    services: power, pow\u{ad}er
    safeguard: Button
      relies on: power
    safeguard: Camera
      relies on: pow\u{ad}er
    cause: Jam
      - Button
      - Camera
    """
  expect refusal(text) == "2: the service \"pow\u{ad}er\" is declared twice"
}

test "a pasted hyphen doesn't make a second service, which would hide a flag" {
  text = """
    event: A visitor is shut in
    services: Wi-Fi
    services: Wi\u{2011}Fi
    safeguard: Phone
      relies on: Wi-Fi
    safeguard: Camera
      relies on: Wi\u{2011}Fi
    cause: Jam
      - Phone
      - Camera
    """
  expect refusal(text) == "3: the service \"Wi\u{2011}Fi\" is declared twice"
}

test "a loop is refused at one of its lines, and only its own services are named" {
  expect refusal("event: E\nservice: power\nrelies on: POWER")
    == `3: there's a loop: "power" relies on "power"`
  text = """
    event: E
    service: lights
      relies on: pump
    service: power
      relies on: mains
      relies on: generator
    service: pump
      relies on: power
    service: generator
      relies on: pump
    services: mains
    """
  expect refusal(text)
    == `6: there's a loop: "power" relies on "generator", which relies on "pump", `
      + `which relies on "power"`
}

test "a loop through a backup is refused, though the backup may never be needed" {
  text = """
    event: The ward goes dark
    services: mains
    service: power
      relies on any of: mains, generator
    service: generator
      relies on: fuel pump
    service: fuel pump
      relies on: power
    """
  expect refusal(text).starts_with(`4: there's a loop: "power" relies on "generator", which`)
  expect refusal("event: E\nservices: a\nservice: b\nrelies on any of: a, b")
    == `4: there's a loop: "b" relies on "b"`
}

test "an \"any of\" line has two different, declared services, and something above it" {
  start =
    "event: E\nservices: mains, generator\n{each("safeguard", "service")}: S\nrelies on any of:"
  expect refusal("{start} {each("mains", "mains, Mains", "mains, ma\u{ad}ins")}")
    == `4: "relies on any of:" needs at least two different services`
  expect refusal("{start} mains, generater") == `4: the service "generater" isn't declared`
  expect refusal("{start} mains, Mains, generator") == "accepted"
  expect refusal(start) == `4: nothing follows "relies on any of:"`
  expect refusal("services: a, b\nrelies on any of: a, b")
    == `2: "relies on any of:" belongs below a "safeguard:" or "service:" line`
}

test "three services are refused just when they have a loop" {
  needs = List.filled_by(3, _ => [0, 1, 2].filter(_ => each(false, true)))
  var text = "event: E", settled = List<Int>()
  for id, needed in needs {
    text.add("\nservice: s{id}" + needed.map(other => "\nrelies on: s{other}").join(""))
  }

  // A service is settled once all that it needs are, which never happens in a loop.
  for _ in 0..3 {
    settled = [0, 1, 2].filter(id => needs[id].all(other => settled.has(other)))
  }

  expect refusal(text).contains(if settled.size == 3 { "accepted" } else { "there's a loop" })
}

test "a plan has one event, and at most one title" {
  expect refusal("") == `0: the plan needs an "event:" line`
  expect refusal("event: A\nevent: B") == "2: a plan has only one event"
  expect refusal("title: A\nevent: E\ntitle: B") == "3: a plan has only one title"
}

test "a line that's malformed or out of place is refused" {
  expect refusal("event: E\ncaus: C").starts_with(`2: a line has to start with one of "title:", `)
  expect refusal("event: ") == `1: nothing follows "event:"`
  expect refusal("event: E\nservices: a,, b") == "2: a name is missing beside a comma"
  expect refusal("- S") == `1: "-" belongs below a "cause:" or "consequence:" line`
  expect refusal("cause: C\n- S\nrelies on: power")
    == `3: "relies on:" belongs below a "safeguard:" or "service:" line`
  expect refusal("service: a\nservices: b\nrelies on: a")
    == `3: "relies on:" belongs below a "safeguard:" or "service:" line`
}

test "a damaged plan is refused, or has no dangling ids" (position: u16, new_byte: u8?) {
  var input = copy library
  index = Int(position) % input.size
  if new_byte is some(byte) { input[index] = byte } else { input.truncate(index) }
  parsed = parse(input.utf8_lossy()) catch _ { return }
  expect parsed.paths().all(path => path.safeguards.all(id => id < parsed.safeguards.size))
  expect parsed.safeguards.all(guard => guard.relies_on.all(id => id < parsed.services.size))
}

// Writes a plan as someone might: with its kinds of entry mixed, and its lists over several lines.
fn lines_of(plan: Plan, edit rng: Rng) -> List<Text> {
  var kinds: List<List<List<Text>>> = [
    [["event: {plan.event}"]],
    if plan.title is some(title) { [["title: {title}"]] } else { [] },
    service_lines(plan, edit rng),
    plan.safeguards.map(safeguard => dependent_lines(plan, "safeguard:", safeguard, edit rng)),
    plan.causes.map(path => path_lines(plan, "cause:", path)),
    plan.consequences.map(path => path_lines(plan, "consequence:", path)),
  ]

  var lines = List<Text>()
  while kinds.any(entries => not entries.is_empty()) {
    edit entries = kinds[rng.below(kinds.size)]
    if not entries.is_empty() { lines.append(entries.remove(0)) }
  }

  lines
}

fn service_lines(plan: Plan, edit rng: Rng) -> List<List<Text>> {
  is_listed = rng.chance(0.7)
  plan.services.chunks_by(relies_on_nothing).flat_map(run => {
    if is_listed and relies_on_nothing(run[0]) {
      list_lines("services:", run.map(service => service.name), edit rng).map(line => [line])
    } else {
      run.map(service => dependent_lines(plan, "service:", service, edit rng))
    }
  })
}

fn relies_on_nothing(service: Service) -> Bool { service == Service { name: service.name } }

fn dependent_lines(plan: Plan, keyword: Str, dependent: Dependent, edit rng: Rng) -> List<Text> {
  needs = jumbled_names(plan, dependent.relies_on, edit rng)
  var details = list_lines("relies on:", needs, edit rng), at = 0
  for ids in dependent.any_of {
    at += rng.below(details.size - at + 1)
    details.insert(at, "relies on any of: {jumbled_names(plan, ids, edit rng).join(", ")}")
    at += 1
  }

  ["{keyword} {dependent.name}"] + details
}

fn jumbled_names(plan: Plan, ids: [ServiceId], edit rng: Rng) -> List<Text> {
  var names = ids.map(id => plan.services[id].name)
  if not names.is_empty() and rng.chance(0.3) { names.push(one_of(edit rng, names)) }
  rng.shuffle(edit names)
  names
}

fn list_lines(keyword: Str, names: [Text], edit rng: Rng) -> List<Text> {
  names.chunks(one_of(edit rng, [1, 2, 100])).map(some_names => "{keyword} {some_names.join(", ")}")
}

fn path_lines(plan: Plan, keyword: Str, path: RiskPath) -> List<Text> {
  ["{keyword} {path.name}"] + path.safeguards.map(id => "- {plan.safeguards[id].name}")
}

fn is_heading(line: Str) -> Bool {
  not line.starts_with("-") and not line.starts_with("relies on")
}

test "a plan reads back as it was written" (seed: u32) {
  written = plan_from(seed)
  var rng = random.stream(seed, 1), text = ""
  for line in lines_of(written, edit rng) {
    comment = if is_heading(line) { "# cause: Not this\n" } else { "# Not this\n" }
    text.add(one_of(edit rng, ["", "  ", "\t", "\n", comment, "  # - Nor this\n"]))
    text.add(if line.starts_with("-") and rng.chance(0.3) { line.upper_ascii() } else { line })
    text.add(one_of(edit rng, ["\n", " \n", "\r\n"]))
  }

  expect parse(text) == written
}

fn commented_out(line: Str, edit rng: Rng) -> Text {
  signs = one_of(edit rng, ["#", "# ", "  ## ", "# # ", "#\t", "\u{a0}#\u{a0}"])
  signs + if rng.chance(0.3) { line.upper_ascii() } else { Text(line) }
}

// Blank lines, and comments that aren't headings.
const remarks: List<Text> = ["", " ", "#", "# The cause: unknown", "# causes:", "# services: a"]

test "commenting lines out is like deleting them, unless one is left without its heading" (
  seed: u32,
) {
  var rng = random.stream(seed, 1)
  var commented = List<Text>(), deleted = List<Text>()
  var has_lost_heading = false, first_stray: Int? = none
  stray_chance = one_of(edit rng, [0.0, 0.3])
  for line in lines_of(plan_from(seed), edit rng) {
    is_out = if is_heading(line) or not has_lost_heading {
      rng.chance(0.1)
    } else {
      not rng.chance(stray_chance)
    }

    remark = one_of(edit rng, remarks)
    commented.extend([remark, if is_out { commented_out(line, edit rng) } else { Text(line) }])
    deleted.extend(["", if is_out { "" } else { line }])
    if is_heading(line) { has_lost_heading = is_out }
    if has_lost_heading and not is_out and first_stray is none { first_stray = commented.size }
  }

  (text, without) = (commented.join("\n"), deleted.join("\n"))
  if first_stray is some(number) {
    expect refusal(text) == "{number}: this line's heading is commented out"
  } else {
    expect refusal(text) == refusal(without)
    if refusal(text) == "accepted" { expect parse(text) == parse(without) }
  }
}

test "a commented-out heading is named as the cause, even with no heading above it" {
  heading = each("cause:", "Consequence: C", "SAFEGUARD: S", "service: s")
  line = each("- S", "relies on: a", "relies on any of: a, b")
  expect refusal("# {heading}\n\n# Why\n{line}") == "4: this line's heading is commented out"
}

test "nothing is dropped from a long list" {
  ids = List.filled_by(300, id => Size(id))
  written = Plan {
    event: "Event",
    services: services_named(ids.map(id => "service {id}")),
    safeguards: ids.map(id => Safeguard {
      name: "guard {id}",
      relies_on: if id == 0 { ids } else { [id] },
    }),
    causes: ids.map(id => RiskPath {
      name: "same",
      safeguards: if id == 0 { ids } else { [id, id] },
    }),
    consequences: [RiskPath { name: "same", safeguards: ids.reversed() }],
  }

  var rng = random.new(each(0..4))
  expect parse(lines_of(written, edit rng).join("\n")) == written
}

test "a slip in any use of a name is refused at its line" (seed: u32) {
  var rng = random.stream(seed, 1)
  var lines = lines_of(plan_from(seed), edit rng)
  uses = List
    .filled_by(lines.size, at => at)
    .filter(at => lines[at].starts_with("-") or lines[at].starts_with("relies on"))
  at = rng.choice(uses) else return

  // One name gains a letter or loses its last one.
  var parts = lines[at].split(',').map(part => Text(part))
  edit part = parts[rng.below(parts.size)]
  if rng.chance(0.5) { part.push('x') } else { _ = part.pop() }
  lines[at] = parts.join(",")

  message = refusal(lines.join("\n"))
  expect message.starts_with("{at + 1}: the ") and message.ends_with("isn't declared")
}

// A soft hyphen, spaces and joiners of no width, marks of direction, and a variation selector.
const invisibles: List<Text> = [
  "\u{ad}",
  "\u{200b}",
  "\u{200c}",
  "\u{200d}",
  "\u{2060}",
  "\u{feff}",
  "\u{200e}",
  "\u{202c}",
  "\u{fe0f}",
]

// An ASCII name that looks the same, but has something invisible in it or after it.
fn disguised(name: Str, edit rng: Rng) -> Text {
  invisible = one_of(edit rng, invisibles)
  if rng.chance(0.2) { return "{name} {invisible}" }
  at = rng.below(name.size + 1)
  "{name[..at]}{invisible}{name[at..]}"
}

test "a name means what it looks like, wherever it's used" (seed: u32) {
  written = plan_from(seed)
  var rng = random.stream(seed, 1)
  var lines = lines_of(written, edit rng)
  for edit line in lines {
    for keyword in ["- ", "relies on: ", "relies on any of: "] {
      names = line.strip_prefix(keyword) else continue
      line = keyword + names.split(',').map(name => disguised(name, edit rng)).join(",")
    }
  }

  expect parse(lines.join("\n")) == written
}

test "no name can be declared that looks like another, or like nothing" (seed: u32) {
  var rng = random.new(seed)
  keyword = one_of(edit rng, ["services:", "service:", "safeguard:"])
  name = plan_from(seed).safeguards[0].name
  first = "event: E\n{keyword} {disguised(name, edit rng)}\n"
  expect refusal(first) == "accepted"
  expect refusal("{first}{keyword} {disguised(name, edit rng)}").ends_with("is declared twice")

  blank = disguised("", edit rng)
  expect refusal("{first}{keyword} {blank}") == "3: nothing follows \"{keyword}\""
  expect refusal("{first}services: a, {blank}") == "3: a name is missing beside a comma"
}

// The signs on each line count as one another, and as no others. The last four only look similar.
const signs_by_kind: List<Text> = [
  "-\u{2010}\u{2011}\u{2012}\u{2013}\u{2014}\u{2015}\u{2212}",
  "'\u{2018}\u{2019}\u{2bc}",
  "\"\u{201c}\u{201d}",
  "\u{2016}",
  "\u{201a}",
  "\u{2032}",
  "\u{ff0d}",
]

test "two spellings are one name just if their signs are of one kind, wherever they're used" {
  signs = signs_by_kind.join("").char_list()
  (a, b) = (each(signs), each(signs))
  (declared, other) = ("{a}Wi{a}Fi", "{b}wi{b}fi")
  is_same = signs_by_kind.any(kind => kind.contains("{a}") and kind.contains("{b}"))
  start = "event: E\nservices: {declared}, power\nsafeguard: {declared}\n"
  for keyword in ["services:", "service:", "safeguard:"] {
    expect refusal("{start}{keyword} {other}")
      .ends_with(if is_same { "is declared twice" } else { "accepted" })
  }

  for before in [
    "relies on:",
    "relies on any of: power,",
    "service: S\nrelies on:",
    "cause: C\n-",
  ] {
    text = "{start}{before} {other}"
    if is_same {
      expect parse(text) == parse("{start}{before} {declared}")
      expect parse(text).services[0].name == declared and parse(text).safeguards[0].name == declared
    } else {
      expect refusal(text).ends_with("isn't declared")
    }
  }
}
