const library: [u8] = embed "../examples/library.txt"

fn refusal(text: Str) -> Text {
  _ = parse(text) catch mistake { return "{mistake.line_number else 0}: {mistake.message}" }
  "accepted"
}

test "reads every part of a plan, whose names may be declared after they're used" {
  text = """
    # A comment
    title: Evenings
    event: Shut in: no way out
    cause: Jam
      - Bar, heavy
      - Button

    consequence: Panic
    safeguard: Button
      relies on: internet, power
      relies on: power
    safeguard: Bar, heavy
    services: power, phone
    services: internet
    """
  expect parse(text) == Plan {
    title: "Evenings",
    event: "Shut in: no way out",
    services: ["power", "phone", "internet"],
    safeguards: [Safeguard { name: "Button", relies_on: [0, 2] }, Safeguard { name: "Bar, heavy" }],
    causes: [RiskPath { name: "Jam", safeguards: [1, 0] }],
    consequences: [RiskPath { name: "Panic" }],
  }
}

test "case, spacing, line endings and a byte-order mark make no difference" {
  plain = "event: E\nservices: a b\nsafeguard: Café key\nrelies on: a b\ncause: C\n- Café key"
  untidy = "\u{feff}Event:E\r\nSERVICES: a  b\r\nsafeguard: Café key \r\n\tRelies  on: A\u{a0}B\r\n"
    + "cause: C\r\n-CAFE\u{301} KEY\r\n"
  expect parse(untidy) == parse(plain)
}

test "a misspelled name is refused" {
  expect refusal("event: E\nservices: power\nsafeguard: S\nrelies on: powr")
    == `4: the service "powr" isn't declared`
  expect refusal("event: E\nsafeguard: Button\ncause: C\n- Buton")
    == `4: the safeguard "Buton" isn't declared`
}

test "a name is declared once" {
  expect refusal("event: E\nservices: power, Power") == `2: the service "Power" is declared twice`
  expect refusal("event: E\nsafeguard: S\nsafeguard: s") == `3: the safeguard "s" is declared twice`
}

test "a plan has one event, and at most one title" {
  expect refusal("") == `0: the plan needs an "event:" line`
  expect refusal("event: A\nevent: B") == "2: a plan has only one event"
  expect refusal("title: A\nevent: E\ntitle: B") == "3: a plan has only one title"
}

test "a line that's malformed or out of place is refused" {
  expect refusal("event: E\ncaus: C").starts_with(`2: a line has to start with one of "title:", `)
  expect refusal("event: ") == `1: nothing follows "event:"`
  expect refusal("event: E\nservices: a,, b") == "2: a name is missing beside a comma"
  expect refusal("- S") == `1: "-" belongs below a "cause:" or "consequence:" line`
  expect refusal("cause: C\n- S\nrelies on: power")
    == `3: "relies on:" belongs below a "safeguard:" line`
}

test "a damaged plan is refused, or has no dangling ids" (position: u16, new_byte: u8?) {
  var input = copy library
  index = Int(position) % input.size
  if new_byte is some(byte) { input[index] = byte } else { input.truncate(index) }
  parsed = parse(input.utf8_lossy()) catch _ { return }
  expect parsed.paths().all(path => path.safeguards.all(id => id < parsed.safeguards.size))
  expect parsed.safeguards.all(guard => guard.relies_on.all(id => id < parsed.services.size))
}
