import random
import ./testing/plan_text { is_heading, lines_of, refusal }
import ./testing/samples { one_of, plan_from, services_named }

const library: [u8] = embed "../examples/library.txt"

test "reads every part of a plan, whose names may be declared after they're used" {
  text = """
    # A comment
    title: Evenings
    event: Shut in: no way out
    cause: Jam
      - Bar, heavy
      - Button

    consequence: Panic
    safeguard: Button
      relies on: internet, power
      relies on: power
    safeguard: Bar, heavy
    services: power, phone
    services: internet
    """
  expect parse(text) == Plan {
    title: "Evenings",
    event: "Shut in: no way out",
    services: services_named(["power", "phone", "internet"]),
    safeguards: [Safeguard { name: "Button", relies_on: [0, 2] }, Safeguard { name: "Bar, heavy" }],
    causes: [RiskPath { name: "Jam", safeguards: [1, 0] }],
    consequences: [RiskPath { name: "Panic" }],
  }
}

test "a service that's declared twice is reported first, but safeguards' mistakes come in order" {
  expect refusal("event: E\nservice: a\nrelies on: b\nservice: A")
    == `4: the service "A" is declared twice`
  expect refusal("event: E\nsafeguard: a\nrelies on: b\nsafeguard: A")
    == `3: the service "b" isn't declared`
}

test "a service may have a line of its own, under the same rules for its name" {
  expect parse("event: E\nservice: a\nservices: b, c\nSERVICE:  D  e").services
    == services_named(["a", "b", "c", "D e"])
  expect refusal("event: E\nservices: a, b\nservice: B") == `3: the service "B" is declared twice`
  expect refusal("event: E\nservice: b\nservices: a, B") == `3: the service "B" is declared twice`
  expect refusal("event: E\nservice: a, b") == "2: a service's name can't have a comma"
}

test "a loop is refused at one of its lines, and only its own services are named" {
  expect refusal("event: E\nservice: power\nrelies on: POWER")
    == `3: there's a loop: "power" relies on "power"`
  text = """
    event: E
    service: lights
      relies on: pump
    service: power
      relies on: mains
      relies on: generator
    service: pump
      relies on: power
    service: generator
      relies on: pump
    services: mains
    """
  expect refusal(text)
    == `6: there's a loop: "power" relies on "generator", which relies on "pump", `
      + `which relies on "power"`
}

test "a loop is reported from its first declared service, wherever it's entered" {
  text = """
    event: The ward goes dark
    service: lights
      relies on: pump
    service: power
      relies on: mains
      relies on: pump
    service: pump
      relies on: power
    services: mains
    """
  expect refusal(text) == `6: there's a loop: "power" relies on "pump", which relies on "power"`
}

test "a loop through a backup is refused, though the backup may never be needed" {
  text = """
    event: The ward goes dark
    services: mains
    service: power
      relies on any of: mains, generator
    service: generator
      relies on: fuel pump
    service: fuel pump
      relies on: power
    """
  expect refusal(text).starts_with(`4: there's a loop: "power" relies on "generator", which`)
  expect refusal("event: E\nservices: a\nservice: b\nrelies on any of: a, b")
    == `4: there's a loop: "b" relies on "b"`
}

test "an \"any of\" line has two different, declared services, and something above it" {
  start =
    "event: E\nservices: mains, generator\n{each("safeguard", "service")}: S\nrelies on any of:"
  expect refusal("{start} {each("mains", "mains, Mains", "mains, ma\u{ad}ins")}")
    == `4: "relies on any of:" needs at least two different services`
  expect refusal("{start} mains, generater") == `4: the service "generater" isn't declared`
  expect refusal("{start} mains, Mains, generator") == "accepted"
  expect refusal(start) == `4: nothing follows "relies on any of:"`
  expect refusal("services: a, b\nrelies on any of: a, b")
    == `2: "relies on any of:" belongs below a "safeguard:" or "service:" line`
}

test "three services are refused just when they have a loop" {
  needs = List.filled_by(3, _ => [0, 1, 2].filter(_ => each(false, true)))
  var text = "event: E", settled = List<Int>()
  for id, needed in needs {
    text.add("\nservice: s{id}" + needed.map(other => "\nrelies on: s{other}").join(""))
  }

  // A service is settled once all that it needs are, which never happens in a loop.
  for _ in 0..3 {
    settled = [0, 1, 2].filter(id => needs[id].all(other => settled.has(other)))
  }

  expect refusal(text).contains(if settled.size == 3 { "accepted" } else { "there's a loop" })
}

test "a plan has one event, and at most one title" {
  expect refusal("") == `0: the plan needs an "event:" line`
  expect refusal("event: A\nevent: B") == "2: a plan has only one event"
  expect refusal("title: A\nevent: E\ntitle: B") == "3: a plan has only one title"
}

test "a damaged plan is refused, or has no dangling ids" (position: u16, new_byte: u8?) {
  var input = copy library
  index = Int(position) % input.size
  if new_byte is some(byte) { input[index] = byte } else { input.truncate(index) }
  parsed = parse(input.utf8_lossy()) catch _ { return }
  expect parsed.paths().all(path => path.safeguards.all(id => id < parsed.safeguards.size))
  expect parsed.safeguards.all(guard => guard.relies_on.all(id => id < parsed.services.size))
}

test "a plan reads back as it was written" (seed: u32) {
  written = plan_from(seed)
  var rng = random.stream(seed, 1), text = ""
  for line in lines_of(written, edit rng) {
    comment = if is_heading(line) { "# cause: Not this\n" } else { "# Not this\n" }
    text.add(one_of(edit rng, ["", "  ", "\t", "\n", comment, "  # - Nor this\n"]))
    text.add(if line.starts_with("-") and rng.chance(0.3) { line.upper_ascii() } else { line })
    text.add(one_of(edit rng, ["\n", " \n", "\r\n"]))
  }

  expect parse(text) == written
}

test "nothing is dropped from a long list" {
  ids = List.filled_by(300, id => Size(id))
  written = Plan {
    event: "Event",
    services: services_named(ids.map(id => "service {id}")),
    safeguards: ids.map(id => Safeguard {
      name: "guard {id}",
      relies_on: if id == 0 { ids } else { [id] },
    }),
    causes: ids.map(id => RiskPath {
      name: "same",
      safeguards: if id == 0 { ids } else { [id, id] },
    }),
    consequences: [RiskPath { name: "same", safeguards: ids.reversed() }],
  }

  var rng = random.new(each(0..4))
  expect parse(lines_of(written, edit rng).join("\n")) == written
}
