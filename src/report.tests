import server/scenarios
import ./picture
import ./plan { RiskPath }
import ./testing/command { expect_report, with_tool }
import ./testing/model { others_down, would_disable }
import ./testing/samples { plan_from }
import ./testing/viewer { squeezed, view }

test "a loss is followed through a chain" with scenarios {
  text = """
    event: A visitor can't get out
    service: Phone line
      relies on: INTERNET
    service: internet
      relies on: power
    services: power, staff
    safeguard: Push-to-exit button
      relies on: power
    safeguard: Help phone
      relies on: phone line
    safeguard: Crash bar
    cause: The door lock jams
      - Push-to-exit button
      - Crash bar
    cause: The timer locks up early
      - Push-to-exit button
      - Help phone
    consequence: Shut in overnight
      - Help phone
    """
  expected = """
    2 of 3 paths flagged
    cause: The timer locks up early: fails with power
    consequence: Shut in overnight: fails with Phone line, internet, power
    losing Phone line: takes down nothing; disables 2; leaves 1 unprotected
    losing internet: takes down Phone line; disables 2; leaves 1 unprotected
    losing power: takes down Phone line, internet; disables 1, 2; leaves 2 unprotected
    losing staff: takes down nothing; disables nothing; leaves 0 unprotected
    """
  with_tool(() => expect_report(text, expected))
}

test "a backup on the same switchboard is no help" with scenarios {
  text = """
    event: Ammonia is released
    services: switchboard, battery
    service: mains
      relies on: switchboard
    service: generator
      relies on: switchboard
    safeguard: Ventilation
      relies on any of: mains, generator
    safeguard: Alarm
      relies on any of: mains, generator, battery
    consequence: Explosion
      - Ventilation
    consequence: Engineer is overcome
      - Alarm
    """
  expected = """
    1 of 2 paths flagged
    consequence: Explosion: fails with switchboard
    losing switchboard: takes down mains, generator; disables 1; leaves 1 unprotected
    losing battery: takes down nothing; disables nothing; leaves 0 unprotected
    losing mains: takes down nothing; disables nothing; leaves 0 unprotected
    losing generator: takes down nothing; disables nothing; leaves 0 unprotected
    """
  with_tool(() => expect_report(text, expected))
}

test "a loss is followed through the backups of a service" with scenarios {
  text = """
    event: An intruder gets in
    services: duct, mains, battery, guard
    service: fiber
      relies on: duct
    service: copper
      relies on: duct
    service: network
      relies on any of: fiber, copper
      relies on: mains
    safeguard: Alarm dialer
      relies on any of: fiber, copper
      relies on any of: mains, battery
    safeguard: Watched cameras
      relies on: guard, network
    safeguard: Spare floodlight
      relies on: mains
    consequence: Theft
      - Alarm dialer
      - Watched cameras
    """
  expected = """
    1 of 1 path flagged
    consequence: Theft: fails with duct
    losing duct: takes down fiber, copper, network; disables 1, 2; leaves 1 unprotected
    losing mains: takes down network; disables 2, 3; leaves 0 unprotected
    losing battery: takes down nothing; disables nothing; leaves 0 unprotected
    losing guard: takes down nothing; disables 2; leaves 0 unprotected
    losing fiber: takes down nothing; disables nothing; leaves 0 unprotected
    losing copper: takes down nothing; disables nothing; leaves 0 unprotected
    losing network: takes down nothing; disables 2; leaves 0 unprotected
    """
  with_tool(() => expect_report(text, expected))
}

test "the report has causes and then consequences, in the plan's order" with scenarios {
  text = """
    event: A visitor can't get out
    services: power
    safeguard: Door release
      relies on: power
    consequence: Panic
    cause: The lock jams
      - Door release
    cause: Vandalism
    cause: The timer fails
      - Door release
    """
  expected = """
    4 of 4 paths flagged
    cause: The lock jams: fails with power
    cause: Vandalism: no safeguards
    cause: The timer fails: fails with power
    consequence: Panic: no safeguards
    losing power: takes down nothing; disables 1; leaves 2 unprotected
    """
  with_tool(() => expect_report(text, expected))
}

test "a pasted hyphen or quote finds the declared name, which is shown as declared" with scenarios {
  text = """
    event: A visitor is shut in
    services: Wi-Fi, staff’s key
    safeguard: Phone
      relies on: Wi-Fi
    safeguard: Push-to-exit button
      relies on: wi\u{2011}fi, staff's key
    safeguard: Bar
    cause: Jam
      - Phone
      # - Bar
      - Push\u{2013}to\u{2013}exit button
    # cause: Fire
    #   - Bar

    consequence: תקלה במערכת UPS בלילה
    """
  expected = """
    2 of 2 paths flagged
    cause: Jam: fails with Wi-Fi
    consequence: תקלה במערכת UPS בלילה: no safeguards
    losing Wi-Fi: takes down nothing; disables 1, 2; leaves 1 unprotected
    losing staff’s key: takes down nothing; disables 2; leaves 0 unprotected
    """
  with_tool(() => expect_report(text, expected))
}

test "an untidy plan gets a tidy report" with scenarios {
  text =
    "\u{feff}EVENT:Shut in\r\nCause:  Lock   jams\r\n\t-EXIT BUT\u{ad}TON\r\n\t- exit  button\r"
      + "cause: Lock jams\u{2028}consequence: Pa\u{1b}nic\r\n- Exit button\r\n"
      + "Safeguard: Exit button\r\nRelies   on: PHONE LINE, power, Power\r\n"
      + "services: power, phone line\r\n"
  expected = """
    3 of 3 paths flagged
    cause: Lock jams: fails with power, phone line
    cause: Lock jams: no safeguards
    consequence: Pa\u{fffd}nic: fails with power, phone line
    losing power: takes down nothing; disables 1; leaves 2 unprotected
    losing phone line: takes down nothing; disables 1; leaves 2 unprotected
    """
  with_tool(() => expect_report(text, expected))
}

test "a name is written as it was declared, apart from its control characters" {
  named = Plan { event: "Event", causes: [RiskPath { name: "R&D <Caf\u{ad}é>\u{1b}[2K" }] }
  expect write(named) == "1 of 1 path flagged\ncause: R&D <Caf\u{ad}é>\u{fffd}[2K: no safeguards\n"
}

test "the report is what a plain model says, line for line" (seed: u32) {
  sample = plan_from(seed)
  services = List.filled_by(sample.services.size, id => id)
  var lines = List<Text>(), exposed = services.map(_ => 0)
  for at, path in sample.paths() {
    start = "{if at < sample.causes.size { "cause" } else { "consequence" }}: {path.name}:"
    fatal = services.filter(lost => path.safeguards.all(id => would_disable(sample, lost, id)))
    if path.safeguards.is_empty() {
      lines.push("{start} no safeguards\n")
    } else if not fatal.is_empty() {
      lines.push("{start} fails with {fatal.map(id => sample.services[id].name).join(", ")}\n")
      for lost in fatal { exposed[lost] += 1 }
    }
  }

  total = sample.paths().size
  header = "{lines.size} of {total} {if total == 1 { "path" } else { "paths" }} flagged\n"
  for lost, service in sample.services {
    downed = others_down(sample, lost).map(id => sample.services[id].name)
    disabled = List
      .filled_by(sample.safeguards.size, id => id)
      .filter(id => would_disable(sample, lost, id))
      .map(id => "{id + 1}")
    lists = [downed, disabled].map(list => if list.size == 0 { "nothing" } else { list.join(", ") })
    lines.push("losing {service.name}: takes down {lists[0]}; disables {lists[1]}; ")
    lines.push("leaves {exposed[lost]} unprotected\n")
  }

  expect write(sample) == header + lines.join("")
}

// What the picture should say for a line of the report.
fn in_picture_words(line: Str) -> Text {
  var words: Text = line.trim_prefix("cause: ").trim_prefix("consequence: ").trim_prefix("losing ")
  if line.contains(": fails with ") { words = words.replace(",", "") }
  for (written, drawn) in [
    (": no safeguards", " No safeguards"),
    (": fails with", " Every safeguard relies on"),
    (": takes down nothing;", " Losing it"),
    (": takes down", " Losing it takes down"),
    ("; leaves 0 unprotected", ""),
    (";", " and"),
  ] {
    words = words.replace(written, drawn)
  }

  squeezed(words)
}

test "the report says just what the picture's header, flags and key do" (seed: u32) {
  sample = plan_from(seed)
  drawing = view(picture.draw(sample).svg)
  lines = write(sample).lines().map(line => in_picture_words(line))
  key_start = lines.size - sample.services.size
  expect squeezed(sample.title else "") + lines[0] == squeezed(drawing.figures[1].words())
  flagged = drawing.all("path").filter(label => label.has_flag())
  expect lines[1..key_start].sorted() == flagged.map(label => squeezed(label.words())).sorted()

  for at, line in lines[key_start..] {
    var entry = squeezed(drawing.all("key")[at].words())
    for noun in ["safeguards", "safeguard", "paths", "path"] { entry = entry.replace(noun, "") }
    expect line == entry
  }
}
