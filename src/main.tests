// These tests cover the command itself: its input, its output and its exit codes.
import server/scenarios {
  CommandResult, check_all_or_nothing, check_concurrent, read_file, run_command, write_file,
}
import ./testing/command { expect_report, failure, sound, sound_picture, with_tool }
import ./testing/viewer { view }

const library: [u8] = embed "../examples/library.txt"
const plant: [u8] = embed "../examples/plant.txt"

test "prints the picture of a file or of standard input" with scenarios {
  with_tool(() => {
    printed = CommandResult { stdout: sound_picture() }
    expect run_command("sound") == printed
    expect run_command("", input: sound) == printed
    expect run_command("- -o -", input: sound) == printed
  })
}

// What the flagged labels say, in alphabetical order.
fn flagged_in(svg: Str) -> List<Text> {
  view(svg).all("path").filter(label => label.has_flag()).map(label => label.words()).sorted()
}

test "the library's plan has three flags" with scenarios {
  with_tool(() => {
    write_file("library", library)
    expect flagged_in(run_command("library").stdout) == [
      "A visitor misses closing time Every safeguard relies on power",
      "Shut in overnight Every safeguard relies on phone line",
      "The toilet door sticks No safeguards",
    ]
  })
}

test "the plant's plan has one flag, for a service that no safeguard lists" with scenarios {
  with_tool(() => {
    write_file("plant", plant)
    expect flagged_in(run_command("plant").stdout)
      == ["Ammonia leaks Every safeguard relies on switchboard"]
  })
}

test "the last safeguard of a long path decides its flag" with scenarios {
  with_tool(() => {
    powered = "event: E\nservices: power\nsafeguard: Bar\nsafeguard: Button\nrelies on: power\n"
      + "cause: Jam\n"
      + "- Button\n".repeat(40)
    expect flagged_in(run_command("", input: powered).stdout)
      == ["Jam Every safeguard relies on power"]
    expect flagged_in(run_command("", input: powered + "- Bar").stdout).is_empty()
  })
}

test "saves the picture" with scenarios {
  with_tool(() => {
    expect run_command("sound --out new.svg") == CommandResult {}
    expect read_file("new.svg") == sound_picture()
  })
}

test "a mistake is reported with its line, and leaves the old picture" with scenarios {
  with_tool(() => {
    expect run_command("misspelled -o old.svg")
      == failure(1, `line 4: the safeguard "Crash bat" isn't declared`)
    expect read_file("old.svg") == "old"
    expect run_command("", input: "") == failure(1, `the plan needs an "event:" line`)
    write_file("binary", [u8(0xff)])
    expect run_command("binary") == failure(1, "the plan isn't UTF-8 text")
  })
}

test "a mistake exits with 1 and leaves the old file, with or without --report" with scenarios {
  with_tool(() => {
    for options in ["-o old.svg", "--report -o old.svg"] {
      expect run_command(options, input: "event: E\nservice: power\nrelies on: power")
        == failure(1, `line 3: there's a loop: "power" relies on "power"`)
    }

    expect read_file("old.svg") == "old"
  })
}

test "a safeguard doesn't join the path above when its own cause is commented out" with scenarios {
  text = """
    event: Smoke fills the room
    services: power
    safeguard: Alarm
      relies on: power
    safeguard: Bar
    cause: Fire
      - Alarm

    # cause: Jam
      - Bar
    """
  with_tool(() => {
    expect run_command(each("", "--report"), input: text)
      == failure(1, "line 10: this line's heading is commented out")
  })
}

test "a missing file or a wrong option exits with 2" with scenarios {
  with_tool(() => {
    expect run_command("x") == failure(2, `"x": no such file or folder`)
    expect run_command("sound --wrong").exit_code == 2
  })
}

test "whatever fails, the saved picture is the old one or the new one" with scenarios {
  with_tool(() => check_all_or_nothing("sound -o old.svg"))
}

test "two runs that save to one file leave one whole picture" with scenarios {
  with_tool(() => {
    write_file("other", "event: Flood")
    check_concurrent("sound -o old.svg", "other -o old.svg")
  })
}

// The names of the causes from the top down, and then those of the consequences.
fn rows_in(svg: Str) -> List<Text> {
  view(svg)
    .all("path")
    .sorted_by(label => (label.side(), label.outline().top))
    .map(label => label.all("text")[0].text)
}

// The picture is the same from a file or from standard input, and printed or saved.
fn expect_flagged_first(text: Str, expected: Str, stderr: Str = "") {
  write_file("plan.txt", text)
  printed = run_command("--flagged-first", input: text)
  expect printed.exit_code == 0 and rows_in(printed.stdout).join("; ") == expected
  expect printed.stderr == stderr
  expect run_command("plan.txt --flagged-first") == printed
  expect run_command("--flagged-first plan.txt --out new.svg") == CommandResult { stderr }
  expect read_file("new.svg") == printed.stdout
}

const shut_in = """
  event: A visitor is shut in
  services: power
  safeguard: Exit button
    relies on: power
  safeguard: Crash bar
  safeguard: Help phone
    relies on: power
  safeguard: Patrol

  """

test "--flagged-first lifts both kinds of flagged path, on each side" with scenarios {
  text = shut_in + """
    cause: Lock jams
      - Crash bar
    cause: Timer slips
      - Exit button
    cause: Vandalism
    consequence: Overnight stay
      - Patrol
    consequence: Panic
      - Help phone
    """
  with_tool(() => {
    expect_flagged_first(text, "Timer slips; Vandalism; Lock jams; Panic; Overnight stay")
    expect rows_in(run_command("", input: text).stdout).join("; ")
      == "Lock jams; Timer slips; Vandalism; Overnight stay; Panic"
  })
}

test "the last flagged path shares a box with the first of the others" with scenarios {
  text = shut_in + """
    cause: Shutter drops
      - Patrol
    cause: Lock jams
      - Exit button
      - Crash bar
    cause: Timer slips
      - Exit button
    cause: Vandalism
    """
  report_text = """
    2 of 4 paths flagged
    cause: Timer slips: fails with power
    cause: Vandalism: no safeguards
    losing power: takes down nothing; disables 1, 3; leaves 1 unprotected
    """
  with_tool(() => {
    expect_flagged_first(text, "Vandalism; Timer slips; Lock jams; Shutter drops")
    expect view(run_command("--flagged-first", input: text).stdout).all("safeguard").size == 3
    expect_report(text, report_text)
  })
}

test "of two paths that could share with the flagged one, the earlier does" with scenarios {
  text = shut_in + """
    safeguard: Spare key
    consequence: Overnight stay
      - Help phone
      - Patrol
    consequence: Missed medicine
      - Exit button
      - Crash bar
    consequence: Complaint
      - Spare key
    consequence: Panic
      - Exit button
      - Help phone
    """
  with_tool(() => expect_flagged_first(text, "Panic; Overnight stay; Missed medicine; Complaint"))
}

test "--flagged-first lifts a path whose backup fails with the same loss" with scenarios {
  text = """
    event: Ammonia is released
    services: switchboard, battery
    service: mains
      relies on: switchboard
    service: generator
      relies on: switchboard
    safeguard: Alarm
      relies on any of: mains, battery
    safeguard: Ventilation
      relies on any of: mains, generator
    consequence: Injury
      - Alarm
    consequence: Explosion
      - Ventilation
    """
  with_tool(() => expect_flagged_first(text, "Explosion; Injury"))
}

test "--flagged-first still orders a side with no flags for the fewest boxes" with scenarios {
  text = """
    event: A visitor is shut in
    safeguard: Crash bar
    safeguard: Patrol
    cause: Lock jams
      - Crash bar
    cause: Shutter drops
      - Patrol
    cause: Timer slips
      - Crash bar
    """
  with_tool(() => expect_flagged_first(text, "Lock jams; Timer slips; Shutter drops"))
}

const a_and_b_need_power = """
  event: A visitor is shut in
  services: power
  safeguard: A
    relies on: power
  safeguard: B
    relies on: power
  safeguard: X
  safeguard: Y

  """

fn held_back(side: Str) -> Text {
  "bowtie: the flagged {side} aren't on top, since that would take more boxes\n"
}

fn boxes_on_left(svg: Str) -> Int { view(svg).on_side("safeguard", -1).size }

test "a side is held back if lifting would take more boxes, and the other is still lifted"
    with scenarios {
  text = a_and_b_need_power + """
    cause: One
      - A
      - X
    cause: Two
      - A
      - B
    cause: Three
      - B
      - Y
    consequence: Overnight stay
      - X
    consequence: Panic
      - A
    """
  with_tool(() => {
    expect_flagged_first(text, "One; Two; Three; Panic; Overnight stay", held_back("causes"))
    expect boxes_on_left(run_command("--flagged-first", input: text).stdout) == 4
  })
}

test "each side that's held back gets a line, but not with the report" with scenarios {
  sides = each(["cause"][..], ["consequence"][..], ["cause", "consequence"][..])
  text = a_and_b_need_power
    + sides
      .map(kind => "{kind}: One\n- A\n- X\n{kind}: Two\n- A\n- B\n{kind}: Three\n- B\n- Y\n")
      .join("")
  with_tool(() => {
    plain = run_command("", input: text)
    expect plain.exit_code == 0 and plain.stderr == ""
    expect run_command("--flagged-first", input: text)
      == CommandResult { ..plain, stderr: sides.map(kind => held_back("{kind}s")).join("") }
    expect run_command("--flagged-first --report", input: text)
      == CommandResult { stdout: run_command("--report", input: text).stdout }
  })
}

test "a path is lifted if that takes as many boxes as the listed order, though another takes fewer"
    with scenarios {
  text = a_and_b_need_power + """
    cause: One
      - A
      - X
    cause: Three
      - B
      - Y
    cause: Two
      - A
      - B
    """
  with_tool(() => {
    expect_flagged_first(text, "Two; One; Three")
    expect boxes_on_left(run_command("--flagged-first", input: text).stdout) == 5
    expect boxes_on_left(run_command("", input: text).stdout) == 4
  })
}
