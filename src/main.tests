// These tests cover the command itself: its input, its output and its exit codes.
import server/scenarios {
  CommandResult, check_all_or_nothing, check_concurrent, read_file, run_command, write_file,
}
import ./testing/command { failure, sound, sound_picture, with_tool }
import ./testing/viewer { view }

const readme: [u8] = embed "../README.md"
const evening: [u8] = embed "../examples/evening.txt"
const library: [u8] = embed "../examples/library.txt"
const plant: [u8] = embed "../examples/plant.txt"
const arabic: [u8] = embed "testing/arabic.txt"
const arabic_picture: [u8] = embed "testing/arabic.svg"

test "prints the picture of a file or of standard input" with scenarios {
  with_tool(() => {
    printed = CommandResult { stdout: sound_picture() }
    expect run_command("sound") == printed
    expect run_command("", input: sound) == printed
    expect run_command("- -o -", input: sound) == printed
  })
}

// As README.md sets off a sample.
fn indented(text: Str) -> Text {
  text.lines().map(line => if line.is_empty() { "\n" } else { "    {line}\n" }).join("")
}

test "README.md shows the evening's plan and its report just as they are" with scenarios {
  with_tool(() => {
    printed = run_command("--report", input: evening)
    expect printed.exit_code == 0
    for sample in [evening.utf8_lossy(), printed.stdout] {
      expect readme.contains("\n\n{indented(sample)}\n")
    }
  })
}

// What the flagged labels say, in alphabetical order.
fn flagged_in(svg: Str) -> List<Text> {
  view(svg).all("path").filter(label => label.has_flag()).map(label => label.words()).sorted()
}

test "the library's plan has three flags" with scenarios {
  with_tool(() => {
    write_file("library", library)
    expect flagged_in(run_command("library").stdout) == [
      "A visitor misses closing time Every safeguard relies on power",
      "Shut in overnight Every safeguard relies on phone line",
      "The toilet door sticks No safeguards",
    ]
  })
}

test "the plant's plan has one flag, for a service that no safeguard lists" with scenarios {
  with_tool(() => {
    write_file("plant", plant)
    expect flagged_in(run_command("plant").stdout)
      == ["Ammonia leaks Every safeguard relies on switchboard"]
  })
}

test "the last safeguard of a long path decides its flag" with scenarios {
  with_tool(() => {
    powered = "event: E\nservices: power\nsafeguard: Bar\nsafeguard: Button\nrelies on: power\n"
      + "cause: Jam\n"
      + "- Button\n".repeat(40)
    expect flagged_in(run_command("", input: powered).stdout)
      == ["Jam Every safeguard relies on power"]
    expect flagged_in(run_command("", input: powered + "- Bar").stdout).is_empty()
  })
}

// This pins the widths and the line breaks, which the other tests only judge by whether words fit.
test "a plan with Arabic names and long words is drawn exactly as agreed" with scenarios {
  with_tool(() => {
    expect run_command("", input: arabic) == CommandResult { stdout: arabic_picture.utf8_lossy() }
  })
}

test "saves the picture" with scenarios {
  with_tool(() => {
    expect run_command("sound --out new.svg") == CommandResult {}
    expect read_file("new.svg") == sound_picture()
  })
}

test "a mistake is reported with its line, and leaves the old picture" with scenarios {
  with_tool(() => {
    expect run_command("misspelled -o old.svg")
      == failure(1, `line 4: the safeguard "Crash bat" isn't declared`)
    expect read_file("old.svg") == "old"
    expect run_command("", input: "") == failure(1, `the plan needs an "event:" line`)
    write_file("binary", [u8(0xff)])
    expect run_command("binary") == failure(1, "the plan isn't UTF-8 text")
  })
}

test "a mistake exits with 1 and leaves the old file, with or without --report" with scenarios {
  with_tool(() => {
    for options in ["-o old.svg", "--report -o old.svg"] {
      expect run_command(options, input: "event: E\nservice: power\nrelies on: power")
        == failure(1, `line 3: there's a loop: "power" relies on "power"`)
    }

    expect read_file("old.svg") == "old"
  })
}

test "a safeguard doesn't join the path above when its own cause is commented out" with scenarios {
  text = """
    event: Smoke fills the room
    services: power
    safeguard: Alarm
      relies on: power
    safeguard: Bar
    cause: Fire
      - Alarm

    # cause: Jam
      - Bar
    """
  with_tool(() => {
    expect run_command(each("", "--report"), input: text)
      == failure(1, "line 10: this line's heading is commented out")
  })
}

test "a missing file or a wrong option exits with 2" with scenarios {
  with_tool(() => {
    expect run_command("x") == failure(2, `"x": no such file or folder`)
    expect run_command("sound --wrong").exit_code == 2
  })
}

test "whatever fails, the saved picture is the old one or the new one" with scenarios {
  with_tool(() => check_all_or_nothing("sound -o old.svg"))
}

test "two runs that save to one file leave one whole picture" with scenarios {
  with_tool(() => {
    write_file("other", "event: Flood")
    check_concurrent("sound -o old.svg", "other -o old.svg")
  })
}
