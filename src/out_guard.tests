// These tests run the command, to see which files --out keeps and which it replaces.
import random { Rng }
import server/scenarios { CommandResult, read_file, read_file_bytes, run_command, write_file }
import ./testing/command { failure, sound, sound_picture, with_tool }
import ./testing/samples { one_of }

fn refusal() -> CommandResult { failure(2, "--out would overwrite the plan") }

test "the plan is never overwritten, by its picture or by its report" with scenarios {
  options = each("", "--report")
  with_tool(() => {
    expect run_command("sound {options} -o {each("sound", "./sound")}") == refusal()
    expect run_command("{options} -o sound", input: sound) == refusal()
    expect read_file("sound") == sound
  })
}

test "the file that PLAN names is kept, even if it has no event's line" with scenarios {
  with_tool(() => {
    write_file("draft.txt", "cause: Fire\n")
    expect run_command("draft.txt --out ./draft.txt") == refusal()
    expect read_file("draft.txt") == "cause: Fire\n"
  })
}

test "a plan isn't overwritten by a longer version of itself, or by another plan" with scenarios {
  text = "event: A visitor is shut in\ncause: Lock jams\n"
  with_tool(() => {
    write_file("plan.txt", text)
    expect run_command("--report --out plan.txt", input: text + "cause: Vandalism\n") == refusal()
    expect run_command("sound --out plan.txt") == refusal()
    expect run_command("plan.txt --report").stdout
      == "1 of 1 path flagged\ncause: Lock jams: no safeguards\n"
  })
}

test "the refusal comes after a missing input, but before a mistake in the plan" with scenarios {
  other = "title: Next year\n  Event : Flood\n"
  with_tool(() => {
    write_file("other.txt", other)
    expect run_command("x --out other.txt") == failure(2, `"x": no such file or folder`)
    expect run_command("--out other.txt", input: "event: Shut in\ncause: Jam\n  - Undeclared\n")
      == refusal()
    expect read_file("other.txt") == other
  })
}

// Lines that mention an event, or are like its line, but aren't one.
const other_lines: List<Text> = [
  "",
  "# event: Not this",
  "title: event: Nor this",
  "cause: Café",
  "- Undeclared",
  "events",
  "?",
]

// A file that has the given line among others, with any line break and in any usual encoding.
fn file_with(line: Str, edit rng: Rng) -> List<u8> {
  var lines = List.filled_by(rng.below(5), _ => one_of(edit rng, other_lines))
  if rng.chance(0.1) { lines.push("long ".repeat(20_000)) }
  lines.push(line)
  rng.shuffle(edit lines)
  text = lines.join(one_of(edit rng, ["\n", "\r\n", "\r", "\u{b}", "\u{c}"]))
  marked = "\u{feff}{text}".char_list()
  match rng.below(5) {
    0 => concat([text])
    1 => concat(["\u{feff}", text])
    2 => text.char_list().map(char => u8(Int(char)))  // Latin-1
    3 => marked.flat_map(char => copy u16(Int(char)).le_bytes()[..])
    else => marked.flat_map(char => copy u16(Int(char)).be_bytes()[..])
  }
}

test "a file is kept just if it has an event's line, whatever is drawn and however it arrives" (
  seed: u32,
) with scenarios {
  var rng = random.new(seed)
  event_line = one_of(edit rng, ["", "  ", "\t", "\u{a0}"])
    + one_of(edit rng, ["event:", "Event:", "EVENT:", "event :"])
    + one_of(edit rng, [" Flood", "Flood", " Café", ""])
  (kept, replaced) = (file_with(event_line, edit rng), file_with("", edit rng))
  options = one_of(edit rng, ["", "--report", "--flagged-first"])
  source = one_of(edit rng, ["", "-", "sound", "misspelled", "kept"])
  input = one_of(edit rng, [copy kept, concat([kept, "\ncause: More"]), concat([sound]), []])
  with_tool(() => {
    write_file("kept", kept)
    expect run_command("{source} {options} -o kept", input) == refusal()
    expect read_file_bytes("kept") == kept

    write_file("replaced", replaced)
    expect run_command("sound -o replaced") == CommandResult {}
    expect read_file("replaced") == sound_picture()
  })
}

test "a saved picture or report is replaced, even if its names look like an event's line"
    with scenarios {
  text = "title: event: A\nevent: event: B\nservices: event: C\ncause: event: D\n"
  with_tool(() => {
    expect run_command("{each("", "--report")} -o saved", input: text) == CommandResult {}
    expect run_command("sound -o saved") == CommandResult {}
    expect read_file("saved") == sound_picture()
  })
}

test "an old report is replaced whole, though one of its paths is named like an event"
    with scenarios {
  with_tool(() => {
    write_file("minutes.txt", "1 of 1 path flagged\ncause: event: Fire: no safeguards\n")
    expect run_command("--report --out minutes.txt", input: "event: Flood\n") == CommandResult {}
    expect read_file("minutes.txt") == "0 of 0 paths flagged\n"
  })
}

test "the picture of standard input is saved to a new file, or over one that holds no plan"
    with scenarios {
  with_tool(() => {
    write_file("filler.txt", "x".repeat(sound.size))
    for name in ["new.svg", "old.svg", "filler.txt"] {
      expect run_command("-o {name}", input: sound) == CommandResult {}
      expect read_file(name) == sound_picture()
    }
  })
}
