// These tests read whole plans, to see how their lines and comments are understood.
import random { Rng }
import ./plan { Safeguard }
import ./plan_file
import ./testing/plan_text { is_heading, lines_of, refusal }
import ./testing/samples { one_of, plan_from }

test "case, spacing, line endings and a byte-order mark make no difference" {
  plain = "event: E\nservices: a b\nsafeguard: Café key\nrelies on: a b\ncause: C\n- Café key"
  untidy = "\u{feff}Event:E\r\nSERVICES: a  b\r\nsafeguard: Café key \r\n\tRelies  on: A\u{a0}B\r\n"
    + "cause: C\r\n-CAFE\u{301} KEY\r\n"
  expect plan_file.parse(untidy) == plan_file.parse(plain)
}

test "every kind of line break ends a line, so a comment can't swallow the next one" {
  lines = ["event: E", "services: power", "safeguard: S", "# On the mains", "relies on: power"]
  line_break = each("\n", "\r\n", "\r", "\u{b}", "\u{c}", "\u{85}", "\u{2028}", "\u{2029}")
  text = lines.join(line_break)
  expect plan_file.parse(text).safeguards == [Safeguard { name: "S", relies_on: [0] }]
  expect refusal(text + line_break + "oops").starts_with("6: ")
}

test "a line that's malformed or out of place is refused" {
  expect refusal("event: E\ncaus: C").starts_with(`2: a line has to start with one of "title:", `)
  expect refusal("event: E\ncause : Fire").starts_with("2: a line has to start with one of ")
  expect refusal("event: ") == `1: nothing follows "event:"`
  expect refusal("event: E\nservices: a,, b") == "2: a name is missing beside a comma"
  expect refusal("- S") == `1: "-" belongs below a "cause:" or "consequence:" line`
  expect refusal("cause: C\n- S\nrelies on: power")
    == `3: "relies on:" belongs below a "safeguard:" or "service:" line`
  expect refusal("service: a\nservices: b\nrelies on: a")
    == `3: "relies on:" belongs below a "safeguard:" or "service:" line`
}

fn commented_out(line: Str, edit rng: Rng) -> Text {
  signs = one_of(edit rng, ["#", "# ", "  ## ", "# # ", "#\t", "\u{a0}#\u{a0}"])
  signs + if rng.chance(0.3) { line.upper_ascii() } else { Text(line) }
}

// Blank lines, and comments that aren't headings.
const remarks: List<Text> = ["", " ", "#", "# The cause: unknown", "# causes:", "# services: a"]

test "commenting lines out is like deleting them, unless one is left without its heading" (
  seed: u32,
) {
  var rng = random.stream(seed, 1)
  var commented = List<Text>(), deleted = List<Text>()
  var has_lost_heading = false, first_stray: Int? = none
  stray_chance = one_of(edit rng, [0.0, 0.3])
  for line in lines_of(plan_from(seed), edit rng) {
    is_out = if is_heading(line) or not has_lost_heading {
      rng.chance(0.1)
    } else {
      not rng.chance(stray_chance)
    }

    remark = one_of(edit rng, remarks)
    commented.extend([remark, if is_out { commented_out(line, edit rng) } else { Text(line) }])
    deleted.extend(["", if is_out { "" } else { line }])
    if is_heading(line) { has_lost_heading = is_out }
    if has_lost_heading and not is_out and first_stray is none { first_stray = commented.size }
  }

  (text, without) = (commented.join("\n"), deleted.join("\n"))
  if first_stray is some(number) {
    expect refusal(text) == "{number}: this line's heading is commented out"
  } else {
    expect refusal(text) == refusal(without)
    if refusal(text) == "accepted" { expect plan_file.parse(text) == plan_file.parse(without) }
  }
}

test "a commented-out heading is named as the cause, even with no heading above it" {
  heading = each("cause:", "Consequence: C", "SAFEGUARD: S", "service: s")
  line = each("- S", "relies on: a", "relies on any of: a, b")
  expect refusal("# {heading}\n\n# Why\n{line}") == "4: this line's heading is commented out"
}
