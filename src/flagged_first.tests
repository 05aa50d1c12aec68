// These tests judge the order of the rows in pictures that are drawn with --flagged-first.
import server/scenarios { CommandResult, read_file, run_command, write_file }
import ./geometry { Side }
import ./ordering
import ./picture
import ./testing/command { expect_report, with_tool }
import ./testing/model { shared_by_neighbors }
import ./testing/picture_model { warning_for }
import ./testing/samples { plan_from, plan_with_rows, well_listed_plan_from }
import ./testing/viewer { Drawing, Mark, view }

// The names of the causes from the top down, and then those of the consequences.
fn rows_in(svg: Str) -> List<Text> {
  view(svg)
    .all("path")
    .sorted_by(label => (label.side(), label.outline().top))
    .map(label => label.all("text")[0].text)
}

// The picture is the same from a file or from standard input, and printed or saved.
fn expect_flagged_first(text: Str, expected: Str, stderr: Str = "") {
  write_file("plan.txt", text)
  printed = run_command("--flagged-first", input: text)
  expect printed.exit_code == 0 and rows_in(printed.stdout).join("; ") == expected
  expect printed.stderr == stderr
  expect run_command("plan.txt --flagged-first") == printed
  expect run_command("--flagged-first plan.txt --out new.svg") == CommandResult { stderr }
  expect read_file("new.svg") == printed.stdout
}

const shut_in = """
  event: A visitor is shut in
  services: power
  safeguard: Exit button
    relies on: power
  safeguard: Crash bar
  safeguard: Help phone
    relies on: power
  safeguard: Patrol

  """

test "--flagged-first lifts both kinds of flagged path, on each side" with scenarios {
  text = shut_in + """
    cause: Lock jams
      - Crash bar
    cause: Timer slips
      - Exit button
    cause: Vandalism
    consequence: Overnight stay
      - Patrol
    consequence: Panic
      - Help phone
    """
  with_tool(() => {
    expect_flagged_first(text, "Timer slips; Vandalism; Lock jams; Panic; Overnight stay")
    expect rows_in(run_command("", input: text).stdout).join("; ")
      == "Lock jams; Timer slips; Vandalism; Overnight stay; Panic"
  })
}

test "the last flagged path shares a box with the first of the others" with scenarios {
  text = shut_in + """
    cause: Shutter drops
      - Patrol
    cause: Lock jams
      - Exit button
      - Crash bar
    cause: Timer slips
      - Exit button
    cause: Vandalism
    """
  report_text = """
    2 of 4 paths flagged
    cause: Timer slips: fails with power
    cause: Vandalism: no safeguards
    losing power: takes down nothing; disables 1, 3; leaves 1 unprotected
    """
  with_tool(() => {
    expect_flagged_first(text, "Vandalism; Timer slips; Lock jams; Shutter drops")
    expect view(run_command("--flagged-first", input: text).stdout).all("safeguard").size == 3
    expect_report(text, report_text)
  })
}

test "of two paths that could share with the flagged one, the earlier does" with scenarios {
  text = shut_in + """
    safeguard: Spare key
    consequence: Overnight stay
      - Help phone
      - Patrol
    consequence: Missed medicine
      - Exit button
      - Crash bar
    consequence: Complaint
      - Spare key
    consequence: Panic
      - Exit button
      - Help phone
    """
  with_tool(() => expect_flagged_first(text, "Panic; Overnight stay; Missed medicine; Complaint"))
}

test "--flagged-first lifts a path whose backup fails with the same loss" with scenarios {
  text = """
    event: Ammonia is released
    services: switchboard, battery
    service: mains
      relies on: switchboard
    service: generator
      relies on: switchboard
    safeguard: Alarm
      relies on any of: mains, battery
    safeguard: Ventilation
      relies on any of: mains, generator
    consequence: Injury
      - Alarm
    consequence: Explosion
      - Ventilation
    """
  with_tool(() => expect_flagged_first(text, "Explosion; Injury"))
}

test "--flagged-first still orders a side with no flags for the fewest boxes" with scenarios {
  text = """
    event: A visitor is shut in
    safeguard: Crash bar
    safeguard: Patrol
    cause: Lock jams
      - Crash bar
    cause: Shutter drops
      - Patrol
    cause: Timer slips
      - Crash bar
    """
  with_tool(() => expect_flagged_first(text, "Lock jams; Timer slips; Shutter drops"))
}

const a_and_b_need_power = """
  event: A visitor is shut in
  services: power
  safeguard: A
    relies on: power
  safeguard: B
    relies on: power
  safeguard: X
  safeguard: Y

  """

fn held_back(side: Str) -> Text {
  "bowtie: the flagged {side} aren't on top, since that would take more boxes\n"
}

fn boxes_on_left(svg: Str) -> Int { view(svg).on_side("safeguard", -1).size }

test "a side is held back if lifting would take more boxes, and the other is still lifted"
    with scenarios {
  text = a_and_b_need_power + """
    cause: One
      - A
      - X
    cause: Two
      - A
      - B
    cause: Three
      - B
      - Y
    consequence: Overnight stay
      - X
    consequence: Panic
      - A
    """
  with_tool(() => {
    expect_flagged_first(text, "One; Two; Three; Panic; Overnight stay", held_back("causes"))
    expect boxes_on_left(run_command("--flagged-first", input: text).stdout) == 4
  })
}

test "each side that's held back gets a line, but not with the report" with scenarios {
  sides = each(["cause"][..], ["consequence"][..], ["cause", "consequence"][..])
  text = a_and_b_need_power
    + sides
      .map(kind => "{kind}: One\n- A\n- X\n{kind}: Two\n- A\n- B\n{kind}: Three\n- B\n- Y\n")
      .join("")
  with_tool(() => {
    plain = run_command("", input: text)
    expect plain.exit_code == 0 and plain.stderr == ""
    expect run_command("--flagged-first", input: text)
      == CommandResult { ..plain, stderr: sides.map(kind => held_back("{kind}s")).join("") }
    expect run_command("--flagged-first --report", input: text)
      == CommandResult { stdout: run_command("--report", input: text).stdout }
  })
}

test "a path is lifted if that takes as many boxes as the listed order, though another takes fewer"
    with scenarios {
  text = a_and_b_need_power + """
    cause: One
      - A
      - X
    cause: Three
      - B
      - Y
    cause: Two
      - A
      - B
    """
  with_tool(() => {
    expect_flagged_first(text, "Two; One; Three")
    expect boxes_on_left(run_command("--flagged-first", input: text).stdout) == 5
    expect boxes_on_left(run_command("", input: text).stdout) == 4
  })
}

// A side's paths and boxes, without the page's size, which depends on the other side too.
fn marks_on_side(drawing: Drawing, sign: Int) -> List<Mark> {
  figures = drawing.on_side("path", sign) + drawing.on_side("safeguard", sign)
  var marks = figures.flat_map(figure => figure.marks)
  for edit mark in marks {
    mark.attributes.retain((name, _) => {
      name != "viewBox" and (mark.tag == "rect" or name is not "width" | "height")
    })
  }

  marks
}

test "the flagged paths are lifted, or else the side is held back and looks as it did" (seed: u32) {
  drawn = each(plan_from(seed), well_listed_plan_from(seed))
  asked = picture.draw(drawn, is_flagged_first: true)
  (drawing, plain) = (view(asked.svg), view(picture.draw(drawn).svg))
  for (side, paths) in [(Side.causes, drawn.causes), (Side.consequences, drawn.consequences)] {
    rows = drawing.rows_on_side(side.sign, paths)
    lifted = paths.sorted_by(path => warning_for(drawn, path).is_empty())
    are_on_top = rows.map(path => warning_for(drawn, path).is_empty())
      == lifted.map(path => warning_for(drawn, path).is_empty())
    expect asked.held_back.has(side) == not are_on_top

    // ordering.tests shows that this search finds the best order that it should.
    best = ordering.arrange(lifted, paths.count(path => not warning_for(drawn, path).is_empty()))
    if shared_by_neighbors(best) < shared_by_neighbors(paths) {
      expect marks_on_side(drawing, side.sign) == marks_on_side(plain, side.sign)
    } else {
      expect are_on_top and rows == best
      boxes = drawing.on_side("safeguard", side.sign)
      saved = paths.sum(path => path.safeguards.size) - boxes.size
      expect saved == shared_by_neighbors(rows)
      expect rows == lifted or saved > shared_by_neighbors(lifted)
    }
  }
}

test "the option changes nothing on a side where every path is flagged, or none is" (seed: u32) {
  var drawn = plan_from(seed)
  drawn.causes = drawn.causes.filter(path => warning_for(drawn, path).is_empty())
  drawn.consequences = drawn.consequences.filter(path => not warning_for(drawn, path).is_empty())
  expect picture.draw(drawn, is_flagged_first: true) == picture.draw(drawn)
}

test "there's no heading, gap or line between the flagged paths and the others" {
  drawn = plan_with_rows([[], [0]], [[], [], [0, 1], [1]])
  expect picture.draw(drawn, is_flagged_first: true) == picture.draw(drawn)
}
