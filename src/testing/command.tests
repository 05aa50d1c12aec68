// Runs the real main on a simulated machine.
import server/scenarios { CommandResult, read_file, run_command, write_file }
import ../main
import ../picture
import ../plan_file

pub const sound = "event: Shut in\nsafeguard: Crash bar\ncause: Jam\n- Crash bar\n"
const misspelled = "event: Shut in\nsafeguard: Crash bar\ncause: Jam\n- Crash bat\n"

// The machine starts with the two plans above, and a picture that was saved earlier.
pub fn with_tool(scene: fn()) {
  scenarios.run(
    main.main,
    autostart: false,
    files: [("sound", sound), ("misspelled", misspelled), ("old.svg", "old")],
    scene,
  )
}

pub fn sound_picture() -> Text { picture.draw(plan_file.parse(sound)).svg }

pub fn failure(exit_code: u8, message: Str) -> CommandResult {
  CommandResult { exit_code, stderr: "bowtie: {message}\n" }
}

// The report is the same from a file or from standard input, printed or saved, and with or without
// --flagged-first.
pub fn expect_report(text: Str, expected: Str) {
  write_file("plan.txt", text)
  printed = CommandResult { stdout: "{expected}\n" }
  expect run_command("--report", input: text) == printed
  expect run_command("plan.txt --report") == printed
  expect run_command("plan.txt --report --flagged-first") == printed
  expect run_command("--report plan.txt --out minutes") == CommandResult {}
  expect read_file("minutes") == printed.stdout
}
