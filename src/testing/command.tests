// Runs the real main on a simulated machine.
import server/scenarios { CommandResult }
import ../main
import ../picture
import ../plan_file

pub const sound = "event: Shut in\nsafeguard: Crash bar\ncause: Jam\n- Crash bar\n"
const misspelled = "event: Shut in\nsafeguard: Crash bar\ncause: Jam\n- Crash bat\n"

// The machine starts with the two plans above, and a picture that was saved earlier.
pub fn with_tool(scene: fn()) {
  scenarios.run(
    main.main,
    autostart: false,
    files: [("sound", sound), ("misspelled", misspelled), ("old.svg", "old")],
    scene,
  )
}

pub fn sound_picture() -> Text { picture.draw(plan_file.parse(sound)).svg }

pub fn failure(exit_code: u8, message: Str) -> CommandResult {
  CommandResult { exit_code, stderr: "bowtie: {message}\n" }
}
