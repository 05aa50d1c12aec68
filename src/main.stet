// bowtie [PLAN] [--flagged-first] [--report] [--out FILE]
import cli
import io
import system
import ./mistake { Mistake }
import ./picture
import ./plan { Plan }
import ./plan_file
import ./report

// Draws a bow tie risk diagram as SVG. A plan has lines like these:
//
//   event: A visitor can't get out
//   services: mains, generator, internet
//   service: power
//     relies on any of: mains, generator
//   safeguard: Remote door release
//     relies on: power, internet
//   cause: The door lock jams
//     - Remote door release
//   consequence: Shut in overnight
data Options {
  plan: cli.FileOrDash?,  // the plan to draw, or else standard input
  // put a side's flagged paths on top, unless that takes more boxes than the order listed
  flagged_first: Bool,
  report: Bool,          // give text for the minutes in place of the picture
  out: cli.FileOrDash?,  // save the result here instead of printing it
}

Options is cli.Cli { plan as "PLAN", out as "-o --out FILE" }

type OutputIsPlan {}

fn parse_plan(bytes: [u8]) -> Plan {
  text = bytes.utf8() else fail Mistake { line_number: none, message: "the plan isn't UTF-8 text" }
  plan_file.parse(text)
}

// A pipe doesn't say which file it came from, so a plan has to be known by its contents. Only an
// ordinary file is read, since reading a pipe or a device could wait forever.
fn holds_plan(path: Path) -> Bool {
  if io.stat(path)?.kind is not some(:file) { return false }
  var file = io.reader(path)
  while file.read_line() is some(line) {
    if plan_file.has_event_line(line) { return true }
  }

  false
}

fn run(source: Path?, out: Path?, is_report: Bool, is_flagged_first: Bool) {
  // Nothing is saved to a file until it has been found to hold no plan.
  claim before io.save_or_print(target, _) {
    if target is some(path) { holds_plan(path) returned false }
  }

  claim never uses files except [files.read, io.save_or_print]

  if source is some(from) and out is some(to) and io.is_same_file(from, to) { fail OutputIsPlan {} }
  bytes = io.reader_or_stdin(source).read_all()
  if out is some(to) and holds_plan(to) { fail OutputIsPlan {} }
  parsed = parse_plan(bytes)
  if is_report {
    io.save_or_print(out, add => add(report.write(parsed)))
    return
  }

  drawn = picture.draw(parsed, is_flagged_first)
  io.save_or_print(out, add => add(drawn.svg))
  for side in drawn.held_back {
    io.print_error(
      "bowtie: the flagged {side.name} aren't on top, since that would take more boxes"
    )
  }
}

fn complain(exit_code: u8, message: Str) -> u8 {
  io.report(exit_code, "bowtie: {system.unquoted_line(message)}")
}

fn main() -> u8 {
  options = cli.read<Options>("bowtie") catch e { return cli.report(e) }
  (source, out) = (options.plan?.path(), options.out?.path())
  run(source, out, options.report, options.flagged_first) catch failure {
    return match failure {
      Mistake(mistake) => complain(1, mistake.describe())
      OutputIsPlan(_) => complain(2, "--out would overwrite the plan")
      io.Error(error) => complain(2, "{error}")
    }
  }

  0
}
