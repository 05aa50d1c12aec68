// bowtie [PLAN] [--flagged-first] [--report] [--out FILE]
import cli
import io
import system
import ./geometry { Side }
import ./mistake { Mistake }
import ./out_guard { OutputIsPlan }
import ./picture
import ./plan { Plan }
import ./plan_file
import ./report

// Draws a bow tie risk diagram as SVG. A plan has lines like these:
//
//   event: A visitor can't get out
//   services: mains, generator, internet
//   service: power
//     relies on any of: mains, generator
//   safeguard: Remote door release
//     relies on: power, internet
//   cause: The door lock jams
//     - Remote door release
//   consequence: Shut in overnight
data Options {
  plan: cli.FileOrDash?,  // the plan to draw, or else standard input
  // put a side's flagged paths on top, unless that takes more boxes than the order listed
  flagged_first: Bool,
  report: Bool,          // give text for the minutes in place of the picture
  out: cli.FileOrDash?,  // save the result here instead of printing it
}

Options is cli.Cli { plan as "PLAN", out as "-o --out FILE" }

fn parse_plan(bytes: [u8]) -> Plan {
  text = bytes.utf8() else fail Mistake { line_number: none, message: "the plan isn't UTF-8 text" }
  plan_file.parse(text)
}

// What a run prints or saves, and the sides that it then says were held back.
data Output { text: Text, held_back: List<Side> = [] }

fn output_for(plan: Plan, options: Options) -> Output {
  if options.report { return Output { text: report.write(plan) } }
  drawn = picture.draw(plan, options.flagged_first)
  Output { text: take drawn.svg, held_back: take drawn.held_back }
}

fn run(options: Options) {
  // Nothing is saved to a file until it has been found to hold no plan.
  claim before io.save_or_print(target, _) {
    if target is some(path) { out_guard.holds_plan(path) returned false }
  }

  claim never uses files except [files.read, io.save_or_print]

  (source, out) = (options.plan?.path(), options.out?.path())
  input = out_guard.read_input(source, out)
  output = output_for(parse_plan(input), options)
  io.save_or_print(out, add => add(output.text))
  for side in output.held_back {
    io.print_error(
      "bowtie: the flagged {side.name} aren't on top, since that would take more boxes"
    )
  }
}

fn complain(exit_code: u8, message: Str) -> u8 {
  io.report(exit_code, "bowtie: {system.unquoted_line(message)}")
}

pub fn main() -> u8 {
  options = cli.read<Options>("bowtie") catch e { return cli.report(e) }
  run(options) catch failure {
    return match failure {
      Mistake(mistake) => complain(1, mistake.describe())
      OutputIsPlan(_) => complain(2, "--out would overwrite the plan")
      io.Error(error) => complain(2, "{error}")
    }
  }

  0
}
