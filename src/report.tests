import ./picture
import ./plan { RiskPath }
import ./testing/model { others_down, would_disable }
import ./testing/samples { plan_from }
import ./testing/viewer { squeezed, view }

test "the report is what a plain model says, line for line" (seed: u32) {
  sample = plan_from(seed)
  services = List.filled_by(sample.services.size, id => id)
  var lines = List<Text>(), exposed = services.map(_ => 0)
  for at, path in sample.paths() {
    start = "{if at < sample.causes.size { "cause" } else { "consequence" }}: {path.name}:"
    fatal = services.filter(lost => path.safeguards.all(id => would_disable(sample, lost, id)))
    if path.safeguards.is_empty() {
      lines.push("{start} no safeguards\n")
    } else if not fatal.is_empty() {
      lines.push("{start} fails with {fatal.map(id => sample.services[id].name).join(", ")}\n")
      for lost in fatal { exposed[lost] += 1 }
    }
  }

  total = sample.paths().size
  header = "{lines.size} of {total} {if total == 1 { "path" } else { "paths" }} flagged\n"
  for lost, service in sample.services {
    downed = others_down(sample, lost).map(id => sample.services[id].name)
    disabled = List
      .filled_by(sample.safeguards.size, id => id)
      .filter(id => would_disable(sample, lost, id))
      .map(id => "{id + 1}")
    lists = [downed, disabled].map(list => if list.size == 0 { "nothing" } else { list.join(", ") })
    lines.push("losing {service.name}: takes down {lists[0]}; disables {lists[1]}; ")
    lines.push("leaves {exposed[lost]} unprotected\n")
  }

  expect write(sample) == header + lines.join("")
}

// What the picture should say for a line of the report.
fn in_picture_words(line: Str) -> Text {
  var words: Text = line.trim_prefix("cause: ").trim_prefix("consequence: ").trim_prefix("losing ")
  if line.contains(": fails with ") { words = words.replace(",", "") }
  for (written, drawn) in [
    (": no safeguards", " No safeguards"),
    (": fails with", " Every safeguard relies on"),
    (": takes down nothing;", " Losing it"),
    (": takes down", " Losing it takes down"),
    ("; leaves 0 unprotected", ""),
    (";", " and"),
  ] {
    words = words.replace(written, drawn)
  }

  squeezed(words)
}

test "the report says just what the picture's header, flags and key do" (seed: u32) {
  sample = plan_from(seed)
  drawing = view(picture.draw(sample).svg)
  lines = write(sample).lines().map(line => in_picture_words(line))
  key_start = lines.size - sample.services.size
  expect squeezed(sample.title else "") + lines[0] == squeezed(drawing.figures[1].words())
  flagged = drawing.all("path").filter(label => label.has_flag())
  expect lines[1..key_start].sorted() == flagged.map(label => squeezed(label.words())).sorted()

  for at, line in lines[key_start..] {
    var entry = squeezed(drawing.all("key")[at].words())
    for noun in ["safeguards", "safeguard", "paths", "path"] { entry = entry.replace(noun, "") }
    expect line == entry
  }
}

test "a name is written as it was declared, apart from its control characters" {
  named = Plan { event: "Event", causes: [RiskPath { name: "R&D <Caf\u{ad}é>\u{1b}[2K" }] }
  expect write(named) == "1 of 1 path flagged\ncause: R&D <Caf\u{ad}é>\u{fffd}[2K: no safeguards\n"
}
