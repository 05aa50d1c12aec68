// Puts the picture's flags and key into text, for the minutes.
import unicode
import ./flags { flag_for, summary }
import ./impact { Impact, impacts_of }
import ./losses { Losses }
import ./plan { Plan, ServiceId, number_of }

pub fn write(plan: Plan) -> Text {
  losses = Losses(plan)
  var lines: List<Text> = [summary(losses)]
  for (kind, paths) in [("cause", plan.causes[..]), ("consequence", plan.consequences[..])] {
    for path in paths {
      reason = match flag_for(path, losses) {
        none => continue
        some(:no_safeguards) => "no safeguards"
        some(:all_rely_on(services)) => "fails with {names_of(plan, services)}"
      }

      lines.push("{kind}: {path.name}: {reason}")
    }
  }

  for impact in impacts_of(losses) { lines.push(line_for(plan, impact)) }
  lines.map(line => "{without_controls(line)}\n").join("")
}

fn line_for(plan: Plan, impact: Impact) -> Text {
  numbers = impact.disabled.map(id => "{number_of(id)}")
  "losing {plan.services[impact.lost].name}: takes down {names_of(plan, impact.downed)}; "
    + "disables {list_of(numbers)}; leaves {impact.exposed_paths.with_commas()} unprotected"
}

fn names_of(plan: Plan, services: [ServiceId]) -> Text {
  list_of(services.map(id => plan.services[id].name))
}

fn list_of(items: [Text]) -> Text {
  if items.is_empty() { "nothing" } else { items.join(", ") }
}

// On a terminal, a control character in a name could erase a flag's line. So it gets the sign that
// stands for it in the picture.
fn without_controls(line: Str) -> Text {
  unicode
    .split_where(line, char => char is '\u{0}'..='\u{1f}' | '\u{7f}'..='\u{9f}')
    .join("\u{fffd}")
}
