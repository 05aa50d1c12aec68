// Puts the picture's flags and key into text, for the minutes.
import unicode
import ./flags { exposed_counts, flag_for, summary }
import ./losses { Losses }
import ./plan { Plan, ServiceId, number_of }

pub fn write(plan: Plan) -> Text {
  losses = Losses(plan)
  var lines: List<Text> = [summary(losses)]
  for (kind, paths) in [("cause", plan.causes[..]), ("consequence", plan.consequences[..])] {
    for path in paths {
      reason = match flag_for(path, losses) {
        none => continue
        some(:no_safeguards) => "no safeguards"
        some(:all_rely_on(services)) => "fails with {names_of(plan, services)}"
      }

      lines.push("{kind}: {path.name}: {reason}")
    }
  }

  (downed, disabled) = (losses.downed_services(), losses.disabled_safeguards())
  exposed_paths = exposed_counts(losses)
  for lost, service in plan.services {
    numbers = disabled[lost].map(id => "{number_of(id)}")
    lines.push(
      "losing {service.name}: takes down {names_of(plan, downed[lost])}; "
        + "disables {list_of(numbers)}; leaves {exposed_paths[lost].with_commas()} unprotected"
    )
  }

  lines.map(line => "{without_controls(line)}\n").join("")
}

fn names_of(plan: Plan, services: [ServiceId]) -> Text {
  list_of(services.map(id => plan.services[id].name))
}

fn list_of(items: [Text]) -> Text {
  if items.is_empty() { "nothing" } else { items.join(", ") }
}

// On a terminal, a control character in a name could erase a flag's line. So it gets the sign that
// stands for it in the picture.
fn without_controls(line: Str) -> Text {
  unicode
    .split_where(line, char => char is '\u{0}'..='\u{1f}' | '\u{7f}'..='\u{9f}')
    .join("\u{fffd}")
}
