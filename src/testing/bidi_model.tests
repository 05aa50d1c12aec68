// A model of the order in which a browser shows a line that has right-to-left text. This is the
// part of Unicode's bidirectional algorithm (UAX 9) that the tests need, with the names of its
// rules. It has no isolates or overrides, and no special rules for brackets or for the signs inside
// a number.
import unicode

type Class = left | right | digit | neutral

// An odd level runs from right to left.
data Placed { char: Char, class: Class, level: Int }

// The line's visible characters, from left to right.
pub fn as_seen(line: Str) -> Text {
  runs = embedded(line).chunks_by(each => each.level).map(run => copy run)
  var placed = List<Placed>()
  for at, run in runs {
    edges =
      [at - 1, at + 1].map(beside => max(run[0].level, runs.get(beside)?.first()?.level else 0))
    placed.append(resolved(run, direction_of(edges[0]), direction_of(edges[1])))
  }

  // L2
  for level in reverse 1..=(placed.map(each => each.level).max() else 0) {
    placed = placed
      .chunks_by(each => each.level >= level)
      .flat_map(run => if run[0].level >= level { run.reversed() } else { copy run })
  }

  placed
    .filter(each => not unicode.is_default_ignorable(each.char))
    .map(each => "{each.char}")
    .join("")
}

// X2 to X9
fn embedded(line: Str) -> List<Placed> {
  var levels: List<Int> = [0], placed = List<Placed>()
  for char in line.chars {
    level = levels[levels.size - 1]
    match char {
      '\u{202a}' => levels.push(level + 2 - level % 2)
      '\u{202b}' => levels.push(level + 1 + level % 2)
      '\u{202c}' => levels.truncate(max(levels.size - 1, 1))
      '\u{202d}' | '\u{202e}' | '\u{2066}'..='\u{2069}' => panic("an override or an isolate")
      else => placed.push(Placed { char, class: class_of(char), level })
    }
  }

  placed
}

fn class_of(char: Char) -> Class {
  match char {
    '0'..='9' => :digit
    'א'..='ת' | 'ء'..='ي' | '\u{200f}' => :right
    'A'..='Z' | 'a'..='z' | '\u{200e}' => :left
    ' '..='~' => :neutral
    else => panic("an unknown character")
  }
}

fn direction_of(level: Int) -> Class {
  if level % 2 == 0 { :left } else { :right }
}

// Gives the final levels to a run of one level, which has these directions at its ends.
fn resolved(run: [Placed], start: Class, end: Class) -> List<Placed> {
  var classes = List<Class>(), strong = start
  for each in run {  // W7
    if each.class is :left | :right { strong = each.class }
    classes.push(if each.class is :digit and strong is :left { :left } else { each.class })
  }

  own = direction_of(run[0].level)
  List.filled_by(run.size, at => {
    var class = classes[at]
    if class is :neutral {  // N1 and N2
      before = classes[..at].last_where(other => other is not :neutral) else start
      after = classes[at..].first_where(other => other is not :neutral) else end
      class = match (before, after) {
        (:left, :left) => :left
        (:right | :digit, :right | :digit) => :right
        else => own
      }
    }

    // I1 and I2
    raise = if class == own { 0 } else if class is :digit and own is :left { 2 } else { 1 }
    Placed { ..run[at], level: run[at].level + raise }
  })
}
