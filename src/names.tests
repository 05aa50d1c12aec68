// These tests read whole plans, to see which names match.
import random { Rng }
import ./plan_file
import ./testing/plan_text { lines_of, refusal }
import ./testing/samples { one_of, plan_from }

test "a misspelled name is refused" {
  expect refusal("event: E\nservices: power\nsafeguard: S\nrelies on: powr")
    == `4: the service "powr" isn't declared`
  expect refusal("event: E\nsafeguard: Button\ncause: C\n- Buton")
    == `4: the safeguard "Buton" isn't declared`
}

test "a name is declared once" {
  expect refusal("event: E\nservices: power, Power") == `2: the service "Power" is declared twice`
  expect refusal("event: E\nsafeguard: S\nsafeguard: s") == `3: the safeguard "s" is declared twice`
}

test "a soft hyphen doesn't make a second service, which would hide a flag" {
  text = """
    event: Shut in
    services: power, pow\u{ad}er
    safeguard: Button
      relies on: power
    safeguard: Camera
      relies on: pow\u{ad}er
    cause: Jam
      - Button
      - Camera
    """
  expect refusal(text) == "2: the service \"pow\u{ad}er\" is declared twice"
}

test "a pasted hyphen doesn't make a second service, which would hide a flag" {
  text = """
    event: A visitor is shut in
    services: Wi-Fi
    services: Wi\u{2011}Fi
    safeguard: Phone
      relies on: Wi-Fi
    safeguard: Camera
      relies on: Wi\u{2011}Fi
    cause: Jam
      - Phone
      - Camera
    """
  expect refusal(text) == "3: the service \"Wi\u{2011}Fi\" is declared twice"
}

test "a slip in any use of a name is refused at its line" (seed: u32) {
  var rng = random.stream(seed, 1)
  var lines = lines_of(plan_from(seed), edit rng)
  uses = List
    .filled_by(lines.size, at => at)
    .filter(at => lines[at].starts_with("-") or lines[at].starts_with("relies on"))
  at = rng.choice(uses) else return

  // One name gains a letter or loses its last one.
  var parts = lines[at].split(',').map(part => Text(part))
  edit part = parts[rng.below(parts.size)]
  if rng.chance(0.5) { part.push('x') } else { _ = part.pop() }
  lines[at] = parts.join(",")

  message = refusal(lines.join("\n"))
  expect message.starts_with("{at + 1}: the ") and message.ends_with("isn't declared")
}

// A soft hyphen, spaces and joiners of no width, marks of direction, and a variation selector.
const invisibles: List<Text> = [
  "\u{ad}",
  "\u{200b}",
  "\u{200c}",
  "\u{200d}",
  "\u{2060}",
  "\u{feff}",
  "\u{200e}",
  "\u{202c}",
  "\u{fe0f}",
]

// An ASCII name that looks the same, but has something invisible in it or after it.
fn disguised(name: Str, edit rng: Rng) -> Text {
  invisible = one_of(edit rng, invisibles)
  if rng.chance(0.2) { return "{name} {invisible}" }
  at = rng.below(name.size + 1)
  "{name[..at]}{invisible}{name[at..]}"
}

test "a name means what it looks like, wherever it's used" (seed: u32) {
  written = plan_from(seed)
  var rng = random.stream(seed, 1)
  var lines = lines_of(written, edit rng)
  for edit line in lines {
    for keyword in ["- ", "relies on: ", "relies on any of: "] {
      names = line.strip_prefix(keyword) else continue
      line = keyword + names.split(',').map(name => disguised(name, edit rng)).join(",")
    }
  }

  expect plan_file.parse(lines.join("\n")) == written
}

test "no name can be declared that looks like another, or like nothing" (seed: u32) {
  var rng = random.new(seed)
  keyword = one_of(edit rng, ["services:", "service:", "safeguard:"])
  name = plan_from(seed).safeguards[0].name
  first = "event: E\n{keyword} {disguised(name, edit rng)}\n"
  expect refusal(first) == "accepted"
  expect refusal("{first}{keyword} {disguised(name, edit rng)}").ends_with("is declared twice")

  blank = disguised("", edit rng)
  expect refusal("{first}{keyword} {blank}") == "3: nothing follows \"{keyword}\""
  expect refusal("{first}services: a, {blank}") == "3: a name is missing beside a comma"
}

// The signs on each line count as one another, and as no others. The last four only look similar.
const signs_by_kind: List<Text> = [
  "-\u{2010}\u{2011}\u{2012}\u{2013}\u{2014}\u{2015}\u{2212}",
  "'\u{2018}\u{2019}\u{2bc}",
  "\"\u{201c}\u{201d}",
  "\u{2016}",
  "\u{201a}",
  "\u{2032}",
  "\u{ff0d}",
]

test "two spellings are one name just if their signs are of one kind, wherever they're used" {
  signs = signs_by_kind.join("").char_list()
  (a, b) = (each(signs), each(signs))
  (declared, other) = ("{a}Wi{a}Fi", "{b}wi{b}fi")
  is_same = signs_by_kind.any(kind => kind.contains("{a}") and kind.contains("{b}"))
  start = "event: E\nservices: {declared}, power\nsafeguard: {declared}\n"
  for keyword in ["services:", "service:", "safeguard:"] {
    expect refusal("{start}{keyword} {other}")
      .ends_with(if is_same { "is declared twice" } else { "accepted" })
  }

  for before in [
    "relies on:",
    "relies on any of: power,",
    "service: S\nrelies on:",
    "cause: C\n-",
  ] {
    text = "{start}{before} {other}"
    if is_same {
      expect plan_file.parse(text) == plan_file.parse("{start}{before} {declared}")
      expect plan_file.parse(text).services[0].name == declared
        and plan_file.parse(text).safeguards[0].name == declared
    } else {
      expect refusal(text).ends_with("isn't declared")
    }
  }
}

test "a dotted capital İ doesn't match a plain i" {
  expect plan_file.parse("event: E\nservices: İnternet, internet").services.size == 2
}
