// Reads the lines of a plan's text, and gathers them into entries.
import unicode
import ./mistake { Mistake }
import ./names { looks_blank }

part plan_lines_rules

// A detail is a line that adds to the heading above it. Every other line is a heading.
pub table Keyword | prefix: Str         | is_detail: Bool {
  title           | "title:"            | false
  event           | "event:"            | false
  services        | "services:"         | false
  service         | "service:"          | false
  safeguard       | "safeguard:"        | false
  relies_on       | "relies on:"        | true
  any_of          | "relies on any of:" | true
  cause           | "cause:"            | false
  consequence     | "consequence:"      | false
  item            | "-"                 | true
}

pub data Line { number: Int, keyword: Keyword, value: Text }

pub fn Line.mistake(self, message: Str) -> Mistake { Mistake { line_number: @number, message } }

// The names that it lists, between its commas.
pub fn Line.names(self) -> List<Str> {
  claim if succeeds {
    result.size == @value.parts(',').size
      and every at, name in result { name == @value.parts(',')[at].trim() }
  }

  names = @value.split(',').map(name => name.trim())
  if names.any(name => looks_blank(name)) { fail @mistake("a name is missing beside a comma") }
  names
}

// A heading, and the details below it.
pub data Entry { heading: Line, details: List<Line> = [] }

// Besides LF and CR LF, Unicode has these, which text pasted from other programs may hold. If one
// were read as a space, the line after it would vanish into a name or a comment.
const other_line_breaks: List<Text> = ["\r", "\u{b}", "\u{c}", "\u{85}", "\u{2028}", "\u{2029}"]

pub fn split_lines(text: Str) -> List<Text> {
  var plain = text.replace("\r\n", "\n")
  for line_break in other_line_breaks { plain = plain.replace(line_break, "\n") }
  plain.lines().map(line => Text(line))  // This also drops a byte-order mark.
}

pub fn read_lines(written: [Text]) -> List<Line> {
  // Each line is understood and kept, in its place, unless it's blank or a comment.
  claim if succeeds {
    every index in 0..written.size {
      read_line(index + 1, written[index]) returns found
        and if found is some(line) { result.has(line) }
    }
  }

  claim if succeeds {
    every at in 1..result.size { result[at - 1].number < result[at].number }
  }

  claim if succeeds {
    every line in result {
      1 <= line.number <= written.size and read_line(line.number, written[line.number - 1]) == line
    }
  }

  // No line reaches past a commented-out heading, to add to the one above that.
  claim if succeeds { stay_below_own_headings(result, written) }

  var lines = List<Line>(), has_lost_heading = false
  for index, text in written {
    invariant stay_below_own_headings(lines, written)
    invariant has_lost_heading or has_no_commented_heading(written, last_number(lines), index)

    if read_line(index + 1, text) is some(line) {
      if has_lost_heading and line.keyword.is_detail {
        fail line.mistake("this line's heading is commented out")
      }

      lines.push(line)
      has_lost_heading = false
    } else if is_commented_heading(text) {
      has_lost_heading = true
    }
  }

  lines
}

// Returns none for a blank line or a comment.
fn read_line(number: Int, written: Str) -> Line? {
  text = unicode.words(written).join(" ")
  if text.is_empty() or text.starts_with("#") { return none }
  keyword = keyword_of(text) else {
    choices = Keyword.all.map(known => "\"{known.prefix}\"").join(", ")
    fail Mistake { line_number: number, message: "a line has to start with one of {choices}" }
  }

  line = Line { number, keyword, value: text[keyword.prefix.size..].trim() }
  if looks_blank(line.value) { fail line.mistake("nothing follows \"{keyword.prefix}\"") }
  line
}

fn keyword_of(text: Str) -> Keyword? {
  lower = text.lower_ascii()
  Keyword.all.first_where(known => lower.starts_with(known.prefix))
}

fn is_commented_heading(written: Str) -> Bool {
  (signs, text) = unicode.split_prefix_where(written, char => char == '#' or char.is_space())
  signs.has('#') and keyword_of(text) is some(:cause | :consequence | :safeguard | :service)
}

pub fn gather_entries(lines: [Line]) -> List<Entry> {
  // No line is lost, repeated or moved, so each one adds to the heading that's nearest above it.
  claim if succeeds {
    result.flat_map(entry => [entry.heading] + entry.details) == lines
  }

  claim if succeeds {
    every entry in result { is_well_formed(entry) }
  }

  var entries = List<Entry>()
  for at, line in lines {
    invariant entries.flat_map(entry => [entry.heading] + entry.details) == lines[..at]

    above = entries.last()?.heading.keyword
    if line.keyword is :relies_on | :any_of and above is not some(:safeguard | :service) {
      fail line.mistake(
        "\"{line.keyword.prefix}\" belongs below a \"safeguard:\" or \"service:\" line"
      )
    }

    if line.keyword is :item and above is not some(:cause | :consequence) {
      fail line.mistake("\"-\" belongs below a \"cause:\" or \"consequence:\" line")
    }

    if line.keyword.is_detail {
      entries[entries.size - 1].details.push(line)
    } else {
      entries.push(Entry { heading: line })
    }
  }

  entries
}
