// Makes Hebrew and Arabic names read from right to left. A viewer orders each line by itself, and
// takes it to run from left to right, so each piece of such a name has to be marked.
import unicode

// These set a piece from right to left. The left-to-right marks outside them keep it from swapping
// places with what's beside it. Unicode's isolates would do both, but older viewers ignore those.
const opening = "\u{200e}\u{202b}"
const closing = "\u{202c}\u{200e}"

// The first letter decides. Modifiers such as the apostrophe U+02BC don't count as letters.
fn is_right_to_left(name: Str) -> Bool {
  for char in name.chars {
    if unicode.is_letter(char) and unicode.category(char) is not :modifier_letter {
      return unicode.script(char) is :hebrew | :arabic
    }
  }

  false
}

// Marks a name that's all on one line.
pub fn mark(name: Str) -> Text {
  if is_right_to_left(name) { embed_piece(name) } else { name }
}

// Marks the lines that `parts` were joined and wrapped into. A part is a name, or English text.
//
// A line doesn't say which parts it came from, and its own letters can't tell, since a Hebrew name
// may have a line of Latin words. So each byte of the joined text gets its part's direction, and
// each line is looked up in that text. Wrapping only drops the spaces between lines, so a line's
// first match after the line before it is the right one.
pub fn mark_lines(parts: [Text], take lines: List<Text>) -> List<Text> {
  if not parts.any(part => is_right_to_left(part)) { return lines }
  text = parts.join("")
  is_marked = parts.flat_map(part => List.filled(part.size, is_right_to_left(part)))
  var end = 0
  for edit line in lines {
    skipped =
      text[end..].find_bytes(line) else panic("wrapping only drops the spaces between lines")
    start = end + skipped
    end = start + line.size
    line = mark_runs(line, is_marked[start..end])
  }

  lines
}

// `is_marked` says of each byte of the line whether it's in a right-to-left name.
fn mark_runs(line: Str, is_marked: [Bool]) -> Text {
  var marked = "", at = 0
  for run in is_marked.chunks_by(each => each) {
    piece = line[at..at + run.size]
    marked.add(if run[0] { embed_piece(piece) } else { piece })
    at += run.size
  }

  marked
}

// A pasted name may have codes of its own, which could turn it around or end its marking early.
fn embed_piece(piece: Str) -> Text {
  plain =
    unicode.split_where(piece, char => char is '\u{202a}'..='\u{202e}' | '\u{2066}'..='\u{2069}')
  "{opening}{plain.join("")}{closing}"
}
