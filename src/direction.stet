// Makes Hebrew and Arabic names read from right to left. A viewer orders each line by itself, and
// takes it to run from left to right, so each piece of such a name has to be marked.
import unicode

// These set a piece from right to left. The left-to-right marks outside them keep it from swapping
// places with what's beside it. Unicode's isolates would do both, but older viewers ignore those.
const opening = "\u{200e}\u{202b}"
const closing = "\u{202c}\u{200e}"

// The first letter decides. Modifiers such as the apostrophe U+02BC don't count as letters.
fn is_right_to_left(name: Str) -> Bool {
  for char in name.chars {
    if unicode.is_letter(char) and unicode.category(char) is not :modifier_letter {
      return unicode.script(char) is :hebrew | :arabic
    }
  }

  false
}

// Marks a name that's all on one line.
pub fn mark(name: Str) -> Text {
  if is_right_to_left(name) { embed_piece(name) } else { name }
}

// Marks the lines that `parts` were joined and wrapped into. A part is a name, or English text.
pub fn mark_lines(parts: [Text], take lines: List<Text>) -> List<Text> {
  if not parts.any(part => is_right_to_left(part)) { return lines }
  text = parts.join("")
  by_byte = parts.flat_map(part => List.filled(part.size, is_right_to_left(part)))
  var at = 0
  for edit line in lines {
    at += text[at..].find_bytes(line) else panic("wrapping only drops the spaces between lines")
    var marked = ""
    for run in by_byte[at..at + line.size].chunks_by(is_marked => is_marked) {
      piece = text[at..at + run.size]
      marked.add(if run[0] { embed_piece(piece) } else { piece })
      at += run.size
    }

    line = marked
  }

  lines
}

// A pasted name may have codes of its own, which could turn it around or end its marking early.
fn embed_piece(piece: Str) -> Text {
  plain =
    unicode.split_where(piece, char => char is '\u{202a}'..='\u{202e}' | '\u{2066}'..='\u{2069}')
  "{opening}{plain.join("")}{closing}"
}
