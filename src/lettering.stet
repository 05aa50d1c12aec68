// Measures and wraps text, which an SVG viewer doesn't do by itself.
import unicode
import unicode/wrapping

pub const font_family = "Arial, Helvetica, 'Liberation Sans', sans-serif"

pub table Style | size: Int | is_bold: Bool {
  title         | 26        | true
  heading       | 17        | true
  name          | 14        | true
  body          | 14        | false
  small         | 12        | false
}

pub fn Style.line_height(self) -> Int { @size * 13 / 10 }

// An estimate in pixels. It can't be exact, since the viewer chooses the font.
pub fn Style.width_of(self, text: Str) -> Int { @to_pixels(hundredths_of(text)) }

fn Style.to_pixels(self, hundredths: Int) -> Int {
  weight_percent = if @is_bold { 110 } else { 100 }
  (hundredths * @size * weight_percent).ceil_div(100 * 100)
}

// A width in hundredths of the font's size.
fn hundredths_of(text: Str) -> Int { unicode.nfd(text).char_list().sum(advance) }

fn advance(char: Char) -> Int {
  match char {
    ' ' | '.' | ',' | ':' | ';' | '!' | '\'' | 'f' | 'i' | 'j' | 'l' | 't' | 'I' => 28
    '(' | ')' | '-' | 'r' => 35
    'm' | 'M' | 'W' | '@' | '%' => 95
    'w' | '&' | 'A'..='Z' => 76
    ' '..='~' => 56
    else => match unicode.char_width(char) {
      0 => 0
      1 => if unicode.is_lower(char) { 64 } else { 85 }
      else => 125
    }
  }
}

// Breaks text into lines at its spaces, and inside any word that's wider than a line.
pub fn Style.wrap(self, text: Str, max_width: Int) -> List<Text> {
  wrapping
    .at_spaces(text, F64(max_width), word => F64(@width_of(word)))
    .flat_map(line => @split_to_fit(line, max_width))
}

fn Style.split_to_fit(self, line: Str, max_width: Int) -> List<Text> {
  var pieces = List<Text>(), piece = "", hundredths = 0
  for letter in unicode.graphemes(line) {
    more = hundredths_of(letter)
    if not piece.is_empty() and @to_pixels(hundredths + more) > max_width {
      pieces.push(replace(edit piece, ""))
      hundredths = 0
    }

    piece.add(letter)
    hundredths += more
  }

  pieces.push(piece)
  pieces
}
