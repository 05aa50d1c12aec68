// Measures and wraps text, which an SVG viewer doesn't do by itself.
import unicode
import unicode/wrapping

pub const font_family = "Arial, Helvetica, 'Liberation Sans', sans-serif"
const emoji_width = 125  // In hundredths of the font's size.
const max_word_letters = 20
const max_punctuation = 3  // How many signs stay with a word, at either end.

pub table Style | size: Int | is_bold: Bool {
  title         | 26        | true
  heading       | 17        | true
  name          | 14        | true
  body          | 14        | false
  small         | 12        | false
}

pub fn Style.line_height(self) -> Int { @size * 13 / 10 }

// An estimate in pixels, which is at least the width in Arial. It can't be exact, since the viewer
// chooses the font.
pub fn Style.width_of(self, text: Str) -> Int { @to_pixels(hundredths_of(text)) }

fn Style.to_pixels(self, hundredths: Int) -> Int {
  weight_percent = if @is_bold { 110 } else { 100 }
  (hundredths * @size * weight_percent).ceil_div(100 * 100)
}

// A width in hundredths of the font's size.
fn hundredths_of(text: Str) -> Int { unicode.nfd(text).char_list().sum(advance) }

fn advance(char: Char) -> Int {
  match char {
    ' ' | '.' | ',' | '\'' | 'i' | 'j' | 'l' | 'I' => 28
    ':' | ';' | '!' | 'f' | 't' => 31
    '(' | ')' | '-' | 'r' => 36
    'c' | 'k' | 's' | 'v' | 'x' | 'y' | 'z' => 51
    '+' | '<' | '=' | '>' | '~' => 59
    'ж' | 'м' | 'ъ' | 'π' | 'φ' | 'ψ' | 'ŉ' => 72
    'G' | 'O' | 'Q' => 78
    'ф' | 'ш' | 'щ' | 'ы' | 'ю' | 'њ' | 'ω' => 83
    'm' | 'M' | 'W' | '%' | 'æ' | 'œ' | 'љ' | 'Ж' | 'Ш' | 'Щ' | 'Ы' => 95
    '@' | 'Æ' | 'Œ' | 'Њ' | 'Ю' | '—' | '―' | '…' | '‰' | 'ﬃ' | 'ﬄ' => 102
    'Љ' | '₧' => 110
    'w' | '&' | 'A'..='Z' => 76
    ' '..='~' => 56
    '\u{30c}' | '\u{31b}' => 13     // These accents may stand beside their letter, as in ď and ư.
    '\u{fe0f}' => emoji_width - 56  // This makes an emoji of what's before it, even of a digit.
    else => advance_by_kind(char)
  }
}

fn advance_by_kind(char: Char) -> Int {
  match (unicode.category(char), unicode.char_width(char)) {
    // A symbol may be drawn as an emoji, and a control character is drawn as a symbol.
    (:math_symbol | :other_symbol | :control | :unassigned, _) | (_, 2) => emoji_width
    (_, 0) => 0
    (:lowercase_letter, _) if unicode.script(char) is :latin | :greek | :cyrillic => 64
    else => 87
  }
}

// Breaks text into lines at its spaces. What's still wider than a line is broken where the line is
// full, but never inside an ordinary word that fits on one.
pub fn Style.wrap(self, text: Str, max_width: Int) -> List<Text> {
  wrapping
    .at_spaces(text, F64(max_width), word => F64(@width_of(word)))
    .flat_map(line => @split_to_fit(line, max_width))
}

fn Style.split_to_fit(self, line: Str, max_width: Int) -> List<Text> {
  if @width_of(line) <= max_width { return [line] }
  parts = unbreakable_parts(line).flat_map(part => {
    if @width_of(part) <= max_width { [part] } else { letters_of(part) }
  })

  var pieces = List<Text>(), piece = "", hundredths = 0
  for part in parts {
    more = hundredths_of(part)
    if not piece.is_empty() and @to_pixels(hundredths + more) > max_width {
      pieces.push(replace(edit piece, ""))
      hundredths = 0
    }

    piece.add(part)
    hundredths += more
  }

  pieces.push(piece)
  pieces
}

// The least width, from `min_width` up, at which `wrap` keeps every ordinary word whole.
pub fn Style.width_for_words(self, text: Str, min_width: Int) -> Int {
  var width = min_width
  for word in text.words() {
    if @width_of(word) <= width { continue }
    for part in unbreakable_parts(word) {
      if unicode.grapheme_count(part) > 1 { width = max(width, @width_of(part)) }
    }
  }

  width
}

// Splits text that has no spaces into its ordinary words, each with its punctuation, and the single
// characters between them. So "Cross-contamination" has the parts "Cross-" and "contamination".
fn unbreakable_parts(text: Str) -> List<Text> {
  letters = letters_of(text)
  var parts = List<Text>(), follows_word = false
  var openers = 0  // How many of the last parts would belong to a word that came next.
  for run in letters.chunks_by(letter => kind_of(letter)) {
    (kind, is_word) = (kind_of(run[0]), is_ordinary_word(run))

    // A bracket opens a word wherever it stands. Any other sign, such as a quote, could as well
    // close one, so it only opens a word at the start of the text, or after openers that are there.
    has_only_openers = parts.size == openers
    is_opening = kind is :opening_bracket or (kind is :sign and has_only_openers)
    if is_word {
      parts.push((parts.split_off(parts.size - openers) + run).join(""))
    } else if follows_word and kind is :sign and run.size <= max_punctuation {
      parts[parts.size - 1].add(run.join(""))
    } else {
      parts.extend(run)
    }

    follows_word = is_word
    openers = if is_opening { min(openers + run.size, max_punctuation) } else { 0 }
  }

  parts
}

fn letters_of(text: Str) -> List<Text> { unicode.graphemes(text).map(letter => Text(letter)) }

type Kind = in_word | opening_bracket | sign | wide

fn kind_of(letter: Str) -> Kind {
  match base_of(letter) {
    '\'' | '’' => :in_word
    char if unicode.category(char) is :open_punctuation => :opening_bracket
    char if unicode.is_punctuation_or_symbol(char) => :sign
    char if unicode.char_width(char) == 2 => :wide  // East Asian text may break anywhere.
    else => :in_word
  }
}

// The character that a letter's accents are on.
fn base_of(letter: Str) -> Char { letter.chars.first() else panic("a letter is never empty") }

fn is_ordinary_word(run: [Text]) -> Bool {
  bases = run.map(letter => base_of(letter))
  kind_of(run[0]) is :in_word
    and 1 <= bases.count(unicode.is_letter) <= max_word_letters
    and not bases.any(unicode.is_digit)
    // Accents and apostrophes aren't letters, so a heap of them could make a word of any width.
    and run.sum(letter => hundredths_of(letter)) <= max_word_letters * emoji_width
}
