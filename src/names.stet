// Matches the names of services and safeguards with their declarations.
//
// Every one has to be declared. Otherwise a misspelled one would count as a new, independent thing,
// and could hide a flag.
import unicode
import ./mistake { Mistake }

// Names are compared by this. It leaves out the invisible characters that pasted text may hold,
// such as a soft hyphen, and makes its hyphens and quotes plain, or else two services could look
// like one.
fn key_of(name: Str) -> Text {
  visible = unicode.split_where(name, unicode.is_default_ignorable).join("")
  var key = ""
  for char in unicode.name_key(unicode.words(visible).join(" ")).chars {
    key.push_char(as_typed(char))
  }

  key
}

fn as_typed(char: Char) -> Char {
  match char {
    '\u{2010}'..='\u{2015}' | '\u{2212}' => '-'
    '\u{2018}' | '\u{2019}' | '\u{2bc}' => '\''
    '\u{201c}' | '\u{201d}' => '"'
    else => char
  }
}

pub fn looks_blank(name: Str) -> Bool { key_of(name).is_empty() }

// The declared names of one kind. A name's id is its position.
pub type Names { kind: Str, pub readonly declared: List<Text> = [], ids: Map<Text, Size> = Map() }
  claim every key, id in @ids { id < @declared.size and has_key(@declared[id], key) }
  claim every name in @declared { key_of(name) returns _ and @ids.has(key_of(name)) }
  claim are_distinct(@declared)

pub fn Names.new(kind: Str) -> Names { Names { kind } }

pub fn Names.declare(edit self, name: Str, line_number: Int) {
  claim if succeeds { @declared == old @declared + [name] }

  key = key_of(name)
  if @ids.has(key) {
    fail Mistake { line_number, message: "the {@kind} \"{name}\" is declared twice" }
  }

  @ids[key] = @declared.size
  @declared.push(name)
}

pub fn Names.id_of(self, name: Str, line_number: Int) -> Size {
  // An id is only given for the name that was asked for.
  claim if succeeds {
    result < @declared.size and is_same_name(name, @declared[result])
  }

  @ids.get(key_of(name))
    else fail Mistake { line_number, message: "the {@kind} \"{name}\" isn't declared" }
}

spec fn has_key(name: Str, key: Str) -> Bool { key_of(name) returns _ and key_of(name) == key }

pub spec fn is_same_name(a: Str, b: Str) -> Bool { key_of(a) returns _ and has_key(b, key_of(a)) }

pub spec fn are_distinct(names: [Text]) -> Bool {
  every later in 0..names.size {
    every earlier in 0..later { not is_same_name(names[earlier], names[later]) }
  }
}
