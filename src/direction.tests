// These tests judge the order in which a reader sees the words on each line of a picture.
import random { Rng }
import unicode
import ./picture
import ./plan { Plan, RiskPath, Safeguard }
import ./testing/bidi_model { as_seen }
import ./testing/samples { one_of, plan_from, services_named }
import ./testing/viewer { view }

fn lines_in(plan: Plan) -> List<Text> {
  view(picture.draw(plan).svg).figures.flat_map(figure => figure.all("text").map(mark => mark.text))
}

// How a word looks from left to right: a Hebrew or Arabic one has its first letter last.
fn shown(word: Str) -> Text {
  if word.is_ascii() { word } else { word.char_list().reversed().map(char => "{char}").join("") }
}

// How the words look when the first is at the right.
fn from_right(words: Str) -> Text { words.words().map(word => shown(word)).reversed().join(" ") }

test "a Hebrew title with a Latin word in it starts at the right" {
  title = "תקלה במערכת UPS בזמן הפסקת חשמל"
  expect as_seen(lines_in(Plan { title, event: "Event" })[0]) == from_right(title)
}

const native_words: List<Text> = ["תקלה", "במערכת", "חשמל", "عطل", "انقطاع", "الكهرباء"]
const foreign_words: List<Text> = ["UPS", "Wi-Fi", "0077", "!"]

// A Hebrew or Arabic name, which may start with a number or a sign. It never has two foreign words
// together, since those would keep their own order.
fn native_name(edit rng: Rng) -> Text {
  var words = List<Text>()
  if rng.chance(0.3) { words.push(one_of(edit rng, ["0077", "!"])) }
  for _ in 0..one_of(edit rng, [1, 2, 8]) {
    words.push(one_of(edit rng, native_words))
    if rng.chance(0.5) { words.push(one_of(edit rng, foreign_words)) }
  }

  words.join(" ")
}

fn rename_some(edit name: Text, edit rng: Rng) {
  if rng.chance(0.7) { name = native_name(edit rng) }
}

// How a line should look: each of those names from right to left, and all else from left to right.
fn as_meant(line: Str) -> Text {
  visible = unicode.split_where(line, unicode.is_default_ignorable).join("")
  visible.split(',')
    .map(part => {
      part.split(' ')
        .list()
        .chunks_by(word => is_in_native_name(word))
        .map(run => if is_in_native_name(run[0]) {
          from_right(run.join(" "))
        } else {
          run.join(" ")
        })
        .join(" ")
    })
    .join(",")
}

fn is_in_native_name(word: Str) -> Bool { native_words.has(word) or foreign_words.has(word) }

test "on every line, Hebrew and Arabic names run from the right, and all else from the left" (
  seed: u32,
) {
  var rng = random.stream(seed, 1), drawn = plan_from(seed)
  drawn.title = native_name(edit rng)
  rename_some(edit drawn.event, edit rng)
  for edit service in drawn.services { rename_some(edit service.name, edit rng) }
  for edit safeguard in drawn.safeguards { rename_some(edit safeguard.name, edit rng) }
  for edit path in drawn.causes { rename_some(edit path.name, edit rng) }
  for edit path in drawn.consequences { rename_some(edit path.name, edit rng) }
  for line in lines_in(drawn) { expect as_seen(line) == as_meant(line) }
}

test "a name whose first letter is Latin is left as it is, even on a line that starts in Hebrew" {
  name = "{each("UPS", "4G", "(A)")} תקלה במערכת UPS בזמן הפסקת חשמל"
  svg = picture.draw(Plan {
    title: name,
    event: name,
    services: services_named([name]),
    safeguards: [Safeguard { name, relies_on: [0] }, Safeguard { name }],
    causes: [RiskPath { name, safeguards: [0] }],
  }).svg

  expect not svg.char_list().any(unicode.is_default_ignorable)
}

// The key's line about what losing the first service takes down.
fn seen_in_key(names: [Text]) -> Text {
  var services = services_named(["power"] + names)
  for edit service in services[1..] { service.relies_on = [0] }
  as_seen(
    lines_in(Plan { event: "Event", services }).first_where(line => line.contains("takes down"))
      else panic("the key has no such line")
  )
}

test "a Hebrew name keeps its place in the key's list, whatever the names beside it have" {
  expect seen_in_key(["A גז", "אש", "4G"])
    == "Losing it takes down A {shown("גז")}, {shown("אש")}, 4G"
}

test "the direction codes in a pasted name don't turn it, or the rest of its line" {
  code = each("\u{202a}", "\u{202b}", "\u{202c}", "\u{202d}", "\u{2066}", "\u{2069}")
  name = each("{code}גז A אש", "גז{code} A אש", "גז A אש{code}")
  expect seen_in_key([name, "4G"]) == "Losing it takes down {from_right("גז A אש")}, 4G"
}

test "the event runs from the right in the document's title too" {
  event = "תקלה UPS חשמל"
  svg = picture.draw(Plan { event }).svg
  title = (svg.cut_text("<title>").1 else panic("there's no title")).cut('<').0
  expect as_seen(title) == "Bow tie risk diagram: {from_right(event)}"
}
