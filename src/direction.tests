// These tests judge the order in which a reader sees the words on each line of a picture.
import ./picture
import ./plan { Plan }
import ./reader { as_seen }
import ./viewer { view }

fn lines_in(plan: Plan) -> List<Text> {
  view(picture.draw(plan).svg).figures.flat_map(figure => figure.all("text").map(mark => mark.text))
}

// How a word looks from left to right: a Hebrew or Arabic one has its first letter last.
fn shown(word: Str) -> Text {
  if word.is_ascii() { word } else { word.char_list().reversed().map(char => "{char}").join("") }
}

// How the words look when the first is at the right.
fn from_right(words: Str) -> Text { words.words().map(word => shown(word)).reversed().join(" ") }

test "a Hebrew title with a Latin word in it starts at the right" {
  title = "תקלה במערכת UPS בזמן הפסקת חשמל"
  expect as_seen(lines_in(Plan { title, event: "Event" })[0]) == from_right(title)
}
