test "text breaks at its spaces" {
  expect Style.body.wrap("Crash bar on the fire door", 110) == ["Crash bar on the", "fire door"]
}

test "a long word breaks between letters, and keeps their accents" {
  expect Style.body.wrap("WWWWW", 30) == ["WW", "WW", "W"]
  expect Style.body.wrap("非常口の扉", 40) == ["非常", "口の", "扉"]
  expect Style.body.wrap("e\u{301}e\u{301}", 10) == ["e\u{301}", "e\u{301}"]
}

test "every line fits, and no letter is lost" (typed: List<Text>, style: Style, max_width: u8) {
  text = unicode.words(typed.join(" ")).join(" ")
  lines = style.wrap(text, max_width)
  expect lines.join("").replace(" ", "") == text.replace(" ", "")
  expect lines.all(line => style.width_of(line) <= max_width or unicode.grapheme_count(line) == 1)
}
