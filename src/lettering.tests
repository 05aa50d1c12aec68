import ./testing/arial

test "text breaks at its spaces" {
  expect Style.body.wrap("Crash bar on the fire door", 110) == ["Crash bar on the", "fire door"]
}

test "a long word breaks between letters, and keeps their accents" {
  expect Style.body.wrap("WWWWW", 30) == ["WW", "WW", "W"]
  expect Style.body.wrap("非常口の扉", 40) == ["非常", "口の", "扉"]
  expect Style.body.wrap("e\u{301}e\u{301}", 10) == ["e\u{301}", "e\u{301}"]
}

test "every line fits, and no letter is lost" (typed: List<Text>, style: Style, max_width: u8) {
  text = unicode.words(typed.join(" ")).join(" ")
  lines = style.wrap(text, max_width)
  expect lines.join("").replace(" ", "") == text.replace(" ", "")
  expect lines.all(line => style.width_of(line) <= max_width or unicode.grapheme_count(line) == 1)
}

test "wide letters wrap in time to stay in their box" {
  // At 14 pixels, Arial's ш is 11.2 wide and its æ is 12.4. Its bold f is 4.7.
  expect Style.body.wrap("ш".repeat(13), 124).size == 2
  expect Style.body.wrap("æ".repeat(11), 124).size == 2
  expect Style.name.wrap("f".repeat(36), 156).size == 2
}

test "there's room for an emoji, and for the sign that's shown for a control character" {
  letter =
    each("🔥", "⚠\u{fe0f}", "1\u{fe0f}\u{20e3}", "‼\u{fe0f}", "🛡", "\u{1}", "\u{fffd}", "\u{ffff}")
  expect Style.small.width_of(letter.repeat(10)) >= 150  // An emoji is 15 pixels wide at this size.
}

test "no character is wider in Arial than its estimate" {
  style = each(Style.all)
  too_wide = arial.all_chars().map(char => "{char}").filter(letter => {
    run = letter.repeat(100)
    arial.width_of(run, style.size, style.is_bold) > style.width_of(run)
  })

  expect too_wide.join("") == ""
}

test "words that are joined by a sign break after it, and only if they have to" {
  expect Style.body.wrap("Cross-contamination", 124) == ["Cross-", "contamination"]
  expect Style.body.wrap("No Cross-contamination", 140) == ["No", "Cross-contamination"]
  expect Style.body.wrap("Push-to-exit-mechanism", 124) == ["Push-to-exit-", "mechanism"]
  expect Style.body.wrap("heating/refrigeration", 100) == ["heating/", "refrigeration"]
  expect Style.body.wrap("alarm(refrigeration)", 100) == ["alarm", "(refrigeration)"]
}

test "an ordinary word keeps its accents, its apostrophe and its punctuation" {
  word = each(
    "internationalization",
    "(internationalization),",
    "“Contamination”?",
    "superintendent's",
    "l’électroménager",
    "de\u{301}sinte\u{301}ressement",
    "con\u{ad}tam\u{ad}ination",
    "электроснабжение",
  )
  expect unbreakable_parts(word) == [word]
}

test "a bracket opens a word anywhere, but a quote only does so at the start" {
  expect unbreakable_parts("Fire/(Contamination)") == ["Fire/", "(Contamination)"]
  expect unbreakable_parts("(“Contamination”)") == ["(“Contamination”)"]
  expect unbreakable_parts("Fire/“Contamination”") == ["Fire/“", "Contamination”"]
}

test "anything else may break anywhere" {
  text = each("internationalizations", "SN12345678AB", "非常口の扉", "-----", "A{"'".repeat(100)}")
  expect unbreakable_parts(text).size == text.char_count()
  expect unbreakable_parts("Fire!!!!") == ["Fire", "!", "!", "!", "!"]
}
