test "a card grows by each line of its text" {
  var card = Card(110)
  card.add_text("Crash bar on the fire door", :body, "black")
  card.add_text("Note", :small, "black")
  expect card.height == 2 * Style.body.line_height() + Style.small.line_height()
}

test "text can't become markup" {
  var card = Card(500)
  card.add_text("<b> & co", :body, "black")
  expect card.draw(0, 0).text().contains(">&lt;b&gt; &amp; co</text>")
}
