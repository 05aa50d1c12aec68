import ./testing/samples { services_named }

test "a card grows by each line of its text" {
  var card = Card(110)
  card.add_text("Crash bar on the fire door", :body, "black")
  card.add_text("Note", :small, "black")
  expect card.height == 2 * Style.body.line_height() + paragraph_gap + Style.small.line_height()
}

test "text can't become markup" {
  var card = Card(500)
  card.add_text("<b> & co", :body, "black")
  expect card.draw(0, 0).text().contains(">&lt;b&gt; &amp; co</text>")
}

test "tags share a row until it's full" {
  named = Plan { event: "Event", services: services_named(["power", "phone", "internet"]) }
  var card = Card(120)
  card.add_tags(named, [])
  expect card.height == 0
  card.add_tags(named, [0, 1])
  expect card.height == 22
  card.add_tags(named, [0, 1, 2])
  expect card.height == 3 * 22
}
