import ./testing/samples { services_named }

test "a card grows by each line of its text" {
  blocks = [
    Block.text("Crash bar on the fire door", :body, "black"),
    Block.text("Note", :small, "black"),
  ]
  expect Card(blocks, 110).height
    == 2 * Style.body.line_height() + paragraph_gap + Style.small.line_height()
}

test "text can't become markup" {
  card = Card([Block.text("<b> & co", :body, "black")], 500)
  expect card.draw(0, 0).text().contains(">&lt;b&gt; &amp; co</text>")
}

test "tags share a row until it's full" {
  named = Plan { event: "Event", services: services_named(["power", "phone", "internet"]) }
  blocks = [Block.tags(named, []), Block.tags(named, [0, 1]), Block.tags(named, [0, 1, 2])]
  expect Card(blocks[..1], 120).height == 0
  expect Card(blocks[..2], 120).height == 22
  expect Card(blocks, 120).height == 3 * 22
}

test "a long word is whole at the width that its block asks for, and cut at any less" {
  word = "telecommunications"
  named = Plan { event: "Event", services: services_named(["power", word]) }
  blocks = [
    each(Block.text(word, :body, "black"), Block.tags(named, [1]), Block.group(named, [0, 1])),
  ]
  width = width_for_blocks(blocks, 60)
  expect Card(blocks, width).draw(0, 0).text().contains(word)
  expect not Card(blocks, width - 1).draw(0, 0).text().contains(word)
  expect width_for_blocks(blocks, 500) == 500
}
