// A card stacks blocks of text and tags in a column, so that its height is known before it's
// placed. The blocks can be measured first, to choose its width.
import markup
import ./direction
import ./lettering { Style }
import ./palette
import ./plan { Plan, ServiceId }

const paragraph_gap = 3
const tag_padding = 6
const tag_gap = 4

pub table Alignment | anchor: Str {
  left              | "start"
  center            | "middle"
}

pub type Block =
  | words(parts: List<Text>, style: Style, color: Text)
  | items(List<Item>)
  | framed_items(List<Item>)

// A tag, or a word between two tags.
data Item { text: Text, look: Look }

type Look = word | tag(color: Text) | dashed_tag(color: Text)

// One name, or English text that has none.
pub fn Block.text(text: Str, style: Style, color: Str) -> Block { :words([text], style, color) }

// Each name has to be a part by itself, since it has its own direction.
pub fn Block.sentence(take parts: List<Text>, style: Style, color: Str) -> Block {
  :words(parts, style, color)
}

// A colored tag for each service.
pub fn Block.tags(plan: Plan, services: [ServiceId]) -> Block {
  :items(services.map(id => tag(plan, id)))
}

// Tags with a dashed edge, which still shows when the picture is printed in gray.
pub fn Block.dashed_tags(plan: Plan, services: [ServiceId]) -> Block {
  :items(services.map(id => Item { ..tag(plan, id), look: :dashed_tag(palette.of_service(id)) }))
}

// A dashed tag that stands for no service.
pub fn Block.dashed_sample(text: Str) -> Block {
  :items([Item { text, look: :dashed_tag(palette.paper) }])
}

// The services' tags, joined by "or", in a frame that sets them apart from any others.
pub fn Block.group(plan: Plan, services: [ServiceId]) -> Block {
  :framed_items(services.flat_map(id => [Item { text: "or", look: :word }, tag(plan, id)])[1..])
}

fn tag(plan: Plan, id: ServiceId) -> Item {
  Item { text: plan.services[id].name, look: :tag(palette.of_service(id)) }
}

fn Item.padding(self) -> Int {
  if @look is :word { 0 } else { tag_padding }
}

// The least width, from `min_width` up, at which a card keeps each ordinary word of the blocks
// whole.
pub fn width_for_blocks(blocks: [Block], min_width: Int) -> Int {
  var width = min_width
  for block in blocks {
    width = match block {
      :words(parts, style, _) => style.width_for_words(parts.join(""), width)
      :items(items) => width_for_items(items, width)
      :framed_items(items) => width_for_items(items, width - 2 * tag_gap) + 2 * tag_gap
    }
  }

  width
}

fn width_for_items(items: [Item], min_width: Int) -> Int {
  var width = min_width
  for item in items {
    width = Style.small.width_for_words(item.text, width - 2 * item.padding()) + 2 * item.padding()
  }

  width
}

pub type Card {
  pub readonly width: Int,
  pub readonly height: Int = 0,
  alignment: Alignment,
  parts: List<Html> = [],
}

pub fn Card.new(blocks: [Block], width: Int, alignment: Alignment = :left) -> Card {
  var card = Card { width, alignment }
  for block in blocks {
    match block {
      :words(parts, style, color) => card.add_words(parts, style, color)
      :items(items) => card.add_items(items)
      :framed_items(items) => card.add_framed_items(items)
    }
  }

  card
}

fn Card.add_words(edit self, parts: [Text], style: Style, color: Str) {
  if @height > 0 { @height += paragraph_gap }
  x = if @alignment is :center { @width / 2 } else { 0 }
  lines = wrap(parts, style, @width)
  @parts.push(paragraph(lines, x, @height, style, color))
  @height += lines.size * style.line_height()
}

fn Card.add_framed_items(edit self, items: [Item]) {
  var inside = Card([], @width - 2 * tag_gap)
  inside.add_items(items)
  (top, height) = (@height + tag_gap, inside.height + tag_gap)
  @parts.push("""
    <rect class='group' x='0' y='{top}' width='{@width}' height='{height}' rx='5'
      fill='{palette.paper}' stroke='{palette.line}'/>{inside.draw(tag_gap, top)}
    """)
  @height = top + height
}

// Sets the items side by side, in as many rows as they need.
fn Card.add_items(edit self, items: [Item]) {
  var left = 0, top = @height + tag_gap
  for item in items {
    padding = item.padding()
    lines = wrap([item.text], :small, @width - 2 * padding)
    width = (lines.map(line => Style.small.width_of(line)).max() else 0) + 2 * padding
    height = lines.size * Style.small.line_height() + 3
    if left + width > @width {
      left = 0
      top = @height + tag_gap
    }

    words = paragraph(lines, left + width / 2, top + 1, :small, palette.ink)
    backdrop = item.look.draw(left, top, width, height)
    @parts.push("{backdrop}<g text-anchor='middle'>{words}</g>")
    left += width + tag_gap
    @height = max(@height, top + height)
  }
}

fn Look.draw(self, left: Int, top: Int, width: Int, height: Int) -> Html {
  :tag(color) | :dashed_tag(color) = self else return ""
  shape: Html = """
    <rect x='{left}' y='{top}' width='{width}' height='{height}' rx='9'
      fill='{color}'/>
    """
  if self is :tag(_) { return shape }
  "<g stroke='{palette.ink}' stroke-dasharray='4 2'>{shape}</g>"
}

fn wrap(parts: [Text], style: Style, width: Int) -> List<Text> {
  direction.mark_lines(parts, style.wrap(parts.join(""), width))
}

pub fn Card.draw(self, left: Int, top: Int) -> Html {
  "<g transform='translate({left} {top})' text-anchor='{@alignment.anchor}'>{@parts}</g>"
}

pub fn Card.draw_centered(self, x: Int, y: Int) -> Html { @draw(x - @width / 2, y - @height / 2) }

fn paragraph(lines: [Text], x: Int, top: Int, style: Style, color: Str) -> Html {
  weight = if style.is_bold { "bold" } else { "normal" }
  var texts = List<Html>()
  for at, line in lines {
    texts.push("<text x='{x}' y='{top + at * style.line_height() + style.size}'>{line}</text>")
  }

  "<g font-size='{style.size}' font-weight='{weight}' fill='{color}'>{texts}</g>"
}
