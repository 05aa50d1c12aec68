// Text and tags that are stacked in a column, so that its height is known before it's placed.
import markup
import ./direction
import ./lettering { Style }
import ./palette
import ./plan { Plan, ServiceId }

const paragraph_gap = 3
const tag_padding = 6
const tag_gap = 4

pub table Alignment | anchor: Str {
  left              | "start"
  center            | "middle"
}

pub type Card {
  pub readonly width: Int,
  pub readonly height: Int = 0,
  pub readonly needed_width: Int,  // More than `width` if an ordinary word had to be cut.
  alignment: Alignment,
  parts: List<Html> = [],
}

pub fn Card.new(width: Int, alignment: Alignment = :left) -> Card {
  Card { width, needed_width: width, alignment }
}

// Adds one name, or English text that has none.
pub fn Card.add_text(edit self, text: Str, style: Style, color: Str) {
  @add_sentence([text], style, color)
}

// Each name has to be a part by itself, since it has its own direction.
pub fn Card.add_sentence(edit self, parts: [Str], style: Style, color: Str) {
  if @height > 0 { @height += paragraph_gap }
  x = if @alignment is :center { @width / 2 } else { 0 }
  lines = @wrap(parts, style)
  @parts.push(paragraph(lines, x, @height, style, color))
  @height += lines.size * style.line_height()
}

// Adds a colored tag for each service.
pub fn Card.add_tags(edit self, plan: Plan, services: [ServiceId]) {
  @add_items(services.map(id => tag(plan, id)))
}

// Adds tags with a dashed edge, which still shows when the picture is printed in gray.
pub fn Card.add_dashed_tags(edit self, plan: Plan, services: [ServiceId]) {
  @add_items(services.map(id => Item {
    ..tag(plan, id),
    look: :dashed_tag(palette.of_service(id)),
  }))
}

// Adds a dashed tag that stands for no service.
pub fn Card.add_dashed_sample(edit self, text: Str) {
  @add_items([Item { text, look: :dashed_tag(palette.paper) }])
}

// Adds the services' tags, joined by "or", in a frame that sets them apart from any others.
pub fn Card.add_group(edit self, plan: Plan, services: [ServiceId]) {
  var inside = Card(@width - 2 * tag_gap)
  inside.add_items(services.flat_map(id => [Item { text: "or", look: :word }, tag(plan, id)])[1..])
  (top, height) = (@height + tag_gap, inside.height + tag_gap)
  @parts.push("""
    <rect class='group' x='0' y='{top}' width='{@width}' height='{height}' rx='5'
      fill='{palette.paper}' stroke='{palette.line}'/>{inside.draw(tag_gap, top)}
    """)
  @height = top + height
  @needed_width = max(@needed_width, inside.needed_width + 2 * tag_gap)
}

// A tag, or a word between two tags.
data Item { text: Text, look: Look }

type Look = word | tag(color: Text) | dashed_tag(color: Text)

fn tag(plan: Plan, id: ServiceId) -> Item {
  Item { text: plan.services[id].name, look: :tag(palette.of_service(id)) }
}

// Sets the items side by side, in as many rows as they need.
fn Card.add_items(edit self, items: [Item]) {
  var left = 0, top = @height + tag_gap
  for item in items {
    padding = if item.look is :word { 0 } else { tag_padding }
    lines = @wrap([item.text], :small, padding)
    width = (lines.map(line => Style.small.width_of(line)).max() else 0) + 2 * padding
    height = lines.size * Style.small.line_height() + 3
    if left + width > @width {
      left = 0
      top = @height + tag_gap
    }

    words = paragraph(lines, left + width / 2, top + 1, :small, palette.ink)
    backdrop = item.look.draw(left, top, width, height)
    @parts.push("{backdrop}<g text-anchor='middle'>{words}</g>")
    left += width + tag_gap
    @height = max(@height, top + height)
  }
}

fn Look.draw(self, left: Int, top: Int, width: Int, height: Int) -> Html {
  :tag(color) | :dashed_tag(color) = self else return ""
  shape: Html = """
    <rect x='{left}' y='{top}' width='{width}' height='{height}' rx='9'
      fill='{color}'/>
    """
  if self is :tag(_) { return shape }
  "<g stroke='{palette.ink}' stroke-dasharray='4 2'>{shape}</g>"
}

fn Card.wrap(edit self, parts: [Str], style: Style, padding: Int = 0) -> List<Text> {
  (text, room) = (parts.join(""), @width - 2 * padding)
  @needed_width = max(@needed_width, style.width_for_words(text, room) + 2 * padding)
  direction.mark_lines(parts, style.wrap(text, room))
}

pub fn Card.draw(self, left: Int, top: Int) -> Html {
  "<g transform='translate({left} {top})' text-anchor='{@alignment.anchor}'>{@parts}</g>"
}

pub fn Card.draw_centered(self, x: Int, y: Int) -> Html { @draw(x - @width / 2, y - @height / 2) }

fn paragraph(lines: [Text], x: Int, top: Int, style: Style, color: Str) -> Html {
  weight = if style.is_bold { "bold" } else { "normal" }
  var texts = List<Html>()
  for at, line in lines {
    texts.push("<text x='{x}' y='{top + at * style.line_height() + style.size}'>{line}</text>")
  }

  "<g font-size='{style.size}' font-weight='{weight}' fill='{color}'>{texts}</g>"
}
