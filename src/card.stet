// Text that's stacked in a column, so that its height is known before it's placed.
import markup
import ./lettering { Style }

pub table Alignment | anchor: Str {
  left              | "start"
  center            | "middle"
}

pub type Card {
  pub readonly width: Int,
  pub readonly height: Int = 0,
  alignment: Alignment,
  parts: List<Html> = [],
}

pub fn Card.new(width: Int, alignment: Alignment = :left) -> Card { Card { width, alignment } }

pub fn Card.add_text(edit self, text: Str, style: Style, color: Str) {
  x = if @alignment is :center { @width / 2 } else { 0 }
  lines = style.wrap(text, @width)
  @parts.push(paragraph(lines, x, @height, style, color))
  @height += lines.size * style.line_height()
}

pub fn Card.draw(self, left: Int, top: Int) -> Html {
  "<g transform='translate({left} {top})' text-anchor='{@alignment.anchor}'>{@parts}</g>"
}

pub fn Card.draw_centered(self, x: Int, y: Int) -> Html { @draw(x - @width / 2, y - @height / 2) }

fn paragraph(lines: [Text], x: Int, top: Int, style: Style, color: Str) -> Html {
  weight = if style.is_bold { "bold" } else { "normal" }
  var texts = List<Html>()
  for at, line in lines {
    texts.push("<text x='{x}' y='{top + at * style.line_height() + style.size}'>{line}</text>")
  }

  "<g font-size='{style.size}' font-weight='{weight}' fill='{color}'>{texts}</g>"
}
