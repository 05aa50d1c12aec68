// These tests read the SVG back, and judge it by what someone who looked at it would see.
import ./plan { RiskPath, Safeguard }
import ./samples { Rows, ids_of, paths_of }

// A label or a box: its rectangle, and its lines of text joined by spaces.
data Shape { rect: Rect, words: Text, source: Text }

fn between(text: Str, opening: Str, closing: Str) -> Text {
  rest = text.cut_text(opening).1 else panic("there's no {opening}")
  rest.cut_text(closing).0
}

fn first_rect(source: Str) -> Rect {
  tag = between(source, "<rect", ">")
  [left, top, width, height] = ["x", "y", "width", "height"].filter_map(
    name => between(tag, " {name}='", "'").to_int()
  ) else panic("a rect has four numbers")
  Rect { left, top, width, height }
}

fn words_in(source: Str) -> Text {
  source.split_text("<text ").list()[1..].map(rest => between(rest, ">", "<")).join(" ")
}

fn groups(svg: Str, class: Str) -> List<Text> {
  svg.split_text("<g class='{class}'>").list()[1..].map(rest => between(rest, "", "</g>\n"))
}

fn shapes(svg: Str, class: Str) -> List<Shape> {
  groups(svg, class)
    .map(source => Shape { rect: first_rect(source), words: words_in(source), source })
}

fn plan_of(causes: Rows, consequences: Rows) -> Plan {
  Plan {
    event: "Event",
    safeguards: ["A", "B", "C", "D", "E"].map(name => Safeguard { name }),
    causes: paths_of(causes.map(ids_of)),
    consequences: paths_of(consequences.map(ids_of)),
  }
}

test "each path is drawn once, and its line meets just its own boxes, in order" (
  causes: Rows,
  consequences: Rows,
) {
  drawn = plan_of(causes, consequences)
  svg = draw(drawn)
  captions = ["1 A", "2 B", "3 C", "4 D", "5 E"]
  for (sign, paths) in [(-1, drawn.causes), (1, drawn.consequences)] {
    labels = shapes(svg, "path").filter(label => label.rect.left.sign() == sign)
    boxes = shapes(svg, "safeguard").filter(box => box.rect.left.sign() == sign)
    expect labels.size == paths.size
    for path in paths {
      label = labels.first_where(shape => shape.words.cut(' ').0 == path.name)
        else panic("a path is missing")
      y = label.rect.center_y()
      expect label.source.starts_with("<path d='M{label.rect.center_x()} {y}H")
      met = boxes
        .filter(box => box.rect.top <= y <= box.rect.bottom())
        .sorted_by(box => box.rect.left)
      expect met.map(box => box.words).join(", ")
        == path.safeguards.map(id => captions[id]).join(", ")

      // The line only bends once it's clear of every box.
      bend = between(label.source, "H", "C").to_int() else panic("the line has no end")
      expect boxes.all(box => min(box.rect.left.abs(), box.rect.right().abs()) >= bend * sign > 0)
    }
  }
}

test "nothing overlaps, or leaves the page" (causes: Rows, consequences: Rows) {
  svg = draw(plan_of(causes, consequences))
  page = first_rect(svg)
  rects = (shapes(svg, "path") + shapes(svg, "safeguard")).map(shape => shape.rect)
  for at, a in rects {
    expect page.left < a.left and a.right() < page.right()
    expect page.top < a.top and a.bottom() < page.bottom()
    for b in rects[..at] {
      expect a.right() < b.left or b.right() < a.left or a.bottom() < b.top or b.bottom() < a.top
    }
  }
}

test "the title and the event are shown, without anything that would break the XML" {
  svg = draw(Plan { title: "Q&A\u{1}", event: "</title>" })
  expect svg.contains(">Q&amp;A\u{fffd}</text>")
  expect groups(svg, "event").map(words_in) == ["&lt;/title&gt;"]
  expect svg.count("</title>") == 1
}
