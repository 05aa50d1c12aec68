// These tests read the SVG back, and judge it by what someone who looked at it would see.
import ./plan { RiskPath, Safeguard }
import ./samples { Rows, ids_of, paths_of }

// A label or a box: its rectangle, and its lines of text joined by spaces.
data Shape { rect: Rect, words: Text, source: Text }

fn between(text: Str, opening: Str, closing: Str) -> Text {
  rest = text.cut_text(opening).1 else panic("there's no {opening}")
  rest.cut_text(closing).0
}

fn first_rect(source: Str) -> Rect {
  tag = between(source, "<rect", ">")
  [left, top, width, height] = ["x", "y", "width", "height"].filter_map(
    name => between(tag, " {name}='", "'").to_int()
  ) else panic("a rect has four numbers")
  Rect { left, top, width, height }
}

fn words_in(source: Str) -> Text {
  source.split_text("<text ").list()[1..].map(rest => between(rest, ">", "<")).join(" ")
}

fn groups(svg: Str, class: Str) -> List<Text> {
  svg.split_text("<g class='{class}'>").list()[1..].map(rest => between(rest, "", "</g>\n"))
}

fn shapes(svg: Str, class: Str) -> List<Shape> {
  groups(svg, class)
    .map(source => Shape { rect: first_rect(source), words: words_in(source), source })
}

fn plan_of(causes: Rows, consequences: Rows) -> Plan {
  Plan {
    event: "Event",
    safeguards: ["A", "B", "C", "D", "E"].map(name => Safeguard { name }),
    causes: paths_of(causes.map(ids_of)),
    consequences: paths_of(consequences.map(ids_of)),
  }
}

test "each path is drawn once, and its line meets just its own boxes, in order" (
  causes: Rows,
  consequences: Rows,
) {
  drawn = plan_of(causes, consequences)
  svg = draw(drawn)
  captions = ["1 A", "2 B", "3 C", "4 D", "5 E"]
  for (sign, paths) in [(-1, drawn.causes), (1, drawn.consequences)] {
    labels = shapes(svg, "path").filter(label => label.rect.left.sign() == sign)
    boxes = shapes(svg, "safeguard").filter(box => box.rect.left.sign() == sign)
    expect labels.size == paths.size
    for path in paths {
      label = labels.first_where(shape => shape.words.cut(' ').0 == path.name)
        else panic("a path is missing")
      y = label.rect.center_y()
      expect label.source.starts_with("<path d='M{label.rect.center_x()} {y}H")
      met = boxes
        .filter(box => box.rect.top <= y <= box.rect.bottom())
        .sorted_by(box => box.rect.left)
      expect met.map(box => box.words).join(", ")
        == path.safeguards.map(id => captions[id]).join(", ")

      // The line only bends once it's clear of every box.
      bend = between(label.source, "H", "C").to_int() else panic("the line has no end")
      expect boxes.all(box => min(box.rect.left.abs(), box.rect.right().abs()) >= bend * sign > 0)
    }
  }
}

test "nothing overlaps, or leaves the page" (causes: Rows, consequences: Rows) {
  svg = draw(plan_of(causes, consequences))
  page = first_rect(svg)
  rects = (shapes(svg, "path") + shapes(svg, "safeguard")).map(shape => shape.rect)
  for at, a in rects {
    expect page.left < a.left and a.right() < page.right()
    expect page.top < a.top and a.bottom() < page.bottom()
    for b in rects[..at] {
      expect a.right() < b.left or b.right() < a.left or a.bottom() < b.top or b.bottom() < a.top
    }
  }
}

// Which of three services a safeguard relies on.
type Needs = [Bool; 3]

test "a path is drawn flagged just when losing a service leaves it no safeguard" (
  rows: Rows,
  needs: [Needs; 5],
) {
  var drawn = Plan { ..plan_of(rows, rows), services: ["power", "phone", "staff"] }
  for id in 0..5 {
    for service in 0..3 {
      if needs[id][service] { drawn.safeguards[id].relies_on.push(service) }
    }
  }

  labels = shapes(draw(drawn), "path")
  for at, row in rows {
    var fatal = List<Text>()
    for lost, name in drawn.services {
      if row.count(id => not needs[id][lost]) == 0 { fatal.push(name) }
    }

    caption = if row.is_empty() {
      "{at} No safeguards"
    } else if fatal.is_empty() {
      "{at}"
    } else {
      "{at} Every safeguard relies on {fatal.join(" ")}"
    }

    on_both_sides = labels.filter(label => label.words == caption)
    expect on_both_sides.size == 2
    for label in on_both_sides {
      expect label.source.contains("class='flag'") == not fatal.is_empty()
      expect (between(label.source, "stroke='", "'") == palette.alarm) == not fatal.is_empty()
    }
  }
}

test "a box has a tag, in the service's color, for each thing that it relies on" {
  var drawn = Plan { ..plan_of([[0]], []), services: ["power", "phone", "staff"] }
  drawn.safeguards[0].relies_on = [0, 2]
  [box] = shapes(draw(drawn), "safeguard") else panic("there's one box")
  expect box.words == "1 A power staff"
  expect box.source.contains(palette.of_service(2))
  expect not box.source.contains(palette.of_service(1))
}

test "the header counts the flags, and the key says what each lost service would do" {
  var drawn = Plan {
    ..plan_of([[0, 1], [0, 2], []], [[1], [3]]),
    services: ["power", "phone", "staff"],
  }

  drawn.safeguards[0].relies_on = [0]
  drawn.safeguards[1].relies_on = [0]
  drawn.safeguards[2].relies_on = [1]
  svg = draw(drawn)
  expect svg.contains(">3 of 5 paths flagged<")
  expect groups(svg, "key").map(words_in) == [
    "power Losing it disables safeguards 1, 2 and leaves 2 paths unprotected",
    "phone Losing it disables safeguard 3",
    "staff Losing it disables nothing",
    "On no path 5. E",
  ]
}

test "a side with no paths says so" { expect draw(plan_of([[0]], [])).count(">None listed<") == 1 }

test "the title and the event are shown, without anything that would break the XML" {
  svg = draw(Plan { title: "Q&A\u{1}", event: "</title>" })
  expect svg.contains(">Q&amp;A\u{fffd}</text>")
  expect groups(svg, "event").map(words_in) == ["&lt;/title&gt;"]
  expect svg.count("</title>") == 1
}
