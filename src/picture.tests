// These tests read the SVG back, and judge it by what someone who looked at it would see.
import ./plan { RiskPath, Safeguard }
import ./samples { Rows, ids_of, paths_of }
import ./viewer { view }

fn plan_of(causes: Rows, consequences: Rows) -> Plan {
  Plan {
    event: "Event",
    safeguards: ["A", "B", "C", "D", "E"].map(name => Safeguard { name }),
    causes: paths_of(causes.map(ids_of)),
    consequences: paths_of(consequences.map(ids_of)),
  }
}

test "each path is drawn once, and its line meets just its own boxes, in order" (
  causes: Rows,
  consequences: Rows,
) {
  drawn = plan_of(causes, consequences)
  drawing = view(draw(drawn))
  captions = ["1 A", "2 B", "3 C", "4 D", "5 E"]
  for (sign, paths) in [(-1, drawn.causes), (1, drawn.consequences)] {
    labels = drawing.all("path").filter(label => label.outline().left.sign() == sign)
    boxes = drawing.all("safeguard").filter(box => box.outline().left.sign() == sign)
    expect labels.size == paths.size
    for path in paths {
      label = labels.first_where(figure => figure.words().cut(' ').0 == path.name)
        else panic("a path is missing")
      route = label.all("path")[0].route()
      y = label.outline().center().y
      expect route[0] == label.outline().center() and route[1].y == y
      met = boxes
        .filter(box => box.outline().top <= y <= box.outline().bottom)
        .sorted_by(box => box.outline().left)
      expect met.map(box => box.words()).join(", ")
        == path.safeguards.map(id => captions[id]).join(", ")

      // The line only bends once it's clear of every box.
      bend = route[1].x
      expect boxes.all(
        box => min(box.outline().left.abs(), box.outline().right.abs()) >= bend * sign > 0
      )
    }
  }
}

test "nothing overlaps, or leaves the page" (causes: Rows, consequences: Rows) {
  drawing = view(draw(plan_of(causes, consequences)))
  expect drawing.figures[0].outline() == drawing.page
  areas = (drawing.all("path") + drawing.all("safeguard")).map(figure => figure.outline())
  for at, area in areas {
    expect drawing.page.surrounds(area)
    expect not areas[..at].any(other => other.touches(area))
  }
}

// Which of three services a safeguard relies on.
type Needs = [Bool; 3]

test "a path is drawn flagged just when losing a service leaves it no safeguard" (
  rows: Rows,
  needs: [Needs; 5],
) {
  var drawn = Plan { ..plan_of(rows, rows), services: ["power", "phone", "staff"] }
  for id in 0..5 {
    for service in 0..3 {
      if needs[id][service] { drawn.safeguards[id].relies_on.push(service) }
    }
  }

  labels = view(draw(drawn)).all("path")
  for at, row in rows {
    var fatal = List<Text>()
    for lost, name in drawn.services {
      if row.count(id => not needs[id][lost]) == 0 { fatal.push(name) }
    }

    caption = if row.is_empty() {
      "{at} No safeguards"
    } else if fatal.is_empty() {
      "{at}"
    } else {
      "{at} Every safeguard relies on {fatal.join(" ")}"
    }

    on_both_sides = labels.filter(label => label.words() == caption)
    expect on_both_sides.size == 2
    for label in on_both_sides {
      expect label.has_flag() == not fatal.is_empty()
      expect (label.all("path")[0].get("stroke") == palette.alarm) == not fatal.is_empty()
    }
  }
}

test "a box has a tag, in the service's color, for each thing that it relies on" {
  var drawn = Plan { ..plan_of([[0]], []), services: ["power", "phone", "staff"] }
  drawn.safeguards[0].relies_on = [0, 2]
  [box] = view(draw(drawn)).all("safeguard") else panic("there's one box")
  expect box.words() == "1 A power staff"
  expect box.all("rect")[2..].map(tag => tag.get("fill"))
    == [palette.of_service(0), palette.of_service(2)]
}

test "the header counts the flags, and the key says what each lost service would do" {
  var drawn = Plan {
    ..plan_of([[0, 1], [0, 2], []], [[1], [3]]),
    services: ["power", "phone", "staff"],
  }

  drawn.safeguards[0].relies_on = [0]
  drawn.safeguards[1].relies_on = [0]
  drawn.safeguards[2].relies_on = [1]
  svg = draw(drawn)
  expect svg.contains(">3 of 5 paths flagged<")
  expect view(svg).all("key").map(entry => entry.words()) == [
    "power Losing it disables safeguards 1, 2 and leaves 2 paths unprotected",
    "phone Losing it disables safeguard 3",
    "staff Losing it disables nothing",
    "On no path 5. E",
  ]
}

test "a side with no paths says so" { expect draw(plan_of([[0]], [])).count(">None listed<") == 1 }

test "the title and the event are shown, without anything that would break the XML" {
  svg = draw(Plan { title: "Q&A\u{1}", event: "</title>" })
  expect svg.contains(">Q&amp;A\u{fffd}</text>")
  expect view(svg).all("event").map(knot => knot.words()) == ["</title>"]
  expect svg.count("</title>") == 1
}
