// These tests read the SVG back, and judge it by what someone who looked at it would see.
import ./plan { Safeguard }
import ./testing/model { shared_by_neighbors }
import ./testing/picture_model { box_words, indirect_losses, key_words, names_of, warning_for }
import ./testing/samples {
  SmallPlan, plan_from, plan_with_rows, services_named, well_listed_plan_from,
}
import ./testing/viewer { Figure, squeezed, view }

// Each path is drawn once, with its warning, and its line meets just its own numbered and tagged
// boxes, in order. Texts are compared after `tidy`.
fn expect_paths_shown(drawn: Plan, tidy: fn(Str) -> Text) {
  drawing = view(draw(drawn, is_flagged_first: each(false, true)).svg)
  for (sign, paths) in [(-1, drawn.causes), (1, drawn.consequences)] {
    labels = drawing.on_side("path", sign)
    boxes = drawing.on_side("safeguard", sign).sorted_by(box => box.outline().left)
    expect labels.size == paths.size
    for path in paths {
      warning = warning_for(drawn, path)
      label = labels.first_where(figure => tidy(figure.words()) == tidy("{path.name} {warning}"))
        else panic("no label says just the path's name and its warning")
      line = label.all("path")[0]
      is_flagged = not warning.is_empty()
      expect label.has_flag() == is_flagged
      expect (label.all("rect")[0].get("fill") == palette.alarm) == is_flagged
      expect (line.get("stroke") == palette.alarm) == is_flagged

      y = line.route()[0].y
      met = boxes.filter(box => box.outline().top <= y <= box.outline().bottom)
      expect met.map(box => tidy(box.words()))
        == path.safeguards.map(id => tidy(box_words(drawn, id)))
    }
  }
}

test "each path of a whole plan shows its warning, and meets just its own boxes" (seed: u32) {
  expect_paths_shown(plan_from(seed), squeezed)
}

test "each path of a small plan does so too, word for word" (small: SmallPlan) {
  drawn = each(small.without_services(), small.with_services())
  expect_paths_shown(drawn, text => Text(text.trim()))
}

test "a side with no paths says so" {
  expect draw(plan_with_rows([[0]], [])).svg.count(">None listed<") == 1
}

test "neighbors in the picture share all the boxes that they can, and no fewer than as listed" (
  seed: u32,
) {
  drawn = plan_from(seed)
  drawing = view(draw(drawn, is_flagged_first: each(false, true)).svg)
  for (sign, paths) in [(-1, drawn.causes), (1, drawn.consequences)] {
    rows = drawing.rows_on_side(sign, paths)
    expect rows.size == paths.size
    saved = paths.sum(path => path.safeguards.size) - drawing.on_side("safeguard", sign).size
    expect saved == shared_by_neighbors(rows) and saved >= shared_by_neighbors(paths)
  }
}

test "with any options, a side takes no more boxes than as listed, even if that's hard to beat" (
  seed: u32,
) {
  drawn = well_listed_plan_from(seed)
  drawing = view(draw(drawn, is_flagged_first: each(false, true)).svg)
  for (sign, paths) in [(-1, drawn.causes), (1, drawn.consequences)] {
    expect drawing.on_side("safeguard", sign).size
      <= paths.sum(path => path.safeguards.size) - shared_by_neighbors(paths)
  }
}

test "every box is drawn with its own number, even past a thousand" {
  ids = List.filled_by(1100, id => Size(id))
  drawn = Plan {
    event: "Event",
    safeguards: ids.map(id => Safeguard { name: "G{id}" }),
    causes: [RiskPath { name: "Cause", safeguards: ids }],
  }

  boxes = view(draw(drawn).svg).all("safeguard").sorted_by(box => box.outline().left)
  expect boxes.map(box => box.words()) == ids.map(id => "{id + 1} G{id}")
}

test "a box has a tag, in the service's color, for each thing that it relies on" {
  var drawn = Plan {
    ..plan_with_rows([[0]], []),
    services: services_named(["power", "phone", "staff"]),
  }

  drawn.safeguards[0].relies_on = [0, 2]
  [box] = view(draw(drawn).svg).all("safeguard") else panic("there's one box")
  expect box.words() == "1 A power staff"
  expect box.all("rect")[2..].map(tag => tag.get("fill"))
    == [palette.of_service(0), palette.of_service(2)]
}

test "each \"any of\" line has a frame of its own, around just its tags" {
  var drawn = Plan {
    ..plan_with_rows([[0]], []),
    services: services_named(["staff", "mains", "generator", "battery", "fiber", "4G"]),
  }

  drawn.safeguards[0] = Safeguard { name: "A", relies_on: [0], any_of: [[1, 2, 3], [4, 5]] }
  [box] = view(draw(drawn).svg).all("safeguard") else panic("there's one box")
  groups = box.marks.filter(mark => mark.is_frame()).map(frame => Figure {
    class: "group",
    marks: box.marks.filter(mark => frame.area().surrounds(mark.area())),
  })

  expect groups.map(group => group.words()) == ["mains or generator or battery", "fiber or 4G"]
  expect groups[1].all("rect").map(tag => tag.get("fill"))
    == [palette.of_service(4), palette.of_service(5)]
}

// What the figure's dashed tags say.
fn dashed_tags(figure: Figure) -> List<Text> {
  figure.marks.filter(mark => mark.is_dashed()).map(tag => {
    figure.all("text")
      .filter(text => tag.area().surrounds(text.area()))
      .map(text => text.text)
      .join("")
  })
}

test "a box's dashed tags are just its indirect losses, and the key explains them if it has any" (
  seed: u32,
) {
  drawn = plan_from(seed)
  drawing = view(draw(drawn).svg)
  boxes = drawing.all("safeguard")
  for box in boxes {
    number = box.all("text")[0].text.to_int() else panic("a box starts with its number")
    expect dashed_tags(box).map(tag => squeezed(tag))
      == names_of(drawn, indirect_losses(drawn, number - 1)).map(name => squeezed(name))
  }

  expect drawing.all("key").any(entry => dashed_tags(entry) == ["dashed tag"])
    == boxes.any(box => dashed_tags(box).size > 0)
}

test "a service that its own backup needs is in its group, and has a dashed tag too" {
  var drawn = Plan { ..plan_with_rows([[0]], []), services: services_named(["mains", "charger"]) }
  drawn.services[1].relies_on = [0]
  drawn.safeguards[0].any_of = [[0, 1]]
  [box] = view(draw(drawn).svg).all("safeguard") else panic("there's one box")
  expect box.words() == "1 A mains or charger mains" and dashed_tags(box) == ["mains"]
}

test "the header counts the flags, and the key says what each lost service would do" {
  var drawn = Plan {
    ..plan_with_rows([[0, 1], [0, 2], []], [[1], [3]]),
    services: services_named(["power", "phone", "staff"]),
  }

  drawn.safeguards[0].relies_on = [0]
  drawn.safeguards[1].relies_on = [0]
  drawn.safeguards[2].relies_on = [1]
  svg = draw(drawn).svg
  expect svg.contains(">3 of 5 paths flagged<")
  expect view(svg).all("key").map(entry => entry.words()) == [
    "power Losing it disables safeguards 1, 2 and leaves 2 paths unprotected",
    "phone Losing it disables safeguard 3",
    "staff Losing it disables nothing",
    "On no path 5. E",
  ]
}

test "the title and the event are shown, without anything that would break the XML" {
  svg = draw(Plan { title: "Q&A\u{1}", event: "</title>" }).svg
  expect svg.contains(">Q&amp;A\u{fffd}</text>")
  expect view(svg).all("event").map(knot => knot.words()) == ["</title>"]
  expect svg.count("</title>") == 1
  expect svg.contains("<title>Bow tie risk diagram: &lt;/title&gt;</title>")
}

test "the header, the event, the captions and the key of a whole plan say what's so" (seed: u32) {
  drawn = plan_from(seed)
  drawing = view(draw(drawn, is_flagged_first: each(false, true)).svg)
  expect drawing.all("key").map(entry => squeezed(entry.words()))
    == key_words(drawn).map(entry => squeezed(entry))
  expect drawing.all("event").map(knot => squeezed(knot.words())) == [squeezed(drawn.event)]

  paths = drawn.causes + drawn.consequences
  flagged = paths.count(path => not warning_for(drawn, path).is_empty())
  noun = if paths.size == 1 { "path" } else { "paths" }
  notes = drawing.all("").filter(figure => not figure.words().is_empty())
  expect squeezed(notes[0].words())
    == squeezed("{drawn.title else ""} {flagged} of {paths.size} {noun} flagged")

  for (sign, caption, listed) in [
    (-1, "Causes", drawn.causes),
    (1, "Consequences", drawn.consequences),
  ] {
    here = notes[1..].filter(note => note.side() == sign).map(note => note.words())
    expect here.join(", ") == if listed.is_empty() { "{caption}, None listed" } else { caption }
  }
}
