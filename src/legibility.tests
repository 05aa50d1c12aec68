// These tests judge whether everything on a picture can be read: that nothing spills out of its
// box, is cut off by the page, or is hidden by something else.
import random
import ./picture
import ./plan { Plan, RiskPath, Safeguard }
import ./testing/arial
import ./testing/samples { SmallPlan, one_of, plan_from, services_named }
import ./testing/viewer { Area, Figure, Mark, Point, around, contrast, view }

test "everything on a generated plan's picture can be read" (seed: u32, small: SmallPlan) {
  expect_legible(each(plan_from(seed), small.without_services()))
}

type Part = title | event | service | backup | safeguard | path | unused_safeguard

// A plan in which one part has the given name.
fn plan_naming(part: Part, name: Str) -> Plan {
  Plan {
    title: if part is :title { name } else { "Title" },
    event: if part is :event { name } else { "Event" },
    services: services_named([
      if part is :service { name } else { "power" },
      "phone",
      if part is :backup { name } else { "battery" },
    ]),
    safeguards: [
      Safeguard {
        name: if part is :safeguard { name } else { "Used" },
        relies_on: [0, 1],
        any_of: [[1, 2]],
      },
      Safeguard { name: if part is :unused_safeguard { name } else { "Unused" } },
    ],
    causes: [RiskPath { name: if part is :path { name } else { "Cause" }, safeguards: [0] }],
  }
}

test "a very long name makes room for itself, whatever it names" {
  long = each("the fire door ".repeat(150).trim(), "W".repeat(600))
  expect_legible(plan_naming(each(Part.all), long))
}

test "a Hebrew or Arabic name stays inside its box, whatever it names" {
  name = each("תקלה במערכת UPS בזמן הפסקת חשמל", "عطل في UPS أثناء انقطاع الكهرباء", "ש".repeat(90))
  expect_legible(plan_naming(each(Part.all), name))
}

test "an ordinary word is whole wherever it's drawn" {
  word = each(
    "Contamination",
    "telecommunications",
    "(INTERNATIONALIZATION),",
    "ЭЛЕКТРООБОРУДОВАНИЕ",
    "W".repeat(20),
  )
  part = each(Part.all)
  named = plan_naming(part, each(word, "the {word} fails", "Cross-{word}", "{word}/gas"))
  expect_legible(named)

  // A service is on its box, on the flag and in the key. A backup isn't on the flag.
  drawn = view(picture.draw(named).svg).figures.sum(figure => figure.words().count(word))
  expect drawn == if part is :service { 3 } else if part is :backup { 2 } else { 1 }
}

test "only the boxes or the labels that need it are widened, and only for an ordinary word" {
  (part, name, wider) = each(
    (Part.safeguard, "TELECOMMUNICATIONS", "safeguard"),
    (Part.path, "TELECOMMUNICATIONS", "path"),
    (Part.service, "telecommunications", "safeguard"),
    (Part.safeguard, "Cross-contamination", "neither"),
    (Part.safeguard, "INTERNATIONALIZATIONS", "neither"),
    (Part.unused_safeguard, "TELECOMMUNICATIONS", "neither"),
  )
  drawing = view(picture.draw(plan_naming(part, name)).svg)
  for (class, usual) in [("safeguard", 144), ("path", 176)] {
    outline = drawing.all(class)[0].outline()
    expect (outline.right - outline.left != usual) == (class == wider)
  }
}

test "names can be read, whichever of Arial's characters they're made of" (seed: u32) {
  var rng = random.new(seed), name = "A"
  chars = arial.all_chars()
  for _ in 0..rng.between(1, 4) {
    name.add("{one_of(edit rng, chars)}".repeat(rng.between(1, 80)))
  }

  expect_legible(Plan {
    title: name,
    event: name,
    services: services_named([name, name]),
    safeguards: [Safeguard { name, relies_on: [0] }, Safeguard { name }],
    causes: [RiskPath { name, safeguards: [0] }],
  })
}

test "many services make room for their tags, and for many rows of the key" {
  ids = List.filled_by(40, id => Size(id))
  expect_legible(Plan {
    event: "Event",
    services: services_named(ids.map(id => "service {id}")),
    safeguards: ids.map(id => Safeguard { name: "Guard", relies_on: ids[id..] }),
    consequences: [RiskPath { name: "Harm", safeguards: [0] }],
  })
}

fn expect_legible(plan: Plan) {
  drawing = view(picture.draw(plan).svg)
  paper = drawing.figures[0].marks[0]
  expect paper.area() == drawing.page

  var taken = List<Area>()
  for figure in drawing.figures[1..] {
    expect figure.marks.all(mark => drawing.page.surrounds(mark.area()))

    // shape.tests has the cloth, the lines and where they lie.
    marks = figure.marks.filter(mark => mark.tag != "path")
    if marks.is_empty() { continue }
    expect_clear_words(marks, paper)
    expect_contents_inside(figure)

    area = around(marks.map(mark => mark.area()))
    expect not taken.any(other => other.touches(area))
    taken.push(area)
  }

  // The header is above the bow tie, and the key is below it.
  bow = around(
    drawing.figures[2..]
      .filter(figure => figure.class != "key")
      .flat_map(figure => figure.marks.map(mark => mark.area()))
  )
  expect drawing.figures[1].marks.all(mark => mark.area().bottom < bow.top)
  expect drawing.all("key").all(entry => entry.marks.all(mark => mark.area().top > bow.bottom))
}

// Each line of text lies wholly on one color that it stands out from, and nothing is painted over
// it.
fn expect_clear_words(marks: [Mark], paper: Mark) {
  areas = marks.map(mark => mark.area())
  for at, mark in marks {
    if mark.tag != "text" { continue }
    var backdrop = copy paper
    for other in 0..marks.size {
      if other == at or not areas[other].touches(areas[at]) or misses(marks[other], areas[at]) {
        continue
      }

      expect other < at and marks[other].tag != "text" and holds(marks[other], areas[at])
      backdrop = marks[other]
    }

    expect mark.number("font-size") >= 12
    expect contrast(mark.get("fill"), backdrop.get("fill")) >= 4.5  // WCAG's level AA.
  }
}

fn expect_contents_inside(figure: Figure) {
  (texts, rects) = (figure.all("text"), figure.all("rect"))
  if figure.class == "event" {
    expect texts.all(text => holds(figure.all("circle")[0], text.area()))
  }

  if figure.class is not "path" | "safeguard" { return }

  // A box has a band across its top, which holds its number and nothing else.
  var room = figure.outline(), contents = texts + rects[1..]
  if figure.class == "safeguard" {
    band = rects[1].area()
    expect band == Area { ..room, bottom: band.bottom } and band.surrounds(texts[0].area())
    room.top = band.bottom
    contents = texts[1..] + rects[2..]
  }

  expect contents.all(mark => room.surrounds(mark.area()))

  // No tag touches another, and only a frame may have anything inside it.
  shapes = contents.filter(mark => mark.tag == "rect")
  areas = shapes.map(shape => shape.area())
  for at, area in areas {
    for other in 0..at {
      if not areas[other].touches(area) { continue }
      expect shapes[other].is_frame() and not shapes[at].is_frame() and areas[other].surrounds(area)
    }
  }
}

fn holds(shape: Mark, area: Area) -> Bool {
  if shape.tag != "circle" { return shape.area().surrounds(area) }
  area.corners().all(corner => is_in_circle(shape, corner))
}

// Whether the shape is a circle that stays out of the area.
fn misses(shape: Mark, area: Area) -> Bool {
  nearest = Point {
    x: shape.origin.x.clamp(area.left, area.right),
    y: shape.origin.y.clamp(area.top, area.bottom),
  }

  shape.tag == "circle" and not is_in_circle(shape, nearest)
}

fn is_in_circle(circle: Mark, point: Point) -> Bool {
  (point.x - circle.origin.x).pow(2) + (point.y - circle.origin.y).pow(2)
    < circle.number("r").pow(2)
}
