// These tests judge the lines and the outline of a picture: that it's a bow, tied at the event.
import ./picture
import ./testing/samples { SmallPlan, plan_from }
import ./testing/viewer { Point, view }

test "each line runs level from its label past every box, and then bends in to the event" (
  seed: u32,
  small: SmallPlan,
) {
  drawing = view(picture.draw(each(plan_from(seed), small.without_services())).svg)
  [knot] = drawing.all("event") else panic("there's one event")
  circle = knot.all("circle")[0]
  expect circle.origin == Point { x: 0, y: 0 }
  for label in drawing.all("path") {
    line = label.all("path")[0]
    expect line.get("fill") == "none" and line.number("stroke-width") > 0
    expect line.get("stroke") != "none"
      and line.get("stroke") != drawing.figures[0].marks[0].get("fill")

    route = line.route()
    (start, bend) = (route[0], route[1])
    expect start == label.outline().center() and bend.y == start.y
    expect route.last() == circle.origin

    // It only bends once it's past the boxes, and has room to do so before it reaches the knot.
    sign = label.side()
    expect bend.x * sign > circle.number("r")
    for box in drawing.on_side("safeguard", sign).map(box => box.outline()) {
      expect [box.left, box.right].all(x => bend.x * sign <= x * sign < start.x * sign)
    }

    // It never turns back, or swings out over another row.
    for at in 1..route.size {
      expect 0 <= route[at].x * sign < route[at - 1].x * sign
      expect min(route[at - 1].y, 0) <= route[at].y <= max(route[at - 1].y, 0)
    }
  }
}

test "the cloth is painted first, then the lines, then the boxes and the knot over them" (
  seed: u32,
) {
  figures = view(picture.draw(plan_from(seed)).svg).figures
  for sign in [-1, 1] {
    var layers = List<Int>()
    for figure in figures {
      if figure.is_cloth() and figure.side() == sign { layers.push(0) }
      if figure.class == "path" and figure.side() == sign { layers.push(1) }
      if figure.class == "safeguard" and figure.side() == sign { layers.push(2) }
      if figure.class == "event" { layers.push(3) }
    }

    expect layers.is_sorted()
  }

  // A label covers the start of its own line.
  expect figures.all(figure => figure.class != "path" or figure.marks[0].tag == "path")
}

test "each side's cloth flares out from the knot, and lies under its lines, labels and boxes" (
  seed: u32,
) {
  drawing = view(picture.draw(plan_from(seed)).svg)
  radius = drawing.all("event")[0].all("circle")[0].number("r")
  cloths = drawing.figures.filter(figure => figure.is_cloth())
  expect cloths.map(cloth => cloth.side()) == [-1, 1]
  for cloth in cloths {
    (edge, sign) = (cloth.marks[0].route(), cloth.side())
    expect edge.all(point => drawing.page.surrounds(point.area()))

    // The edge leaves the knot, and only widens until it's at its outer end.
    expect edge[0].x == 0 and -radius < edge[0].y < 0
    widest = edge.find_min_by(point => point.y) else panic("the cloth has an edge")
    for at in 1..=widest { expect edge[at].y <= edge[at - 1].y }
    expect edge.all(point => edge.has(Point { ..point, y: -point.y }))

    for figure in drawing.on_side("path", sign) + drawing.on_side("safeguard", sign) {
      area = figure.outline()
      expect max(area.left.abs(), area.right.abs()) < edge[widest].x.abs()
      var points = area.corners()
      if figure.class == "path" {
        points.append(figure.marks[0].route().filter(point => point.x != 0))
      }

      expect points.all(point => encloses(edge, point))
    }
  }
}

// A point is inside a closed edge if a ray up from it crosses the edge an odd number of times.
fn encloses(edge: [Point], point: Point) -> Bool {
  var crossings = 0
  for at in 1..edge.size {
    (a, b) = (edge[at - 1], edge[at])
    if (a.x <= point.x) == (b.x <= point.x) { continue }
    if a.y + (b.y - a.y) * (point.x - a.x) / (b.x - a.x) < point.y { crossings += 1 }
  }

  crossings % 2 == 1
}
