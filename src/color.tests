// These tests judge what the colors on a picture tell its reader.
import ./picture
import ./plan { Plan, RiskPath, Safeguard }
import ./testing/samples { plan_from, services_named }
import ./testing/viewer { Figure, contrast, is_red, view }

fn has_red(figure: Figure) -> Bool {
  figure.marks.any(
    mark => ["fill", "stroke"].any(
      name => mark.attributes.get(name) is some(color) and color != "none" and is_red(color)
    )
  )
}

test "red is used for every warning, and for nothing else" (seed: u32) {
  drawing = view(picture.draw(plan_from(seed)).svg)
  for at, figure in drawing.figures {
    is_warning = match figure.class[..] {
      "path" => figure.has_flag()
      "key" => figure.words().ends_with("unprotected")
      else => at == 1 and drawing.all("path").any(label => label.has_flag())  // The header.
    }

    expect has_red(figure) == is_warning
  }
}

test "lines, flags and the edges of boxes stand out from what's behind them" (seed: u32) {
  drawing = view(picture.draw(plan_from(seed)).svg)
  cloths = drawing.all("").flat_map(figure => figure.all("path"))
  for figure in drawing.all("path") + drawing.all("safeguard") {
    // That's a path's line, or a box's outline. WCAG asks for 3 to 1 in a diagram.
    expect cloths.all(cloth => contrast(figure.marks[0].get("stroke"), cloth.get("fill")) >= 3.0)
    if not figure.has_flag() { continue }

    [disc, pennant] =
      figure.marks.filter(mark => mark.get("class") == "flag") else panic("a flag has two marks")
    expect disc.area().touches(figure.outline()) and disc.area().surrounds(pennant.area())
    expect contrast(pennant.get("fill"), disc.get("fill")) >= 3.0
  }
}

test "eight services have eight colors, which are the same on boxes, on flags and in the key" {
  ids = List.filled_by(8, id => Size(id))
  drawing = view(
    picture.draw(Plan {
      event: "Event",
      services: services_named(ids.map(id => "service {id}")),
      safeguards: [Safeguard { name: "Guard", relies_on: ids[1..] }],
      causes: [RiskPath { name: "Cause", safeguards: [0] }],
    }).svg
  )

  colors = drawing.all("key").map(entry => entry.marks[0].get("fill"))
  expect Set.of(colors).size == 8
  expect drawing.all("safeguard")[0].all("rect")[2..].map(tag => tag.get("fill")) == colors[1..]
  expect drawing.all("path")[0].all("rect")[1..].map(tag => tag.get("fill")) == colors[1..]
}

test "a dashed tag has its service's color, and an edge that shows even in gray" {
  ids = List.filled_by(9, id => Size(id))
  var services = services_named(ids.map(id => "service {id}"))
  services[8].relies_on = ids[..8]
  drawing = view(
    picture.draw(Plan {
      event: "Event",
      services,
      safeguards: [Safeguard { name: "Guard", relies_on: [8] }],
      causes: [RiskPath { name: "Cause", safeguards: [0] }],
    }).svg
  )

  tags = drawing.all("safeguard")[0].marks.filter(mark => mark.is_dashed())
  expect tags.map(tag => tag.get("fill"))
    == drawing.all("key")[..8].map(entry => entry.marks[0].get("fill"))
  expect tags.all(tag => contrast(tag.get("stroke"), tag.get("fill")) >= 4.5)
}
