// Reads an SVG as a viewer would, for the tests of the picture. It shares no code with the drawing,
// and panics at anything that it doesn't understand, so that nothing is passed over.
import ../plan { RiskPath }
import ./arial

// A rect, circle, path or text. It has its own attributes, and those of the groups around it.
pub data Mark { tag: Text, attributes: Map<Text, Text>, origin: Point, text: Text = "" }

// The marks of one element that's directly inside the svg, in the order in which they're painted.
pub data Figure { class: Text, marks: List<Mark> = [] }

pub data Drawing { page: Area, figures: List<Figure> }

pub data Point { x: Int, y: Int }
pub data Area { left: Int, top: Int, right: Int, bottom: Int }

const known_attributes: List<Text> = [
  "xmlns", "viewBox", "class", "transform", "x", "y", "width", "height", "rx", "r", "d", "fill",
  "stroke", "stroke-width", "stroke-linejoin", "font-family", "font-size", "font-weight",
  "text-anchor", "stroke-dasharray",
]

pub fn view(svg: Str) -> Drawing {
  tags = svg.split('<').list()[1..]
  root = enter(Mark { tag: "", attributes: Map(), origin: Point { x: 0, y: 0 } }, tags[0])
  [left, top, width, height] = numbers_in(root.get("viewBox")) else panic("a bad viewBox")
  expect root.tag == "svg" and root.get("xmlns") == "http://www.w3.org/2000/svg"
  expect root.number("width") == width and root.number("height") == height

  var open: List<Mark> = [root], figures = List<Figure>()
  for source in tags[1..] {
    inside = source.cut('>').0
    if inside.strip_prefix("/") is some(name) {
      expect open.pop()?.tag == name
      continue
    }

    mark = enter(open[open.size - 1], source)
    if open.size == 1 {
      figures.push(Figure { class: mark.attributes.get("class") else "" })
    }

    match mark.tag {
      "rect" | "circle" | "path" | "text" => figures[figures.size - 1].marks.push(mark)
      "g" | "title" => {}
      else => panic("an unknown element")
    }

    if not inside.ends_with("/") { open.push(mark) }
  }

  expect open.is_empty()
  Drawing {
    page: Area { left, top, right: left + width, bottom: top + height },
    figures: figures.filter(figure => not figure.marks.is_empty()),
  }
}

// `source` runs from the name in an opening tag up to the next tag.
fn enter(parent: Mark, source: Str) -> Mark {
  (inside, some(content)) = source.cut('>') else panic("a tag isn't closed")
  (tag, rest) = inside.trim_suffix("/").cut(' ')
  var mark = Mark { ..parent, tag, text: unescape(content) }
  for pair in (rest else "").split('\'').list().chunks(2) {
    [before, value] = pair else continue
    name = before.trim().trim_suffix("=")
    if not known_attributes.has(name) { panic("an unknown attribute") }
    mark.attributes[name] = value
    if name == "transform" {
      [x, y] = numbers_in(value.trim_prefix("translate(").trim_suffix(")"))
        else panic("an unknown transform")
      mark.origin = Point { x: parent.origin.x + x, y: parent.origin.y + y }
    }
  }

  mark
}

fn unescape(content: Str) -> Text {
  var text: Text = content
  for (entity, letter) in [("&lt;", "<"), ("&gt;", ">"), ("&quot;", "\""), ("&#39;", "'")] {
    text = text.replace(entity, letter)
  }

  expect text.count("&") == text.count("&amp;")
  text.replace("&amp;", "&")
}

fn numbers_in(text: Str) -> List<Int> {
  text.words().map(word => word.to_int() else panic("not a number"))
}

pub fn Mark.get(self, name: Str) -> Text { @attributes.get(name) else panic("there's no {name}") }
pub fn Mark.number(self, name: Str) -> Int { @get(name).to_int() else panic("not a number") }

pub fn Drawing.all(self, class: Str) -> List<Figure> {
  @figures.filter(each => each.class == class)
}

// The paths or the boxes on one side of the event. `sign` is -1 for the left, and 1 for the right.
pub fn Drawing.on_side(self, class: Str, sign: Int) -> List<Figure> {
  @all(class).filter(figure => figure.side() == sign)
}

// The side that a path, a box, a cloth or a caption is on, as such a sign.
pub fn Figure.side(self) -> Int {
  if @class is "path" | "safeguard" { return @outline().left.sign() }
  if @is_cloth() { return @marks[0].route().sum(point => point.x).sign() }
  @marks[0].origin.x.sign()
}

// The side's paths, in the order in which they're drawn from the top down. Each is known by the
// first word of its name.
pub fn Drawing.rows_on_side(self, sign: Int, paths: [RiskPath]) -> List<RiskPath> {
  @on_side("path", sign)
    .sorted_by(label => label.outline().top)
    .flat_map(label => paths.filter(path => path.name.cut(' ').0 == label.words().cut(' ').0))
}

pub fn Figure.is_cloth(self) -> Bool { @class == "" and @marks[0].tag == "path" }

pub fn Figure.all(self, tag: Str) -> List<Mark> { @marks.filter(mark => mark.tag == tag) }

// Its lines of text, joined by spaces.
pub fn Figure.words(self) -> Text { @all("text").map(mark => mark.text).join(" ") }

// A line may break inside a word, so texts are compared without their spaces.
pub fn squeezed(text: Str) -> Text { text.replace(" ", "") }

// The rectangle of a label or a box.
pub fn Figure.outline(self) -> Area { @all("rect")[0].area() }

pub fn Figure.has_flag(self) -> Bool { @marks.any(mark => mark.get("class") == "flag") }

// Whether it's the frame around a group of tags.
pub fn Mark.is_frame(self) -> Bool { @attributes.get("class") == "group" }

pub fn Mark.is_dashed(self) -> Bool { @attributes.has("stroke-dasharray") }

// The smallest area that holds the mark, apart from its stroke.
pub fn Mark.area(self) -> Area {
  if @tag == "path" { return around(@route().map(point => point.area())) }
  if @tag == "circle" {
    r = @number("r")
    return Area {
      left: @origin.x - r,
      top: @origin.y - r,
      right: @origin.x + r,
      bottom: @origin.y + r,
    }
  }

  (x, y) = (@origin.x + @number("x"), @origin.y + @number("y"))
  if @tag == "rect" {
    return Area { left: x, top: y, right: x + @number("width"), bottom: y + @number("height") }
  }

  size = @number("font-size")
  width = arial.width_of(@text, size, @get("font-weight") == "bold")
  left = match @get("text-anchor")[..] {
    "start" => x
    "middle" => x - width / 2
    else => panic("an unknown anchor")
  }

  Area { left, top: y - arial.ascent(size), right: left + width, bottom: y + arial.descent(size) }
}

pub fn around(areas: [Area]) -> Area {
  var all = areas[0]
  for area in areas {
    all = Area {
      left: min(all.left, area.left),
      top: min(all.top, area.top),
      right: max(all.right, area.right),
      bottom: max(all.bottom, area.bottom),
    }
  }

  all
}

pub fn Point.area(self) -> Area { Area { left: @x, top: @y, right: @x, bottom: @y } }

pub fn Area.corners(self) -> List<Point> {
  [@left, @right].flat_map(x => [@top, @bottom].map(y => Point { x, y }))
}

pub fn Area.center(self) -> Point {
  Point { x: (@left + @right).floor_div(2), y: (@top + @bottom).floor_div(2) }
}

// Whether `other` is inside it, and clear of its edges.
pub fn Area.surrounds(self, other: Area) -> Bool {
  @left < other.left and other.right < @right and @top < other.top and other.bottom < @bottom
}

pub fn Area.touches(self, other: Area) -> Bool {
  @left <= other.right and other.left <= @right and @top <= other.bottom and other.top <= @bottom
}

// Points along a path, whose curves are cut into short pieces.
pub fn Mark.route(self) -> List<Point> {
  var spaced = @get("d"), points = List<Point>()
  for command in ["M", "H", "V", "L", "C", "Z"] { spaced = spaced.replace(command, ";{command}") }
  for step in spaced.split(';').list()[1..] {
    from = points.last() else Point { x: 0, y: 0 }
    match (step[0], numbers_in(step[1..])) {
      ('M', [x, y]) if points.is_empty() => points.push(Point { x, y })
      ('L', [x, y]) => points.push(Point { x, y })
      ('H', [x]) => points.push(Point { x, y: from.y })
      ('V', [y]) => points.push(Point { x: from.x, y })
      ('Z', []) => points.push(points[0])
      ('C', [x1, y1, x2, y2, x, y]) => for t in 1..=10 {
        points.push(Point { x: bezier(from.x, x1, x2, x, t), y: bezier(from.y, y1, y2, y, t) })
      }
      else => panic("an unknown step in a path")
    }
  }

  points.map(point => Point { x: @origin.x + point.x, y: @origin.y + point.y })
}

// `t` counts tenths of the way along.
fn bezier(a: Int, b: Int, c: Int, d: Int, t: Int) -> Int {
  u = 10 - t
  (u * u * u * a + 3 * u * u * t * b + 3 * u * t * t * c + t * t * t * d) / 1000
}

// Colors are written as #rrggbb. This gives the three levels, from 0 to 1.
fn levels(color: Str) -> List<F64> {
  [1, 3, 5].map(at => F64(color[at..at + 2].parse_digits(16) else panic("a bad color")) / 255.0)
}

pub fn is_red(color: Str) -> Bool {
  rgb = levels(color)
  rgb[0] > 2.0 * max(rgb[1], rgb[2])
}

// As WCAG defines it, from 1 for the same color to 21 for black and white.
pub fn contrast(a: Str, b: Str) -> F64 {
  ratio = (luminance(a) + 0.05) / (luminance(b) + 0.05)
  max(ratio, 1.0 / ratio)
}

fn luminance(color: Str) -> F64 {
  light = levels(color)
    .map(level => if level <= 0.04045 { level / 12.92 } else { ((level + 0.055) / 1.055).pow(2.4) })
  0.2126 * light[0] + 0.7152 * light[1] + 0.0722 * light[2]
}
