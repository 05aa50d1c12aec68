// Turns a wing's rows and columns into pixels. The center of the knot is at (0, 0).
import ./wing { Span }

pub const rim = 24  // The cloth that shows around the rows.
const row_gap = 20
const column_gap = 26
const min_fan_width = 110
const min_reach = 50  // A wing with no rows still keeps its shape.
const flare = 100

pub data Rect { left: Int, top: Int, width: Int, height: Int }

pub fn Rect.right(self) -> Int { @left + @width }
pub fn Rect.bottom(self) -> Int { @top + @height }
pub fn Rect.center_x(self) -> Int { @left + @width / 2 }
pub fn Rect.center_y(self) -> Int { @top + @height / 2 }

pub table Side | sign: Int {
  causes       | -1
  consequences | 1
}

// How wide all of a side's labels are, and all of its boxes.
pub data Widths { label: Size = 176, box: Size = 144 }

pub type Frame {
  pub readonly side: Side,
  pub readonly widths: Widths,
  row_edges: List<Int>,  // The top of each row, and of the one that would come after the last.
  column_count: Int,
  knot_radius: Int,
}
  claim are_spaced(@row_edges)

spec fn are_spaced(edges: [Int]) -> Bool {
  every lower in 0..edges.size {
    every upper in 0..lower { edges[upper] + row_gap <= edges[lower] }
  }
}

pub fn Frame.new(
  side: Side,
  row_heights: [Int],
  column_count: Int,
  knot_radius: Int,
  widths: Widths = Widths {},
) -> Frame {
  require row_heights.all(height => height >= 0)

  // Each row gets the height that it asked for.
  claim result.row_count() == row_heights.size
  claim every row in 0..row_heights.size {
    if result.label(row) returns label { label.height == row_heights[row] }
  }

  height = row_heights.sum() + max(row_heights.size - 1, 0) * row_gap
  var row_edges: List<Int> = [-height / 2]
  for row, row_height in row_heights { row_edges.push(row_edges[row] + row_height + row_gap) }

  Frame { side, widths, row_edges, column_count, knot_radius }
}

spec fn Frame.row_count(self) -> Int { @row_edges.size - 1 }

// How far the cloth reaches above and below the knot's center, at `inner_x` and at `outer_x`.
pub fn Frame.inner_reach(self) -> Int { max(rim - @row_edges[0], min_reach) }
pub fn Frame.outer_reach(self) -> Int { @inner_reach() + flare }

// Where the rows end, and the paths start to bend toward the knot. A tall wing needs more room.
pub fn Frame.inner_x(self) -> Int {
  @side.sign * (@knot_radius + max(min_fan_width, @inner_reach() * 2 / 3))
}

pub fn Frame.outer_x(self) -> Int {
  @inner_x() + @side.sign * (@columns_width() + @widths.label + rim)
}

fn Frame.columns_width(self) -> Int { @column_count * (@widths.box + column_gap) }

// Where a row's cause or consequence is written.
pub fn Frame.label(self, row: Int) -> Rect {
  left = match @side {
    :causes => @outer_x() + rim
    :consequences => @inner_x() + @columns_width()
  }

  @across_rows(row, row, left, @widths.label)
}

// Time runs from left to right on both sides, so the columns aren't mirrored.
pub fn Frame.box(self, span: Span) -> Rect {
  first_left = match @side {
    :causes => @inner_x() - @columns_width() + column_gap
    :consequences => @inner_x()
  }

  left = first_left + span.column * (@widths.box + column_gap)
  @across_rows(span.first_row, span.last_row, left, @widths.box)
}

fn Frame.across_rows(self, first: Int, last: Int, left: Int, width: Int) -> Rect {
  top = @row_edges[first]
  Rect { left, top, width, height: @row_edges[last + 1] - row_gap - top }
}

spec fn Frame.has(self, span: Span) -> Bool {
  span.first_row <= span.last_row < @row_count() and span.column < @column_count
}

// A path's line runs at the middle of its label. A box lies across the lines of its own rows and no
// others, and is at least as tall as each of those rows.
pub proof fn box_crosses_just_its_rows(frame: Frame, span: Span, row: Int) {
  require frame.has(span), 0 <= row < frame.row_count()

  claim if frame.box(span) returns box
      and frame.label(row) returns label
      and label.center_y() returns y {
    if span.first_row <= row <= span.last_row {
      box.top <= y <= box.top + box.height and box.height >= label.height
    } else {
      y < box.top or box.top + box.height < y
    }
  }
}

// Columns run from left to right and rows from top to bottom, with space between them.
pub proof fn boxes_keep_their_order(frame: Frame, one: Span, other: Span) {
  require frame.has(one), frame.has(other)

  claim if frame.box(one) returns a and frame.box(other) returns b {
    (if one.column < other.column { a.left + a.width < b.left })
      and if one.last_row < other.first_row { a.top + a.height < b.top }
  }
}

// Every box is on the level part of the lines, between the labels and where the lines start to
// bend.
pub proof fn boxes_are_before_the_bend(frame: Frame, span: Span, row: Int) {
  require frame.has(span), 0 <= row < frame.row_count()

  claim if frame.box(span) returns box
      and frame.label(row) returns label
      and frame.inner_x() returns bend {
    match frame.side {
      :causes => label.left + label.width < box.left and box.left + box.width <= bend
      :consequences => bend <= box.left and box.left + box.width < label.left
    }
  }
}
