// Turns a wing's rows and columns into pixels. The center of the knot is at (0, 0).
import ./wing { Span }

pub const label_width = 176
pub const box_width = 144
pub const rim = 24  // The cloth that shows around the rows.
const row_gap = 20
const column_gap = 26
const min_fan_width = 110
const min_reach = 50  // A wing with no rows still keeps its shape.
const flare = 100

pub data Rect { left: Int, top: Int, width: Int, height: Int }

pub fn Rect.right(self) -> Int { @left + @width }
pub fn Rect.bottom(self) -> Int { @top + @height }
pub fn Rect.center_x(self) -> Int { @left + @width / 2 }
pub fn Rect.center_y(self) -> Int { @top + @height / 2 }

pub table Side | sign: Int {
  causes       | -1
  consequences | 1
}

pub type Frame {
  pub readonly side: Side,
  row_edges: List<Int>,  // The top of each row, and of the one that would come after the last.
  column_count: Int,
  knot_radius: Int,
}

pub fn Frame.new(side: Side, row_heights: [Int], column_count: Int, knot_radius: Int) -> Frame {
  height = row_heights.sum() + max(row_heights.size - 1, 0) * row_gap
  var row_edges: List<Int> = [-height / 2]
  for row, row_height in row_heights { row_edges.push(row_edges[row] + row_height + row_gap) }
  Frame { side, row_edges, column_count, knot_radius }
}

// How far the cloth reaches above and below the knot's center, at `inner_x` and at `outer_x`.
pub fn Frame.inner_reach(self) -> Int { max(rim - @row_edges[0], min_reach) }
pub fn Frame.outer_reach(self) -> Int { @inner_reach() + flare }

// Where the rows end, and the paths start to bend toward the knot. A tall wing needs more room.
pub fn Frame.inner_x(self) -> Int {
  @side.sign * (@knot_radius + max(min_fan_width, @inner_reach() * 2 / 3))
}

pub fn Frame.outer_x(self) -> Int {
  @inner_x() + @side.sign * (@columns_width() + label_width + rim)
}

fn Frame.columns_width(self) -> Int { @column_count * (box_width + column_gap) }

// Where a row's cause or consequence is written.
pub fn Frame.label(self, row: Int) -> Rect {
  left = match @side {
    :causes => @outer_x() + rim
    :consequences => @inner_x() + @columns_width()
  }

  @across_rows(row, row, left, label_width)
}

// Time runs from left to right on both sides, so the columns aren't mirrored.
pub fn Frame.box(self, span: Span) -> Rect {
  first_left = match @side {
    :causes => @inner_x() - @columns_width() + column_gap
    :consequences => @inner_x()
  }

  left = first_left + span.column * (box_width + column_gap)
  @across_rows(span.first_row, span.last_row, left, box_width)
}

fn Frame.across_rows(self, first: Int, last: Int, left: Int, width: Int) -> Rect {
  top = @row_edges[first]
  Rect { left, top, width, height: @row_edges[last + 1] - row_gap - top }
}
