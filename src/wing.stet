// Lays out one side of the bow tie on a grid, with a row for each path.
import ./columns
import ./ordering
import ./plan { RiskPath, SafeguardId }

// What a row has in each column.
type Cells = List<SafeguardId?>

// A safeguard's box, which lies across the rows from `first_row` to `last_row`.
pub data Span { safeguard: SafeguardId, column: Size, first_row: Size, last_row: Size }

pub fn Span.covers(self, row: Int, column: Int) -> Bool {
  @column == column and @first_row <= row <= @last_row
}

pub type Wing {
  pub readonly rows: List<RiskPath>,
  pub readonly spans: List<Span>,
  grid: List<Cells>,
}
  // From left to right, a row has its path's safeguards, in the given order.
  claim @grid.size == @rows.size
    and every row in 0..@rows.size { @grid[row].filter_map(cell => cell) == @rows[row].safeguards }

  // A box only lies across rows that have its safeguard in its column.
  claim every span in @spans { fits(span, @grid) }

  // Each safeguard on each row is in a box.
  claim are_boxed(@grid, @spans, width_of(@grid))

  // No two boxes take the same place.
  claim are_apart(@spans)

// Whether the boxes are listed column by column, and each is below those before it in its column.
spec fn are_apart(spans: [Span]) -> Bool {
  every later in 0..spans.size {
    every earlier in 0..later {
      (a, b) = (spans[earlier], spans[later])
      a.column < b.column or (a.column == b.column and a.last_row < b.first_row)
    }
  }
}

spec fn fits(span: Span, grid: [Cells]) -> Bool {
  span.first_row <= span.last_row < grid.size and every row in span.first_row..=span.last_row {
    span.column < grid[row].size and grid[row][span.column] == span.safeguard
  }
}

// Whether each safeguard in the first `column_count` columns is in one of the boxes.
spec fn are_boxed(grid: [Cells], spans: [Span], column_count: Int) -> Bool {
  every row in 0..grid.size {
    every column in 0..grid[row].size {
      if column < column_count and grid[row][column] is not none {
        any span in spans { span.covers(row, column) }
      }
    }
  }
}

// The first `top_count` paths stay above the rest.
pub fn Wing.new(paths: [RiskPath], top_count: Size = 0) -> Wing {
  // Each path has one row.
  claim is_permutation(result.rows, paths)
  claim is_permutation(result.rows[..top_count], paths[..top_count])
  claim is_permutation(result.rows[top_count..], paths[top_count..])

  Wing.in_order(ordering.arrange(paths, top_count))
}

// Leaves the paths in the given order.
pub fn Wing.in_order(take rows: List<RiskPath>) -> Wing {
  claim result.rows == rows

  chosen = columns.assign(rows)
  grid = List.filled_by(rows.size, row => spread(rows[row].safeguards, chosen[row]))
  Wing { rows, spans: spans_of(grid), grid }
}

pub fn Wing.column_count(self) -> Size { width_of(@grid) }

fn width_of(grid: [Cells]) -> Size {
  claim every cells in grid { cells.size <= result }

  grid.map(cells => Size(cells.size)).max() else 0
}

// Leaves cells empty until each safeguard reaches its column.
fn spread(safeguards: [SafeguardId], chosen: [Size]) -> Cells {
  require every at in 1..chosen.size { chosen[at - 1] < chosen[at] }
  claim result.filter_map(cell => cell) == safeguards

  var cells: Cells = []
  for at, safeguard in safeguards {
    while cells.size < chosen[at] { cells.push(none) }
    cells.push(safeguard)
  }

  cells
}

fn spans_of(grid: [Cells]) -> List<Span> {
  claim every span in result { fits(span, grid) }
  claim are_boxed(grid, result, width_of(grid))
  claim are_apart(result)

  var spans = List<Span>()
  for column in 0..width_of(grid) {
    invariant are_apart(spans) and every span in spans { span.column < column }

    spans.append(spans_in(grid, column))
  }

  spans
}

// Makes one box for each unbroken run of a safeguard down the column.
fn spans_in(grid: [Cells], column: Size) -> List<Span> {
  claim every span in result { fits(span, grid) }
  claim are_apart(result) and every span in result { span.column == column }
  claim every row in 0..grid.size {
    if cell_at(grid[row], column) is not none {
      any span in result { span.covers(row, column) }
    }
  }

  var spans = List<Span>(), row = 0
  while row < grid.size {
    first_row = row
    row += 1
    safeguard = cell_at(grid[first_row], column) else continue
    while row < grid.size and cell_at(grid[row], column) == safeguard { row += 1 }
    spans.push(Span { safeguard, column, first_row, last_row: row - 1 })
  }

  spans
}

fn cell_at(cells: Cells, column: Size) -> SafeguardId? {
  if column < cells.size { cells[column] } else { none }
}
