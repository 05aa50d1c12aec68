import ./testing/model { shared_by_neighbors }
import ./testing/samples { Rows, ids_of, paths_of }

fn box_count(rows: [List<SafeguardId>]) -> Int { Wing(paths_of(rows)).spans.size }

test "one box spans the paths that share a safeguard, and not the one that was between them" {
  expect Wing(paths_of([[1, 2], [3], [2]])).spans == [
    Span { safeguard: 1, column: 0, first_row: 0, last_row: 0 },
    Span { safeguard: 3, column: 0, first_row: 2, last_row: 2 },
    Span { safeguard: 2, column: 1, first_row: 0, last_row: 1 },
  ]
}

test "a safeguard is repeated if two paths disagree on the order" {
  expect box_count([[1, 2], [2, 1]]) == 3
}

test "a safeguard is repeated if its paths can't all be neighbors" {
  expect box_count([[1, 2], [2, 3], [1, 3]]) == 4
}

test "a wing may have no paths, or no safeguards" {
  expect Wing([]).column_count() == 0
  expect box_count([[], []]) == 0
}

test "the boxes across a row are its safeguards in order, and no box could be saved" (rows: Rows) {
  wing = Wing(paths_of(rows.map(ids_of)))
  for row, path in wing.rows {
    var met = List<SafeguardId>()
    for column in 0..wing.column_count() {
      here = wing.spans.filter(span => span.covers(row, column))
      expect here.size <= 1
      met.append(here.map(span => span.safeguard))
    }

    expect met == path.safeguards
  }

  expect wing.spans.size == rows.sum(row => row.size) - shared_by_neighbors(wing.rows)
}
