import ./testing/model { most_shared }
import ./testing/samples { Rows, ids_of, paths_of }

fn columns_of(rows: [List<SafeguardId>]) -> Text { "{assign(paths_of(rows))}" }

test "a shared safeguard waits for the longer path" {
  expect columns_of([[1, 2, 3], [3, 4], []]) == "[[0, 1, 2], [2, 3], []]"
  expect columns_of([[3, 4], [1, 2, 3]]) == "[[2, 3], [0, 1, 2]]"
}

test "a repeated safeguard lines up with itself where there's room" {
  expect columns_of([[1, 2], [3], [2]]) == "[[0, 1], [0], [1]]"
}

test "no column is added just to line up a repeat" {
  expect columns_of([[1, 2], [3], [2, 4]]) == "[[0, 1], [0], [0, 1]]"
}

test "columns rise along each row, and neighbors line up all that they can" (rows: Rows) {
  paths = paths_of(rows.map(ids_of))
  columns = assign(paths)
  for row, along in columns {
    expect along.size == rows[row].size
    for at in 1..along.size { expect along[at - 1] < along[at] }
    if row == 0 { continue }

    var lined_up = 0
    for at, column in along {
      above = columns[row - 1].find(column) else continue
      if rows[row - 1][above] == rows[row][at] { lined_up += 1 }
    }

    expect lined_up == most_shared(paths[row - 1].safeguards, paths[row].safeguards)
  }
}
