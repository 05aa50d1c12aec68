import ./testing/model { most_shared }
import ./testing/samples { Row, ids_of }

test "links skip the safeguards that only one path has" {
  expect links([1, 2, 3], [0, 1, 3]) == [Link { upper: 0, lower: 1 }, Link { upper: 2, lower: 2 }]
}

test "of two safeguards in opposite orders, only one is shared" {
  expect links([1, 2], [2, 1]).size == 1
}

test "links join equal safeguards, never cross, and are as many as can be" (a: Row, b: Row) {
  found = links(ids_of(a), ids_of(b))
  expect found.size == most_shared(ids_of(a), ids_of(b))
  expect found.all(link => a[link.upper] == b[link.lower])
  for at in 1..found.size {
    expect found[at - 1].upper < found[at].upper and found[at - 1].lower < found[at].lower
  }
}
