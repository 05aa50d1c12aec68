import random
import ./plan { SafeguardId }
import ./testing/model { most_shared, shared_by_neighbors }
import ./testing/samples { Rows, ids_of, paths_of }

fn order_of(rows: [List<SafeguardId>], top_count: Size = 0) -> Text {
  arrange(paths_of(rows), top_count).map(path => path.name).join(" ")
}

// Tries every order of paths[from..].
fn most_in_any_order(edit paths: List<RiskPath>, from: Int) -> Int {
  if from == paths.size { return shared_by_neighbors(paths) }
  var most = 0
  for at in from..paths.size {
    paths.swap(from, at)
    most = max(most, most_in_any_order(edit paths, from + 1))
    paths.swap(from, at)
  }

  most
}

test "paths that share safeguards become neighbors" {
  expect order_of([[1], [2], [1], [2]]) == "0 2 1 3"
  expect order_of([[1, 2], [1], [2]]) == "1 0 2"
}

test "the given order stays if no other is better" {
  count = each(0, 1, 5, 16, 17, 40)
  paths = paths_of(List.filled_by(count, at => List.filled(1, Size(at / 2))))
  expect arrange(paths) == paths
}

test "no order of a few paths shares more" (rows: Rows) {
  var paths = paths_of(rows.map(ids_of))
  found = shared_by_neighbors(arrange(paths))
  expect found == most_in_any_order(edit paths, 0)
}

// The same for more paths, by finding the best order of each set of them that ends in each one.
fn most_by_sets(paths: [RiskPath], top_count: Int = 0) -> Int {
  // A large bonus for neighbors that are both on top, or both not, keeps those two parts apart.
  bonus = 1000
  shared = List.filled_by(paths.size, a => List.filled_by(paths.size, b => {
    saved = most_shared(paths[a].safeguards, paths[b].safeguards)
    if (a < top_count) == (b < top_count) { saved + bonus } else { saved }
  }))

  var best = List.filled(1 << paths.size, List.filled(paths.size, 0))
  for set in 1..best.size {
    members = List.filled_by(paths.size, at => at).filter(at => ((set >> at) & 1) == 1)
    for last in members {
      for before in members {
        if before == last { continue }
        best[set][last] =
          max(best[set][last], best[set - (1 << last)][before] + shared[before][last])
      }
    }
  }

  (best[best.size - 1].max() else 0) % bonus
}

fn tangled_paths(count: Int, seed: u32) -> List<RiskPath> {
  var rng = random.new(seed)
  paths_of(List.filled_by(count, _ => List.filled_by(4, _ => Size(rng.below(10)))))
}

test "no order of 7 to 10 paths shares more" (seed: u32) {
  paths = tangled_paths(7 + Int(seed % 4), seed)
  expect shared_by_neighbors(arrange(paths)) == most_by_sets(paths)
}

// The search that's for many paths would miss the best order of these.
test "no order of 16 paths shares more" {
  paths = tangled_paths(16, 0)
  expect shared_by_neighbors(arrange(paths)) == most_by_sets(paths)
}

test "paths with no safeguards don't split the boxes of the others" {
  rows: List<List<SafeguardId>> = [[3, 4], [1, 3, 5], [1, 2], [1], [0], [0, 2]]
  bare = List.filled(each(0, 10, 11), List<SafeguardId>())
  expect shared_by_neighbors(arrange(paths_of(rows + bare))) == 5  // One box for each safeguard.
}

test "a few related paths get their best order, however many others there are" (seed: u32) {
  var rng = random.stream(seed, 1)

  // Each family has ten safeguards of its own. The first may be too large for the exact search.
  families = List.filled_by(rng.between(2, 5), family => {
    count = if family == 0 { rng.between(1, 25) } else { rng.between(1, 7) }
    tangled_paths(count, u32(rng.below(1_000_000))).map(path => RiskPath {
      name: "{family}",
      safeguards: path.safeguards.map(id => Size(id + 10 * family)),
    })
  })

  var mixed = families.flat_map(family => family)
  rng.shuffle(edit mixed)
  runs =
    arrange(mixed).chunks_by(path => path.name).map(run => (run[0].name, shared_by_neighbors(run)))
  for family in families[1..] {
    expect runs.filter(run => run.0 == family[0].name).sum(run => run.1) == most_by_sets(family)
  }
}

test "paths only move if that saves a box" (seed: u32) {
  once = arrange(tangled_paths(each(3, 8, 17, 25), seed))
  again = arrange(once)
  expect again == once or shared_by_neighbors(again) > shared_by_neighbors(once)
}

test "a shuffled chain is put together again, by either search" {
  count = each(16, 17, 200)
  var paths = paths_of(List.filled_by(count, at => List.filled_by(2, step => Size(at + step))))
  var rng = random.new(1)
  rng.shuffle(edit paths)
  expect shared_by_neighbors(arrange(paths)) == count - 1
}

test "a stretch is reversed if that saves a box" {
  savings = Savings(paths_of([[1], [2], [1], [2]]))
  var order: List<Int> = [0, 1, 2, 3]
  while reverse_stretches(edit order, savings) {}
  expect savings.along(order) == 2
}

test "the search of many paths lists each once, and never does worse than the given order" (
  seed: u32,
) {
  var rng = random.new(seed)
  count = rng.between(17, 30)
  paths = paths_of(List.filled_by(count, _ => List.filled_by(3, _ => Size(rng.below(12)))))
  expect good_order(Savings(paths)).sorted() == List.filled_by(count, at => at)
  once = arrange(paths)
  expect shared_by_neighbors(once) >= shared_by_neighbors(paths)
  expect shared_by_neighbors(arrange(once)) >= shared_by_neighbors(once)
}

test "the search of many paths leaves no stretch that would be better reversed" (seed: u32) {
  paths = tangled_paths(20, seed)
  savings = Savings(paths)
  order = good_order(savings)
  for top in 0..order.size {
    for end in top + 2..=order.size {
      var changed = copy order
      changed[top..end].reverse()
      expect savings.along(changed) <= savings.along(order)
    }
  }
}

// The tests below keep the first few paths on top.

test "the top paths stay on top even if that takes a box, and share with the first path below" {
  rows: List<List<SafeguardId>> = [[1], [2], [1, 3], [2, 4], [3]]
  expect order_of(rows) == "0 2 4 1 3"
  expect order_of(rows, 2) == "0 1 3 2 4"  // "1 0 2 4 3" is as good, but starts later in the plan.
  expect order_of([[1], [2], [1]], 2) == "1 0 2"
}

// Every order of these positions, starting with those that put earlier ones first.
fn every_order(positions: [Int]) -> List<List<Int>> {
  if positions.is_empty() { return [[]] }
  positions.flat_map(first => {
    every_order(positions.filter(at => at != first)).map(rest => List.filled(1, first) + rest)
  })
}

test "of the best orders that keep the top paths on top, it takes the earliest" (rows: Rows) {
  paths = paths_of(rows.map(ids_of))
  orders = every_order(List.filled_by(paths.size, at => at))
    .map(order => (-shared_by_neighbors(order.map(at => paths[at])), order))
    .sorted()
  for top_count in 0..=paths.size {
    (_, best) = orders.first_where(((_, order)) => order[..top_count].all(at => at < top_count))
      else panic("the given order is one of them")
    expect arrange(paths, top_count) == best.map(at => paths[at])
  }
}

test "keeping every path on top is the same as keeping none" (seed: u32) {
  paths = tangled_paths(each(0, 7, 17, 25), seed)
  expect arrange(paths, paths.size) == arrange(paths)
}

test "many paths keep the top ones on top, and only move if that saves a box" (seed: u32) {
  var rng = random.stream(seed, 1)
  paths = tangled_paths(rng.between(17, 40), seed)
  top_count = Size(rng.between(1, paths.size - 1))
  once = arrange(paths, top_count)
  expect once[..top_count].all(path => paths[..top_count].has(path))
  for (before, after) in [(paths, once), (once, arrange(once, top_count))] {
    expect after == before or shared_by_neighbors(after) > shared_by_neighbors(before)
  }
}

test "no order of 16 paths that keeps the top ones on top shares more" {
  paths = tangled_paths(16, 0)
  expect shared_by_neighbors(arrange(paths, 7)) == most_by_sets(paths, 7)
}

test "a few related paths share the most that they can across the two parts, on any side" (
  seed: u32,
) {
  var rng = random.stream(seed, 1)

  // They're in up to three families, which compete for the place where the two parts meet.
  family_count = rng.between(1, 3)
  related = tangled_paths(rng.between(7, 10), seed).map(path => {
    family = rng.below(family_count)
    RiskPath { ..path, safeguards: path.safeguards.map(id => Size(id + 10 * family)) }
  })

  top_count = rng.between(0, related.size)
  bare = paths_of(List.filled(each(0, 12), List<SafeguardId>()))
  var upper = related[..top_count] + bare, lower = related[top_count..] + bare
  rng.shuffle(edit upper)
  rng.shuffle(edit lower)
  expect shared_by_neighbors(arrange(upper + lower, upper.size)) == most_by_sets(related, top_count)
}

test "a shuffled chain is put together again across the two parts" (seed: u32) {
  var rng = random.new(seed)
  count = rng.between(17, 60)
  top_count = Size(rng.between(1, count - 1))
  var paths = paths_of(List.filled_by(count, at => List.filled_by(2, step => Size(at + step))))
  rng.shuffle(edit paths[..top_count])
  rng.shuffle(edit paths[top_count..])
  expect shared_by_neighbors(arrange(paths, top_count)) == count - 1
}

test "two paths in the middle of a large family's parts are brought together" {
  var rows = List.filled_by(40, at => List.filled(1, Size(at / 20)))
  rows[7].push(2)
  rows[31].push(2)
  expect shared_by_neighbors(arrange(paths_of(rows), 20)) == 39  // One box for each safeguard.
}
