// Orders the paths of one side, so that neighbors share as many boxes as possible.
//
// Each link between neighbors saves one box, and links never conflict with those of other pairs. So
// the best order is the heaviest route through all the paths, as for a traveling salesman.
import graph { UnionFind }
import ./plan { RiskPath }
import ./sharing

// The exact search takes twice the time and memory for each further path.
const max_exact_paths = 16

// How many boxes each two paths would save by being neighbors.
type Savings { path_count: Size, by_pair: List<u32> }

fn Savings.new(paths: [RiskPath]) -> Savings {
  var by_pair = List.filled(paths.size * paths.size, u32(0))
  for a in 0..paths.size {
    for b in 0..a {
      saved = u32(sharing.links(paths[a].safeguards, paths[b].safeguards).size)
      by_pair[a * paths.size + b] = saved
      by_pair[b * paths.size + a] = saved
    }
  }

  Savings { path_count: paths.size, by_pair }
}

fn Savings.between(self, a: Int, b: Int) -> Int { @by_pair[a * @path_count + b] }

// The savings of just these paths, which are numbered by their positions in `members`.
fn Savings.among(self, members: [Int]) -> Savings {
  by_pair = members.flat_map(a => members.map(b => u32(@between(a, b))))
  Savings { path_count: members.size, by_pair }
}

// The different amounts that some pair saves, from the least to the most.
fn Savings.amounts(self) -> List<Int> {
  var amounts = Set<Int>()
  for saved in @by_pair {
    if saved > 0 { amounts.add(saved) }
  }

  amounts.keys().sorted()
}

fn Savings.along(self, order: [Int]) -> Int {
  var total = 0
  for at in 1..order.size { total += @between(order[at - 1], order[at]) }
  total
}

// The first `top_count` paths stay above the rest.
pub fn arrange(paths: [RiskPath], top_count: Size = 0) -> List<RiskPath> {
  // No path is lost or repeated, and none leaves its part.
  claim is_permutation(result, paths)
  claim is_permutation(result[..top_count], paths[..top_count])
  claim is_permutation(result[top_count..], paths[top_count..])

  order = choose_order(Savings(paths), top_count)
  reordered(paths[..top_count], order[..top_count])
    + reordered(paths[top_count..], order[top_count..].map(at => at - top_count))
}

fn choose_order(savings: Savings, top_count: Int) -> List<Int> {
  if savings.path_count <= max_exact_paths { return best_order(savings, top_count) }
  if 0 < top_count < savings.path_count { return good_split_order(savings, top_count) }

  rough = good_order(savings)
  refined = by_family(rough, savings)
  if savings.along(refined) > savings.along(rough) { refined } else { rough }
}

// Orders just these paths, as if there were no others.
fn order_among(savings: Savings, members: [Int], top_count: Int = 0) -> List<Int> {
  choose_order(savings.among(members), top_count).map(at => members[at])
}

// Puts paths[order[0]] first, and so on.
fn reordered(paths: [RiskPath], order: [Int]) -> List<RiskPath> {
  require order.sorted() == List.filled_by(paths.size, at => at)
  claim is_permutation(result, paths)

  var rows = copy paths, origins = List.filled_by(paths.size, at => at)
  for row, wanted in order {
    at = origins.find(wanted) else panic("an order only holds the positions of paths")
    rows.swap(row, at)
    origins.swap(row, at)
  }

  rows
}

// The Held-Karp search. Of the best orders, it returns the one that puts earlier paths first.
fn best_order(savings: Savings, top_count: Int) -> List<Int> {
  count = savings.path_count
  everything = (1 << count) - 1

  // With the set `placed` in rows, one bit for each path, and `last` the lowest of them,
  // ahead[last][placed] is the most that the rows below can still save.
  var ahead = List.filled(count, List.filled(everything + 1, 0))
  for placed in reverse 0..everything {
    for next in 0..candidate_count(placed, top_count, count) {
      if has_bit(placed, next) { continue }
      after_next = ahead[next][with_bit(placed, next)]
      for last in 0..count {
        ahead[last][placed] = max(ahead[last][placed], savings.between(last, next) + after_next)
      }
    }
  }

  var order = List<Int>(), waiting = List.filled_by(count, path => path), placed = 0
  while not waiting.is_empty() {
    candidates = waiting.filter(next => next < candidate_count(placed, top_count, count))
    totals = candidates.map(next => {
      savings.beside(order, order.size - 1, next) + ahead[next][with_bit(placed, next)]
    })

    // The candidates are the first of those waiting, so they have the same positions.
    next = waiting.remove(totals.find_max_by(total => total) else panic("a path is waiting"))
    order.push(next)
    placed = with_bit(placed, next)
  }

  order
}

// The next row goes to one of the first so many paths: the top ones, until they're all placed.
fn candidate_count(placed: Int, top_count: Int, count: Int) -> Int {
  top = (1 << top_count) - 1
  if (placed & top) == top { count } else { top_count }
}

fn has_bit(set: Int, bit: Int) -> Bool { (set & (1 << bit)) != 0 }
fn with_bit(set: Int, bit: Int) -> Int { set | (1 << bit) }

// What `path` would save beside order[at], which is nothing if that's off either end.
fn Savings.beside(self, order: [Int], at: Int, path: Int) -> Int {
  if order.get(at) is some(neighbor) { @between(neighbor, path) } else { 0 }
}

// Paths that share safeguards, directly or through others, are a family, and save nothing beside
// any other path. Each family's members are listed as they come in `order`.
fn families_in(order: [Int], savings: Savings) -> List<List<Int>> {
  var families = UnionFind.new()
  for a in 0..savings.path_count {
    for b in 0..a {
      if savings.between(a, b) > 0 { _ = families.union(a, b) }
    }
  }

  order.group_by(path => families.find(path)).values()
}

// Puts each family together, in its best order if it's small enough to search.
fn by_family(order: [Int], savings: Savings) -> List<Int> {
  families_in(order, savings).flat_map(members => {
    if members.size > max_exact_paths { members } else { order_among(savings, members) }
  })
}

// An order that's at least as good as the given one, though it may not be the best.
fn good_order(savings: Savings) -> List<Int> {
  given = List.filled_by(savings.path_count, path => path)
  greedy = greedy_order(savings)
  var order = if savings.along(greedy) > savings.along(given) { greedy } else { given }
  while reverse_stretches(edit order, savings) {}
  order
}

// Joins the paths into chains, starting with the pairs that save most, and lists each chain.
fn greedy_order(savings: Savings) -> List<Int> {
  var neighbors = List.filled(savings.path_count, List<Int>()), chains = UnionFind.new()
  for saved in reverse savings.amounts() {
    for a in 0..savings.path_count {
      for b in a + 1..savings.path_count {
        are_ends = neighbors[a].size < 2 and neighbors[b].size < 2
        if are_ends and savings.between(a, b) == saved and chains.union(a, b) {
          neighbors[a].push(b)
          neighbors[b].push(a)
        }
      }
    }
  }

  var listed = Set<Int>()
  for start in 0..savings.path_count {
    if neighbors[start].size == 2 { continue }
    var path = start
    while listed.add(path) {
      path = neighbors[path].first_where(next => not listed.has(next)) else break
    }
  }

  listed.keys()
}

// Reverses each stretch of rows that saves more that way up (2-opt), and says whether any did.
fn reverse_stretches(edit order: List<Int>, savings: Savings) -> Bool {
  var has_improved = false
  for top in 0..order.size {
    for bottom in top + 1..order.size {
      (first, last) = (order[top], order[bottom])
      as_is = savings.beside(order, top - 1, first) + savings.beside(order, bottom + 1, last)
      reversed = savings.beside(order, top - 1, last) + savings.beside(order, bottom + 1, first)
      if reversed > as_is {
        order[top..bottom + 1].reverse()
        has_improved = true
      }
    }
  }

  has_improved
}

// A good order of many paths, in which the first `top_count` stay above the rest. It's the best
// one if no family is too large to search.
fn good_split_order(savings: Savings, top_count: Int) -> List<Int> {
  given = List.filled_by(savings.path_count, path => path)
  upper = order_among(savings, given[..top_count])
  lower = order_among(savings, given[top_count..])
  var orders: List<List<Int>> = [given, upper + lower, turned_to_meet(upper, lower, savings)]

  // Only one family can share boxes where the two parts meet, so each small one is tried there.
  for members in families_in(given, savings) {
    upper_count = members.count(path => path < top_count)
    if not 0 < upper_count < members.size <= max_exact_paths { continue }
    orders.push(
      upper.filter(path => not members.has(path))
        + order_among(savings, members, upper_count)
        + lower.filter(path => not members.has(path))
    )
  }

  orders.max_by(order => savings.along(order)) else panic("the given order is one of them")
}

// Puts `upper` above `lower`, with each one turned so that the best two paths meet.
fn turned_to_meet(upper: [Int], lower: [Int], savings: Savings) -> List<Int> {
  upward = upper.reversed()
  above = List.filled_by(upward.size, at => savings.along(starting_at(upward, at, savings)))
  below = List.filled_by(lower.size, at => savings.along(starting_at(lower, at, savings)))
  var best = (0, 0), most = -1
  for a in 0..upward.size {
    for b in 0..lower.size {
      saved = above[a] + savings.between(upward[a], lower[b]) + below[b]
      if saved > most {
        best = (a, b)
        most = saved
      }
    }
  }

  starting_at(upward, best.0, savings).reversed() + starting_at(lower, best.1, savings)
}

// Takes the order as a ring, and goes around from order[at] in whichever direction saves more.
fn starting_at(order: [Int], at: Int, savings: Savings) -> List<Int> {
  forward = order[at..] + order[..at]
  var backward = copy forward
  backward[1..].reverse()
  if savings.along(backward) > savings.along(forward) { backward } else { forward }
}
