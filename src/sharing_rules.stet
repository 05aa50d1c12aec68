// What the claims about links mean, and the lemmas that prove them.
part of sharing

// Whether the links join equal safeguards, and are in order along both paths, so that none cross.
spec fn can_link(upper: [SafeguardId], lower: [SafeguardId], chosen: [Link]) -> Bool {
  (every link in chosen {
    link.upper < upper.size and link.lower < lower.size and upper[link.upper] == lower[link.lower]
  })
    and every at in 1..chosen.size {
      chosen[at - 1].upper < chosen[at].upper and chosen[at - 1].lower < chosen[at].lower
    }
}

// How many links upper[i..] and lower[j..] can have, by trying every way.
spec fn most_links(upper: [SafeguardId], lower: [SafeguardId], i: Int, j: Int) -> Int {
  decreases upper.size - i + lower.size - j
  claim result >= 0

  if not (0 <= i < upper.size and 0 <= j < lower.size) { return 0 }
  skipping = max(most_links(upper, lower, i + 1, j), most_links(upper, lower, i, j + 1))
  if upper[i] == lower[j] {
    max(skipping, 1 + most_links(upper, lower, i + 1, j + 1))
  } else {
    skipping
  }
}

// One more safeguard on either path adds at most one link.
proof fn adds_at_most_one(upper: [SafeguardId], lower: [SafeguardId], i: Int, j: Int) {
  require 0 <= i <= upper.size, 0 <= j <= lower.size
  decreases upper.size - i + lower.size - j
  claim most_links(upper, lower, i, j) <= 1 + most_links(upper, lower, i + 1, j)
  claim most_links(upper, lower, i, j) <= 1 + most_links(upper, lower, i, j + 1)

  if i < upper.size and j < lower.size {
    adds_at_most_one(upper, lower, i + 1, j)
    adds_at_most_one(upper, lower, i, j + 1)
  }
}

proof fn none_without_a_match(upper: [SafeguardId], lower: [SafeguardId], i: Int, j: Int) {
  require every id in upper { not lower.has(id) }
  decreases upper.size - i + lower.size - j
  claim most_links(upper, lower, i, j) == 0

  if 0 <= i < upper.size and 0 <= j < lower.size {
    none_without_a_match(upper, lower, i + 1, j)
    none_without_a_match(upper, lower, i, j + 1)
  }
}

// Whether the table is right from most[row][column] on, and along its last column.
spec fn is_filled(
  most: [List<Int>],
  upper: [SafeguardId],
  lower: [SafeguardId],
  row: Int,
  column: Int,
) -> Bool {
  most.size == upper.size + 1 and every i in 0..most.size {
    most[i].size == lower.size + 1 and every j in 0..most[i].size {
      if i > row or (i == row and j >= column) or j == lower.size {
        most[i][j] == most_links(upper, lower, i, j)
      }
    }
  }
}
