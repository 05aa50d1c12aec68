// Finds the safeguards that two neighboring paths can share a box for.
import ./plan { SafeguardId }

part sharing_rules

// A safeguard's position along the upper path, and the same one's along the lower.
pub data Link { upper: Size, lower: Size }

// Returns as many links as can be made without two of them crossing, which would put one path's
// safeguards out of order. That's a longest common subsequence.
pub fn links(upper: [SafeguardId], lower: [SafeguardId]) -> List<Link> {
  claim can_link(upper, lower, result)
  claim result.size == most_links(upper, lower, 0, 0)

  // Most pairs in a large plan have nothing in common, and don't need the table.
  if not upper.any(id => lower.has(id)) {
    proof none_without_a_match(upper, lower, 0, 0)
    return []
  }

  // most[i][j] is how many links upper[i..] and lower[j..] can have.
  var most = List.filled(upper.size + 1, List.filled(lower.size + 1, 0))
  for i in reverse 0..upper.size {
    for j in reverse 0..lower.size {
      invariant is_filled(most, upper, lower, i, j)

      proof adds_at_most_one(upper, lower, i + 1, j)
      proof adds_at_most_one(upper, lower, i, j + 1)
      most[i][j] = if upper[i] == lower[j] {
        most[i + 1][j + 1] + 1
      } else {
        max(most[i + 1][j], most[i][j + 1])
      }
    }
  }

  var found = List<Link>(), i = 0, j = 0
  while i < upper.size and j < lower.size {
    invariant found.size + most_links(upper, lower, i, j) == most_links(upper, lower, 0, 0)
    invariant can_link(upper, lower, found)
      and every link in found { link.upper < i and link.lower < j }

    proof adds_at_most_one(upper, lower, i + 1, j)
    proof adds_at_most_one(upper, lower, i, j + 1)
    if upper[i] == lower[j] {
      found.push(Link { upper: i, lower: j })
      i += 1
      j += 1
    } else if most[i + 1][j] >= most[i][j + 1] {
      i += 1
    } else {
      j += 1
    }
  }

  found
}
