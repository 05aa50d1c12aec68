// Chooses a column for each safeguard of each path, once the paths are in rows.
import graph { Graph }
import ./plan { RiskPath, SafeguardId }
import ./sharing

// A safeguard on one row, or on several that are linked, which has to stand in one column.
type Group {
  safeguard: SafeguardId,
  followers: List<Int> = [],  // The groups that come next along its rows.
  column: Size = 0,
}

// Returns rising columns for each row, in which linked safeguards line up.
pub fn assign(rows: [RiskPath]) -> List<List<Size>> {
  var groups = List<Group>()
  groups_by_row = gather(rows, edit groups)

  // A cycle would have to come back to a row further left than it started, by links that cross.
  right_to_left = Graph.of_lists(groups.map(group => group.followers)).reverse_toposort() catch _ {
    panic("links don't cross, so no group follows itself")
  }

  pack_left(edit groups, right_to_left)
  align_repeats(edit groups, right_to_left)
  groups_by_row.map(row => row.map(at => groups[at].column))
}

// Makes the groups, and returns those along each row.
fn gather(rows: [RiskPath], edit groups: List<Group>) -> List<List<Int>> {
  var groups_by_row = List<List<Int>>()
  for row, path in rows {
    links = if row == 0 { [] } else { sharing.links(rows[row - 1].safeguards, path.safeguards) }
    var along = List<Int>()
    for position, safeguard in path.safeguards {
      if links.first_where(link => link.lower == position) is some(link) {
        along.push(groups_by_row[row - 1][link.upper])
      } else {
        along.push(groups.size)
        groups.push(Group { safeguard })
      }
    }

    for at in 1..along.size { groups[along[at - 1]].followers.push(along[at]) }
    groups_by_row.push(along)
  }

  groups_by_row
}

// Puts each group as far left as it can go, which takes the fewest columns for these links.
fn pack_left(edit groups: [Group], right_to_left: [u32]) {
  for at in reverse right_to_left {
    for follower in copy groups[at].followers {
      groups[follower].column = max(groups[follower].column, groups[at].column + 1)
    }
  }
}

// Slides each repeat of a safeguard into the column of its rightmost one, if nothing is in the way.
fn align_repeats(edit groups: [Group], right_to_left: [u32]) {
  var rightmost = Map<SafeguardId, Size>()
  for group in groups {
    edit column = rightmost.get_or_insert(group.safeguard, 0)
    column = max(column, group.column)
  }

  for at in right_to_left {
    target = rightmost.get(groups[at].safeguard) else panic("every group was counted")
    if groups[at].followers.all(follower => target < groups[follower].column) {
      groups[at].column = target
    }
  }
}
