// Decides the layout of a side for --flagged-first: its flagged paths are lifted to the top, unless
// that takes more boxes than the listed order.
import ./flags { is_flagged, should_be_flagged }
import ./losses { Losses }
import ./plan { Plan, RiskPath }
import ./wing { Wing }

pub data Layout {
  wing: Wing,
  is_held_back: Bool = false,  // Its flagged paths were wanted on top, but aren't.
}

pub fn lay_out(losses: Losses, paths: [RiskPath]) -> Layout {
  // Each path still has one row, with just the safeguards that it had.
  claim is_permutation(result.wing.rows, paths)

  // The flagged paths are on top, unless that takes more boxes than the listed order.
  claim if lifted_wing(losses, paths).spans.size <= Wing.in_order(paths).spans.size {
    has_flagged_on_top(result.wing.rows, losses.plan)
  }

  // The option never costs a box over the listed order: if it would, it changes nothing.
  claim result.wing.spans.size <= Wing.in_order(paths).spans.size or result.wing == Wing(paths)

  // A side is said to be held back just when a flagged path is left below an unflagged one.
  claim result.is_held_back == not has_flagged_on_top(result.wing.rows, losses.plan)

  lifted = lifted_wing(losses, paths)
  if lifted.spans.size <= Wing.in_order(paths).spans.size { return Layout { wing: lifted } }

  // The search of many paths isn't exact, so the usual layout may have the flagged ones on top all
  // the same, in an order that lifting missed. Then there's nothing to tell the user.
  usual = Wing(paths)
  are_on_top = usual.rows.map(path => not is_flagged(path, losses)).is_sorted()
  Layout { wing: usual, is_held_back: not are_on_top }
}

// The best layout that's found with the flagged paths on top.
fn lifted_wing(losses: Losses, paths: [RiskPath]) -> Wing {
  claim is_permutation(result.rows, paths)
  claim has_flagged_on_top(result.rows, losses.plan)

  flagged = paths.filter(path => is_flagged(path, losses))
  others = paths.filter(path => not is_flagged(path, losses))
  Wing(flagged + others, top_count: flagged.size)
}

// Going down from the top, nobody misses a flag by stopping at the first unflagged path.
spec fn has_flagged_on_top(rows: [RiskPath], plan: Plan) -> Bool {
  every lower in 0..rows.size {
    every upper in 0..lower {
      if should_be_flagged(rows[lower], plan) { should_be_flagged(rows[upper], plan) }
    }
  }
}
