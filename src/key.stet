// The key below the bow tie, which says what relies on each service and what losing it would do.
import markup
import ./card { Block, Card }
import ./impact { Impact, impacts_of }
import ./losses { Losses }
import ./palette
import ./plan { Plan, SafeguardId, number_of }

const entry_width = 290
const gap = 24

pub data KeyPicture { height: Int, markup: Html }

// Sets the entries in rows, centered in the given width.
pub fn draw_key(losses: Losses, left: Int, top: Int, width: Int) -> KeyPicture {
  entries = entries_for(losses)
  per_row = max(1, min(entries.size, (width + gap) / (entry_width + gap)))
  indent = (width + gap - per_row * (entry_width + gap)) / 2

  var markup: Html = "", height = 0
  for row in entries.chunks(per_row) {
    row_top = height + gap
    for at, entry in row {
      drawn = entry.draw(left + indent + at * (entry_width + gap), top + row_top)
      markup.add("<g class='key'>{drawn}</g>\n")
      height = max(height, row_top + entry.height)
    }
  }

  KeyPicture { height, markup }
}

fn entries_for(losses: Losses) -> List<Card> {
  plan = losses.plan
  used = Set.of(plan.paths().flat_map(path => path.safeguards))
  var entries = impacts_of(losses).map(impact => service_entry(plan, impact))
  if used.any(id => not losses.disabling_indirectly(id).is_empty()) { entries.push(dashed_entry()) }
  if used.size < plan.safeguards.size { entries.push(unused_entry(plan, used)) }
  entries
}

fn service_entry(plan: Plan, impact: Impact) -> Card {
  numbers = impact.disabled.map(id => "{number_of(id)}")
  disabled = match numbers {
    [] => "nothing"
    [number] => "safeguard {number}"
    else => "safeguards {numbers.join(", ")}"
  }

  var blocks: List<Block> = [Block.tags(plan, [impact.lost])]
  if impact.downed.is_empty() {
    blocks.push(Block.text("Losing it disables {disabled}", :body, palette.ink))
  } else {
    var parts = List<Text>()
    for id in impact.downed {
      parts.push(if parts.is_empty() { "Losing it takes down " } else { ", " })
      parts.push(plan.services[id].name)
    }

    blocks.push(Block.sentence(parts, :body, palette.ink))
    blocks.push(Block.text("and disables {disabled}", :body, palette.ink))
  }

  if impact.exposed_paths > 0 {
    paths = impact.exposed_paths.with_noun("path", "paths")
    blocks.push(Block.text("and leaves {paths} unprotected", :name, palette.alarm))
  }

  Card(blocks, entry_width)
}

fn dashed_entry() -> Card {
  meaning = "The safeguard relies on this service indirectly: losing it disables the safeguard too"
  Card([Block.dashed_sample("dashed tag"), Block.text(meaning, :body, palette.ink)], entry_width)
}

// A safeguard that's on no path has no box, and may have been left off by mistake.
fn unused_entry(plan: Plan, used: Set<SafeguardId>) -> Card {
  var blocks: List<Block> = [Block.text("On no path", :name, palette.ink)]
  for id, safeguard in plan.safeguards {
    if not used.has(id) {
      blocks.push(Block.sentence(["{number_of(id)}. ", safeguard.name], :body, palette.ink))
    }
  }

  Card(blocks, entry_width)
}
