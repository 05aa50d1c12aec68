// Draws one side of the bow tie: its cloth, its paths and the boxes across them.
import markup
import ./card { Block, Card, width_for_blocks }
import ./flags { flag_for, is_flagged }
import ./geometry { Frame, Rect, Side, Widths }
import ./lettering { Style }
import ./losses { Losses }
import ./palette
import ./plan { RiskPath, SafeguardId, number_of }
import ./wing { Wing }

const padding = 10
const band_height = 20  // The dark top of a box, which has its number.
const min_row_height = 52

pub data WingPicture { frame: Frame, markup: Html }

pub fn draw_wing(losses: Losses, wing: Wing, side: Side, knot_radius: Int) -> WingPicture {
  (caption, cloth, trim) = match side {
    :causes => ("Causes", palette.cause_cloth, palette.cause_trim)
    :consequences => ("Consequences", palette.consequence_cloth, palette.consequence_trim)
  }

  widths = widths_for(losses, wing)
  row_heights = wing.rows.map(path => row_height(losses, path, widths))
  frame = Frame(side, row_heights, wing.column_count(), knot_radius, widths)

  var markup = draw_cloth(frame, cloth)
  markup.add(draw_note(caption, :heading, frame, -frame.inner_reach() - padding, trim))
  if wing.rows.is_empty() { markup.add(draw_note("None listed", :body, frame, 0, trim)) }
  for row, path in wing.rows { markup.add(draw_path(losses, path, frame, row, trim)) }
  for span in wing.spans {
    markup.add(draw_box(losses, span.safeguard, frame.box(span), trim))
  }

  WingPicture { frame, markup }
}

// Labels and boxes have their usual widths, unless an ordinary word needs more.
fn widths_for(losses: Losses, wing: Wing) -> Widths {
  var widths = Widths {}
  for path in wing.rows {
    widths.label = padded_width(label_blocks(losses, path), widths.label)
  }

  for span in wing.spans {
    widths.box = padded_width(box_blocks(losses, span.safeguard), widths.box)
  }

  widths
}

fn padded_width(blocks: [Block], min_width: Int) -> Int {
  width_for_blocks(blocks, min_width - 2 * padding) + 2 * padding
}

fn row_height(losses: Losses, path: RiskPath, widths: Widths) -> Int {
  // The row has room for all that's in its label, and in each of its boxes.
  claim result >= label_card(losses, path, widths.label).height + 2 * padding
  claim every id in path.safeguards {
    result >= band_height + box_card(losses, id, widths.box).height + 2 * padding
  }

  var tallest = label_card(losses, path, widths.label).height
  for id in path.safeguards {
    tallest = max(tallest, band_height + box_card(losses, id, widths.box).height)
  }

  max(tallest + 2 * padding, min_row_height)
}

fn label_card(losses: Losses, path: RiskPath, width: Int) -> Card {
  Card(label_blocks(losses, path), width - 2 * padding)
}

fn label_blocks(losses: Losses, path: RiskPath) -> List<Block> {
  name = Block.text(path.name, :name, palette.paper)
  match flag_for(path, losses) {
    none => [name]
    some(:no_safeguards) => [name, Block.text("No safeguards", :small, palette.paper)]
    some(:all_rely_on(services)) => [
      name,
      Block.text("Every safeguard relies on", :small, palette.paper),
      Block.tags(losses.plan, services),
    ]
  }
}

fn box_card(losses: Losses, id: SafeguardId, width: Int) -> Card {
  Card(box_blocks(losses, id), width - 2 * padding)
}

fn box_blocks(losses: Losses, id: SafeguardId) -> List<Block> {
  safeguard = losses.plan.safeguards[id]
  var blocks: List<Block> = [
    Block.text(safeguard.name, :body, palette.ink),
    Block.tags(losses.plan, safeguard.relies_on),
  ]
  for group in safeguard.any_of { blocks.push(Block.group(losses.plan, group)) }
  blocks.push(Block.dashed_tags(losses.plan, losses.disabling_indirectly(id)))
  blocks
}

// The outline leaves the knot, clears the rows, and flares to a rounded outer edge.
fn draw_cloth(frame: Frame, color: Str) -> Html {
  (inner, outer) = (frame.inner_x(), frame.outer_x())
  (near, far) = (frame.inner_reach(), frame.outer_reach())
  (bend, bulge) = (inner / 2, outer + frame.side.sign * geometry.rim)
  outline = "M0 -20C{bend} -20 {bend} {12 - near} {inner} {-near}L{outer} {-far}"
    + "C{bulge} {-far} {bulge} {far} {outer} {far}"
    + "L{inner} {near}C{bend} {near - 12} {bend} 20 0 20Z"
  "<path d='{outline}' fill='{color}'/>\n"
}

// Writes on the cloth, in the column of labels.
fn draw_note(text: Str, style: Style, frame: Frame, y: Int, color: Str) -> Html {
  card = Card([Block.text(text, style, color)], frame.widths.label, :center)
  x = frame.outer_x() - frame.side.sign * (geometry.rim + frame.widths.label / 2)
  card.draw_centered(x, y)
}

// Draws the line from the label to the knot, and the label over it.
fn draw_path(losses: Losses, path: RiskPath, frame: Frame, row: Int, trim: Str) -> Html {
  label = frame.label(row)
  (x, y) = (label.center_x(), label.center_y())
  bend = frame.inner_x() / 2
  route = "M{x} {y}H{frame.inner_x()}C{bend} {y} {bend} 0 0 0"
  has_flag = is_flagged(path, losses)
  (fill, stroke, thickness) = if has_flag {
    (palette.alarm, palette.alarm, 4)
  } else {
    (trim, palette.line, 2)
  }

  var parts: List<Html> = [
    "<path d='{route}' fill='none' stroke='{stroke}' stroke-width='{thickness}'/>",
    rounded(label, fill, fill),
    label_card(losses, path, label.width).draw_centered(x, y),
  ]
  if has_flag { parts.push(draw_flag(label.right(), label.top)) }
  "<g class='path'>{parts}</g>\n"
}

fn draw_flag(x: Int, y: Int) -> Html {
  """
    <g class='flag' transform='translate({x} {y})' stroke='{palette.alarm}' stroke-width='2'>
    <circle r='13' fill='{palette.paper}'/>
    <path d='M-4 8V-7L7 -3L-4 1Z' fill='{palette.alarm}' stroke-linejoin='round'/></g>
    """
}

fn draw_box(losses: Losses, id: SafeguardId, box: Rect, trim: Str) -> Html {
  band = Rect { ..box, height: band_height }
  number = Card([Block.text("{number_of(id)}", :name, palette.paper)], box.width, :center)
  parts: List<Html> = [
    rounded(box, palette.paper, trim),
    rounded(band, trim, trim),
    number.draw_centered(band.center_x(), band.center_y()),
    box_card(losses, id, box.width).draw_centered(box.center_x(), box.center_y() + band_height / 2),
  ]
  "<g class='safeguard'>{parts}</g>\n"
}

fn rounded(rect: Rect, fill: Str, edge: Str) -> Html {
  Rect { left, top, width, height } = rect
  """
    <rect x='{left}' y='{top}' width='{width}' height='{height}' rx='6'
      fill='{fill}' stroke='{edge}' stroke-width='1.5'/>
    """
}
