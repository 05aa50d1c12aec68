// Puts the whole picture together as an SVG document.
import markup
import ./card { Block, Card, width_for_blocks }
import ./direction
import ./flagged_first { Layout }
import ./flags { flagged_count, summary }
import ./geometry { Rect, Side }
import ./key { draw_key }
import ./lettering
import ./losses { Losses }
import ./palette
import ./plan { Plan, RiskPath }
import ./wing { Wing }
import ./wing_picture { draw_wing }

const margin = 44
const gap = 16  // Between the bow tie and what's above and below it.

pub data Picture {
  svg: Text,
  held_back: List<Side>,  // The sides whose flagged paths were wanted on top, but aren't.
}

pub fn draw(plan: Plan, is_flagged_first: Bool = false) -> Picture {
  losses = Losses(plan)
  event = event_card(plan.event)
  knot_radius = (event.width.pow(2) + event.height.pow(2)).isqrt() / 2 + 14
  cause_layout = layout_for(losses, plan.causes, is_flagged_first)
  consequence_layout = layout_for(losses, plan.consequences, is_flagged_first)
  causes = draw_wing(losses, cause_layout.wing, :causes, knot_radius)
  consequences = draw_wing(losses, consequence_layout.wing, :consequences, knot_radius)

  left = causes.frame.outer_x()
  width = consequences.frame.outer_x() - left
  reach = max(causes.frame.outer_reach(), consequences.frame.outer_reach())
  half_height = max(reach, knot_radius) + gap
  header = header_card(losses, width)
  top = -half_height - header.height
  key = draw_key(losses, left, half_height, width)

  content = Rect { left, top, width, height: half_height + key.height - top }
  svg = document(plan.event, content, [
    header.draw(left, top),
    causes.markup,
    consequences.markup,
    draw_knot(event, knot_radius),
    key.markup,
  ])

  var held_back = List<Side>()
  if cause_layout.is_held_back { held_back.push(:causes) }
  if consequence_layout.is_held_back { held_back.push(:consequences) }
  Picture { svg, held_back }
}

fn layout_for(losses: Losses, paths: [RiskPath], is_flagged_first: Bool) -> Layout {
  if is_flagged_first { flagged_first.lay_out(losses, paths) } else { Layout { wing: Wing(paths) } }
}

// A long event gets longer lines, so that it still suits a circle.
fn event_card(event: Str) -> Card {
  style = lettering.Style.heading
  area = style.width_of(event) * style.line_height()
  blocks = [Block.text(event, style, palette.paper)]
  Card(blocks, width_for_blocks(blocks, max(120, area.isqrt())), :center)
}

fn draw_knot(event: Card, radius: Int) -> Html {
  circle: Html =
    "<circle r='{radius}' fill='{palette.knot}' stroke='{palette.paper}' stroke-width='4'/>"
  "<g class='event'>{circle}{event.draw_centered(0, 0)}</g>\n"
}

fn header_card(losses: Losses, width: Int) -> Card {
  var blocks = List<Block>()
  if losses.plan.title is some(title) { blocks.push(Block.text(title, :title, palette.ink)) }
  color = if flagged_count(losses) > 0 { palette.alarm } else { palette.faint_ink }
  blocks.push(Block.text(summary(losses), :heading, color))
  Card(blocks, width, :center)
}

fn document(event: Str, content: Rect, parts: [Html]) -> Text {
  (left, top) = (content.left - margin, content.top - margin)
  (width, height) = (content.width + 2 * margin, content.height + 2 * margin)
  svg: Html = """
    <svg xmlns='http://www.w3.org/2000/svg' viewBox='{left} {top} {width} {height}'
      width='{width}' height='{height}' font-family='{lettering.font_family}'>
    <title>Bow tie risk diagram: {direction.mark(event)}</title>
    <rect x='{left}' y='{top}' width='{width}' height='{height}' fill='{palette.paper}'/>
    {Html.join(parts)}</svg>

    """
  svg.xml()
}
