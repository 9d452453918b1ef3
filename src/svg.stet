// Writes the picture as SVG: a header, and below it each shelf with its dates in the margin.
import markup
import time { Date }
import ./brackets { Period }
import ./figure { Arrow, Curve, Figure, Frame, Label, Point, Shapes, label_width }
import ./marks { Mark }
import ./measures { hook_length, label_height, onward_length, rule_rise }
import ./shelving { Layout }
import ./timeline { Phase, Timeline }
import ./traces { Query }

const margin = 24

// Text is written this far below a level, so that its middle is on that level.
const text_drop = 4

// The header is the title, then the legend's two lines and, for a trace, the key's two lines. Each
// `_y` is a line's baseline.
const line_spacing = 18
const paragraph_spacing = 24
const title_y = 44
const legend_y = title_y + paragraph_spacing
const key_y = legend_y + line_spacing + paragraph_spacing
const room_above_rule = 14
const header_height = legend_y + line_spacing + room_above_rule + rule_rise
const key_height = paragraph_spacing + line_spacing

// Each line of the key begins with a sample of a mark. The direct mark has round ends, which add
// half of its width in marks.svg to its length.
const sample_length = 37
const round_end = 3
const key_indent = sample_length + 11

// Left of the figures, a row has its date, room for a brace, and the start of its guide lines.
const date_width = 70
const brace_width = 8
const guide_lead = 26
const axis_width = date_width + brace_width + guide_lead

// An arrow's tail is a disk, and its tip stops just short of the middle of the taker's line.
const tail_radius = 4
const head_length = 11
const head_width = 10
const tip_gap = 2

// The header's own words need this much.
const least_width = 740

const style: Html = embed "style.svg"
const mark_style: Html = embed "marks.svg"

// style.svg has this many colors, which the lineages take in turn.
const color_count = 6

pub fn picture(
  title: Str,
  period: Period,
  take figures: List<Figure>,
  query: Query? = none,
) -> Text {
  top = if query is none { header_height } else { header_height + key_height }
  layout = Layout(figures, margin + axis_width, top)
  page(title, period, layout, query).xml()
}

// The page is wide enough for the shelves and for each line of the header.
fn page_width(title: Str, layout: Layout, query: Query?) -> Int {
  title_width = 2 * label_width(title)  // Its letters are twice as large as a name's.
  key_width = query.map(traced => key_indent + label_width(direct_meaning(traced))) else 0
  max(max(least_width, layout.right + margin), max(title_width, key_width) + 2 * margin)
}

// It takes the layout so that each shelf's memory is free again as soon as that has been written.
fn page(title: Str, period: Period, take layout: Layout, query: Query?) -> Html {
  (width, height) = (page_width(title, layout, query), layout.bottom)
  var parts = List<Html>(), frames = List<Frame>()
  if query is some(traced) { parts.push(key(traced)) }
  for shelf in take layout.shelves {
    parts.push(axis(shelf.rows, shelf.top, width))
    for placed in shelf.figures {
      shapes = placed.figure.shapes(shelf.rows, query)
      parts.push(lineage(shapes, placed.left, shelf.rows.bottom, placed.number % color_count))
      frames.extend(shapes.frames)
    }
  }

  styles: Html = if query is none { style } else { "{style}{mark_style}" }
  """
    <svg xmlns="http://www.w3.org/2000/svg" width="{width}" height="{height}" viewBox="0 0 {width} {height}">
    <title>{title}</title>
    {styles}<rect class="paper" width="{width}" height="{height}"/>
    {header(title, period, layout.figure_count, frames)}{parts}</svg>

    """
}

fn header(title: Str, period: Period, lineage_count: Int, frames: [Frame]) -> Html {
  lineages = lineage_count.with_noun("lineage", "lineages")
  brackets = frames.size.with_noun("bracket", "brackets")
  warning: Html = if frames.any(frame => frame.has_newcomer) {
    `<tspan class="warning"> A dashed bracket gains land that was in no municipality.</tspan>`
  } else {
    ""
  }

  """
    <text class="title" x="{margin}" y="{title_y}">{title}</text>
    <text class="legend" x="{margin}" y="{legend_y}">{lineages}, {brackets}. A bracket is a smallest group that covers the same land on {period.earlier} and {period.later}.</text>
    <text class="legend" x="{margin}" y="{legend_y + line_spacing}">An arrow is a transfer of land. The years aren't to scale.{warning}</text>

    """
}

fn direct_meaning(query: Query) -> Text {
  "{query.heading()}: these lines may hold its land, and are reached without any transfer."
}

// The legend's rows for a trace, each with a sample of its mark.
fn key(query: Query) -> Html {
  direct = key_line(:direct, round_end, key_y, direct_meaning(query))
  indirect = key_line(
    :through_transfers,
    0,
    key_y + line_spacing,
    "These lines and arrows may carry its land too, but are reached only through transfers.",
  )
  "{direct}{indirect}"
}

// The sample is shortened by `inset` at each end.
fn key_line(mark: Mark, inset: Int, y: Int, meaning: Str) -> Html {
  sample = "M{margin + inset} {y - text_drop}h{sample_length - 2 * inset}"
  """
    <path class="{line_class(mark)}" d="{sample}"/><text class="legend" x="{margin + key_indent}" y="{y}">{meaning}</text>

    """
}

table line_class(mark: Mark) -> Str {
  :unmarked          => "line"
  :through_transfers => "line indirect"
  :direct            => "line direct"
}

fn axis(rows: Timeline, top: Int, width: Int) -> Html {
  var parts = List<Html>()
  rule_y = top - rule_rise
  parts.push(
    "<line class='rule' x1='{margin}' x2='{width - margin}' y1='{rule_y}' y2='{rule_y}'/>\n"
  )
  var tiers = Map<(Date, Phase), List<Int>>()
  for slot, y in rows.levels { tiers.get_or_insert((slot.date, slot.phase), []).push(y) }
  for (date, phase), levels in tiers {
    if phase is not :afterward { parts.push(row(date, phase, levels, width)) }
  }

  Html.join(parts)
}

// The date is written once, and a brace ties any lower tiers to it.
fn row(date: Date, phase: Phase, levels: [Int], width: Int) -> Html {
  (left, top, bottom) = (margin + date_width + brace_width, levels[0], levels[levels.size - 1])
  kind = if phase is :earlier_date | :later_date { "compared" } else { "day" }
  lines = levels.map(y => guide(left, width - margin, y))
  brace: Html = if top < bottom {
    "<path d='M{left} {top}h{-brace_width}V{bottom}h{brace_width}'/>"
  } else {
    ""
  }

  """
    <g class="{kind}"><text x="{margin}" y="{top + text_drop}">{date}</text>{lines}{brace}</g>

    """
}

fn guide(left: Int, right: Int, y: Int) -> Html {
  "<line x1=\"{left}\" x2=\"{right}\" y1=\"{y}\" y2=\"{y}\"/>"
}

fn lineage(shapes: Shapes, left: Int, bottom: Int, color: Int) -> Html {
  var parts = shapes.frames.map(frame => bracket(frame))
  for stretch in shapes.stretches {
    kind = line_class(stretch.mark)
    parts.push("<path class='{kind}' d='M{stretch.x} {stretch.top}V{stretch.bottom}'/>\n")
    if stretch.bottom == bottom {
      parts.push("<path class='line onward' d='M{stretch.x} {bottom}v{onward_length}'/>\n")
    }
  }

  parts.extend(shapes.curves.map(one => if one.is_crossing { overpass(one) } else { branch(one) }))
  var leaving = Map<Point, Int>()
  for one in shapes.arrows { leaving.increment(one.from) }
  parts.extend(shapes.arrows.map(one => arrow(one, leaving[one.from] > 1)))
  for dot in shapes.dots {
    parts.push(
      "<circle class='dot' cx='{dot.at.x}' cy='{dot.at.y}' r='4.5'><title>{dot.remark}</title></circle>\n"
    )
  }

  parts.extend(shapes.labels.map(one => label(one)))
  "<g class='lineage color{color}' transform='translate({left})'>\n{parts}</g>\n"
}

fn bracket(frame: Frame) -> Html {
  (left, top) = (frame.top_left.x, frame.top_left.y)
  (width, height) = (frame.bottom_right.x - left, frame.bottom_right.y - top)
  kind = if frame.has_newcomer { "bracket growing" } else { "bracket" }
  upper = "M{left} {top + hook_length}v{-hook_length}h{width}v{hook_length}"
  lower = "M{left} {top + height - hook_length}v{hook_length}h{width}v{-hook_length}"
  """
    <g class="{kind}"><rect x="{left}" y="{top}" width="{width}" height="{height}"/><path d="{upper}{lower}"/><text x="{left + 4}" y="{top + hook_length}">{frame.bracket + 1}</text></g>

    """
}

fn branch(shape: Curve) -> Html {
  (from, to) = (shape.from, shape.to)
  middle = (from.y + to.y) / 2
  path = "M{from.x} {from.y}C{from.x} {middle} {to.x} {middle} {to.x} {to.y}"
  "<path class='{line_class(shape.mark)}' d='{path}'/>\n"
}

// A line that crosses others runs level between two round corners, which keeps it clear of the
// names above. It has a pale edge, so that it doesn't seem to join the lines that it passes.
fn overpass(shape: Curve) -> Html {
  (from, to) = (shape.from, shape.to)
  middle = (from.y + to.y) / 2
  corner = ((to.x - from.x) / 2).clamp(from.y - middle, middle - from.y)
  across = "{from.x + corner} {middle}h{to.x - from.x - 2 * corner}"
  path = "M{from.x} {from.y}Q{from.x} {middle} {across}Q{to.x} {middle} {to.x} {to.y}"
  edge = if shape.mark is :unmarked { "edge" } else { "edge wide" }
  "<path class='{edge}' d='{path}'/><path class='{line_class(shape.mark)}' d='{path}'/>\n"
}

// Two arrows may leave a line back to back. Each tail then moves to its own side, so both can be
// seen. The pointer misses the gaps between dashes, so a clear strip lies along the shaft.
fn arrow(shape: Arrow, is_back_to_back: Bool) -> Html {
  (from, to) = (shape.from, shape.to)
  way = (to.x - from.x).sign()
  tail = if is_back_to_back { from.x + tail_radius * way } else { from.x }
  neck = to.x - head_length * way
  kind = if shape.is_followed { "transfer followed" } else { "transfer" }
  """
    <g class="{kind}"><title>{shape.remark}</title><rect x="{min(from.x, neck)}" y="{from.y - tail_radius}" width="{(neck - from.x).abs()}" height="{2 * tail_radius}"/><line x1="{from.x}" x2="{neck}" y1="{from.y}" y2="{to.y}"/><circle cx="{tail}" cy="{from.y}" r="{tail_radius}"/><path d="M{to.x - tip_gap * way} {to.y}l{-head_length * way} {-head_width / 2}v{head_width}z"/></g>

    """
}

fn label(shape: Label) -> Html {
  (x, y) = (shape.at.x, shape.at.y)
  width = label_width(shape.name)
  kind = if shape.is_compared { "name held" } else { "name" }
  """
    <g class="{kind}"><title>{shape.remark}</title><rect x="{x - width / 2}" y="{y - label_height / 2}" width="{width}" height="{label_height}" rx="{label_height / 2}"/><text x="{x}" y="{y + text_drop}">{shape.name}</text></g>

    """
}
