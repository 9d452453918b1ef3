// Writes the picture as SVG: a header, and below it each shelf with its dates in the margin.
import markup
import time { Date }
import ./brackets { Period }
import ./figure { Arrow, Curve, Figure, Frame, Label, Point, Shapes, label_height, label_width }
import ./marks { Mark }
import ./shelving { Layout }
import ./timeline { Phase, Timeline }
import ./traces { Query }

const margin = 24
const axis_width = 104
const header_height = 112
const key_height = 42
const key_indent = 48

// The header's own words need this much.
const least_width = 740

const style: Html = embed "style.svg"
const mark_style: Html = embed "marks.svg"

// style.svg has this many colors, which the lineages take in turn.
const color_count = 6

pub fn picture(
  title: Str,
  period: Period,
  take figures: List<Figure>,
  query: Query? = none,
) -> Text {
  top = if query is none { header_height } else { header_height + key_height }
  layout = Layout(figures, margin + axis_width, top)
  page(title, period, layout, query).xml()
}

// The page is wide enough for the shelves and for each line of the header.
fn page_width(title: Str, layout: Layout, query: Query?) -> Int {
  title_width = 2 * label_width(title)  // Its letters are twice as large as a name's.
  key_width = query.map(traced => key_indent + label_width(direct_meaning(traced))) else 0
  max(max(least_width, layout.right + margin), max(title_width, key_width) + 2 * margin)
}

// It takes the layout so that each shelf's memory is free again as soon as that has been written.
fn page(title: Str, period: Period, take layout: Layout, query: Query?) -> Html {
  (width, height) = (page_width(title, layout, query), layout.bottom)
  var parts = List<Html>(), frames = List<Frame>()
  if query is some(traced) { parts.push(key(traced)) }
  for shelf in take layout.shelves {
    parts.push(axis(shelf.rows, shelf.top, width))
    for placed in shelf.figures {
      shapes = placed.figure.shapes(shelf.rows, query)
      parts.push(lineage(shapes, placed.left, shelf.rows.bottom, placed.number % color_count))
      frames.extend(shapes.frames)
    }
  }

  styles: Html = if query is none { style } else { "{style}{mark_style}" }
  """
    <svg xmlns="http://www.w3.org/2000/svg" width="{width}" height="{height}" viewBox="0 0 {width} {height}">
    <title>{title}</title>
    {styles}<rect class="paper" width="{width}" height="{height}"/>
    {header(title, period, layout.figure_count, frames)}{parts}</svg>

    """
}

fn header(title: Str, period: Period, lineage_count: Int, frames: [Frame]) -> Html {
  lineages = lineage_count.with_noun("lineage", "lineages")
  brackets = frames.size.with_noun("bracket", "brackets")
  warning: Html = if frames.any(frame => frame.has_newcomer) {
    `<tspan class="warning"> A dashed bracket gains land that was in no municipality.</tspan>`
  } else {
    ""
  }

  """
    <text class="title" x="{margin}" y="44">{title}</text>
    <text class="legend" x="{margin}" y="68">{lineages}, {brackets}. A bracket is a smallest group that covers the same land on {period.earlier} and {period.later}.</text>
    <text class="legend" x="{margin}" y="86">An arrow is a transfer of land. The years aren't to scale.{warning}</text>

    """
}

fn direct_meaning(query: Query) -> Text {
  "{query.heading()}: these lines may hold its land, and are reached without any transfer."
}

// The legend's rows for a trace, each with a sample of its mark.
fn key(query: Query) -> Html {
  x = margin + key_indent
  """
    <path class="{line_class(:direct)}" d="M{margin + 3} 106h31"/><text class="legend" x="{x}" y="110">{direct_meaning(query)}</text>
    <path class="{line_class(:through_transfers)}" d="M{margin} 124h37"/><text class="legend" x="{x}" y="128">These lines and arrows may carry its land too, but are reached only through transfers.</text>

    """
}

table line_class(mark: Mark) -> Str {
  :unmarked          => "line"
  :through_transfers => "line indirect"
  :direct            => "line direct"
}

fn axis(rows: Timeline, top: Int, width: Int) -> Html {
  var parts = List<Html>()
  parts.push(
    "<line class='rule' x1='{margin}' x2='{width - margin}' y1='{top - 12}' y2='{top - 12}'/>\n"
  )
  var tiers = Map<(Date, Phase), List<Int>>()
  for slot, y in rows.levels { tiers.get_or_insert((slot.date, slot.phase), []).push(y) }
  for (date, phase), levels in tiers {
    if phase is not :afterward { parts.push(row(date, phase, levels, width)) }
  }

  Html.join(parts)
}

// The date is written once, and a brace ties any lower tiers to it.
fn row(date: Date, phase: Phase, levels: [Int], width: Int) -> Html {
  (left, top, bottom) = (margin + 78, levels[0], levels[levels.size - 1])
  kind = if phase is :earlier_date | :later_date { "compared" } else { "day" }
  lines = levels.map(y => guide(left, width - margin, y))
  brace: Html = if top < bottom { "<path d='M{left} {top}h-8V{bottom}h8'/>" } else { "" }
  """
    <g class="{kind}"><text x="{margin}" y="{top + 4}">{date}</text>{lines}{brace}</g>

    """
}

fn guide(left: Int, right: Int, y: Int) -> Html {
  "<line x1=\"{left}\" x2=\"{right}\" y1=\"{y}\" y2=\"{y}\"/>"
}

fn lineage(shapes: Shapes, left: Int, bottom: Int, color: Int) -> Html {
  var parts = shapes.frames.map(frame => bracket(frame))
  for stretch in shapes.stretches {
    kind = line_class(stretch.mark)
    parts.push("<path class='{kind}' d='M{stretch.x} {stretch.top}V{stretch.bottom}'/>\n")
    if stretch.bottom == bottom {
      parts.push("<path class='line onward' d='M{stretch.x} {bottom}v14'/>\n")
    }
  }

  parts.extend(shapes.curves.map(one => if one.is_crossing { overpass(one) } else { branch(one) }))
  var leaving = Map<Point, Int>()
  for one in shapes.arrows { leaving.increment(one.from) }
  parts.extend(shapes.arrows.map(one => arrow(one, leaving[one.from] > 1)))
  for dot in shapes.dots {
    parts.push(
      "<circle class='dot' cx='{dot.at.x}' cy='{dot.at.y}' r='4.5'><title>{dot.remark}</title></circle>\n"
    )
  }

  parts.extend(shapes.labels.map(one => label(one)))
  "<g class='lineage color{color}' transform='translate({left})'>\n{parts}</g>\n"
}

fn bracket(frame: Frame) -> Html {
  (left, top) = (frame.top_left.x, frame.top_left.y)
  (width, height) = (frame.bottom_right.x - left, frame.bottom_right.y - top)
  kind = if frame.has_newcomer { "bracket growing" } else { "bracket" }
  """
    <g class="{kind}"><rect x="{left}" y="{top}" width="{width}" height="{height}"/><path d="M{left} {top + 14}v-14h{width}v14M{left} {top + height - 14}v14h{width}v-14"/><text x="{left + 4}" y="{top + 14}">{frame.bracket + 1}</text></g>

    """
}

fn branch(shape: Curve) -> Html {
  (from, to) = (shape.from, shape.to)
  middle = (from.y + to.y) / 2
  path = "M{from.x} {from.y}C{from.x} {middle} {to.x} {middle} {to.x} {to.y}"
  "<path class='{line_class(shape.mark)}' d='{path}'/>\n"
}

// A line that crosses others runs level between two round corners, which keeps it clear of the
// names above. It has a pale edge, so that it doesn't seem to join the lines that it passes.
fn overpass(shape: Curve) -> Html {
  (from, to) = (shape.from, shape.to)
  middle = (from.y + to.y) / 2
  corner = ((to.x - from.x) / 2).clamp(from.y - middle, middle - from.y)
  across = "{from.x + corner} {middle}h{to.x - from.x - 2 * corner}"
  path = "M{from.x} {from.y}Q{from.x} {middle} {across}Q{to.x} {middle} {to.x} {to.y}"
  edge = if shape.mark is :unmarked { "edge" } else { "edge wide" }
  "<path class='{edge}' d='{path}'/><path class='{line_class(shape.mark)}' d='{path}'/>\n"
}

// Two arrows may leave a line back to back. Each tail then moves to its own side, so both can be
// seen. The pointer misses the gaps between dashes, so a clear strip lies along the shaft.
fn arrow(shape: Arrow, is_back_to_back: Bool) -> Html {
  (from, to) = (shape.from, shape.to)
  way = (to.x - from.x).sign()
  tail = if is_back_to_back { from.x + 4 * way } else { from.x }
  neck = to.x - 11 * way
  kind = if shape.is_followed { "transfer followed" } else { "transfer" }
  """
    <g class="{kind}"><title>{shape.remark}</title><rect x="{min(from.x, neck)}" y="{from.y - 4}" width="{(neck - from.x).abs()}" height="8"/><line x1="{from.x}" x2="{neck}" y1="{from.y}" y2="{to.y}"/><circle cx="{tail}" cy="{from.y}" r="4"/><path d="M{to.x - 2 * way} {to.y}l{-11 * way} -5v10z"/></g>

    """
}

fn label(shape: Label) -> Html {
  (x, y) = (shape.at.x, shape.at.y)
  width = label_width(shape.name)
  kind = if shape.is_compared { "name held" } else { "name" }
  """
    <g class="{kind}"><title>{shape.remark}</title><rect x="{x - width / 2}" y="{y - label_height / 2}" width="{width}" height="{label_height}" rx="9"/><text x="{x}" y="{y + 4}">{shape.name}</text></g>

    """
}
