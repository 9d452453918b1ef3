// Puts what a picture shows into words, so that a scene can compare it with a few lines of text.
// Nothing here calls the program.
import ../viewer { Band, Drawing, Page }
import ./expected { side_line }

// Writes each bracket of a picture as compare does, from the names that it encloses in the two
// rows.
pub fn brackets_seen(page: Page) -> Text {
  var seen = List<(Int, Text)>()
  for band in page.bands {
    nodes = band.drawings.flat_map(drawing => drawing.nodes)
    for bracket in band.drawings.flat_map(drawing => drawing.brackets) {
      seen.push((bracket.number, "Bracket {bracket.number}"))
      for row in band.rows.filter(row => row.is_compared) {
        names = nodes
          .filter(node => node.area.touches(row.span) and node.area.touches(bracket.area))
          .filter_map(node => node.name)
          .sorted_by(name => name.lower_ascii())
        seen.push((bracket.number, side_line(row.date, names)))
      }
    }
  }

  seen.sorted_by(((number, _)) => number).map(((_, line)) => line).join("\n")
}

// All that a picture shows apart from its marks, with heights measured from its first rule.
pub fn layout_seen(page: Page) -> List<Text> {
  var seen = List<Text>()
  for drawing in page.bands.flat_map(band => band.drawings) {
    seen.extend(
      drawing.nodes.map(node => "{node.remark} {node.at.x} {node.at.y - page.bands[0].top}")
    )
    seen.extend(drawing.arrows.map(arrow => "{arrow.remark} {arrow.from.x} {arrow.tip.x}"))
  }

  seen + [brackets_seen(page)]
}

// Each row as its date, which has a * if it's bold, and what's level with that.
pub fn rows_seen(band: Band) -> List<Text> {
  band.rows.filter(row => row.tier == 0).map(row => {
    if row.is_compared { return "{row.date}*" }
    var seen = List<Text>()
    for drawing in band.drawings {
      for node in drawing.nodes {
        if node.at.y == row.span.top { seen.push(node.name else "dot") }
      }

      for arrow in drawing.arrows {
        if arrow.from.y == row.span.top { seen.push("arrow") }
      }
    }

    "{row.date} {seen.sorted().join(" ")}"
  })
}

fn year_near(band: Band, y: Int) -> Int {
  band.rows.min_by(row => (row.span.top - y).abs())?.date.year else panic("it has rows")
}

// Each marked straight stroke, as the first name in its column, its years and its mark.
pub fn marked_stretches(band: Band) -> List<Text> {
  drawing = band.drawings[0]
  drawing.strokes
    .filter(stroke => stroke.kind is :straight and stroke.mark is not :plain)
    .map(stroke => {
      name =
        drawing.nodes.filter(node => node.at.x == stroke.from.x).filter_map(node => node.name)[0]
      "{name} {year_near(band, stroke.from.y)}-{year_near(band, stroke.to.y + 30)} {stroke.mark.name}"
    })
    .sorted()
}

// Follows the line down from its name in the later date's row, to the entry of its merger.
pub fn merger_reached(drawing: Drawing, name: Str) -> Text {
  var at = drawing.nodes.last_where(node => node.is_compared and node.name == name)?.at
    else panic("it's in that row")
  while drawing.strokes.first_where(one => one.from.x == at.x and one.from.y <= at.y < one.to.y)
      is some(stroke) {
    at = stroke.to
  }

  drawing.nodes.filter(node => node.at.x == at.x).max_by(node => node.at.y)?.remark
    else panic("the line has a node")
}
