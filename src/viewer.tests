// Reads a finished SVG back, as shapes at their places on the page. Nothing here calls the program,
// and an element that it doesn't know fails the test, so nothing can be drawn unseen.
import html
import time { Date }

pub data Point { x: Int, y: Int }
pub data Spot { x: F64, y: F64 }
pub data Area { left: Int, top: Int, right: Int, bottom: Int }

// One tier of a row of the axis, whose line covers `span`. The row's date is written at `date_at`,
// which is beside its first tier.
pub data Row { date: Date, is_compared: Bool, tier: Size, date_at: Point, span: Area }

// `onward` is the dotted end of a line that's still going.
pub type StrokeKind = straight | junction | crossing | onward
pub data Stroke { kind: StrokeKind, from: Point, to: Point, mark: Mark = :plain }

// How a trace marks a stroke, from the weakest.
pub type Mark = plain | indirect | direct

// A name or, without one, a dot. `remark` is what pointing at it shows.
pub data Node { at: Point, area: Area, name: Text?, is_compared: Bool, remark: Text }

pub data Arrow { from: Point, tail: Point, tip: Point, remark: Text, is_followed: Bool }
pub data Bracket { number: Int, area: Area, is_dashed: Bool }

pub data Drawing {
  strokes: List<Stroke> = [],
  nodes: List<Node> = [],
  arrows: List<Arrow> = [],
  brackets: List<Bracket> = [],
}

// All that's written after one rule across the page, which is at `top`, and before the next.
pub data Band { top: Int, rows: List<Row> = [], drawings: List<Drawing> = [] }

pub data Page {
  width: Int,
  height: Int,
  heading: List<(Point, Text)> = [],
  samples: List<Stroke> = [],
  bands: List<Band> = [],
}

pub fn Spot.distance_to(self, other: Spot) -> F64 { (other.x - @x).hypot(other.y - @y) }

// The spot that's this share of the way to the other.
pub fn Spot.toward(self, other: Spot, share: F64) -> Spot {
  Spot { x: @x + (other.x - @x) * share, y: @y + (other.y - @y) * share }
}

pub fn area_around(points: [Point]) -> Area {
  (xs, ys) = (points.map(point => point.x).sorted(), points.map(point => point.y).sorted())
  Area { left: xs[0], top: ys[0], right: xs[xs.size - 1], bottom: ys[ys.size - 1] }
}

fn Area.corners(self) -> List<Point> {
  [Point { x: @left, y: @top }, Point { x: @right, y: @bottom }]
}

pub fn Area.touches(self, other: Area) -> Bool {
  @left <= other.right and other.left <= @right and @top <= other.bottom and other.top <= @bottom
}

pub fn Area.encloses(self, other: Area) -> Bool {
  @left < other.left and other.right < @right and @top < other.top and other.bottom < @bottom
}

pub fn Stroke.area(self) -> Area { area_around([@from, @to]) }

pub fn Drawing.area(self) -> Area {
  var points = @strokes.flat_map(stroke => stroke.area().corners())
  for node in @nodes { points.extend(node.area.corners()) }
  for arrow in @arrows { points.extend([arrow.from, arrow.tip]) }
  for bracket in @brackets { points.extend(bracket.area.corners()) }
  area_around(points)
}

pub fn view(source: Str) -> Page {
  root = parse(source)
  var page = Page { width: root.number("width"), height: root.number("height") }
  expect root.tag.get("viewbox") == "0 0 {page.width} {page.height}"
  for element in root.children {
    match element.role() {
      "title" | "style" | "rect.paper" => {}
      "text.title" | "text.legend" => page.heading.push((element.point("x", "y"), element.text))
      "path.line" => page.samples.push(read_sample(element))
      "line.rule" => page.bands.push(Band { top: element.number("y1") })
      "g.day" | "g.compared" => page.bands[page.bands.size - 1].rows.extend(read_tiers(element))
      "g.lineage" => page.bands[page.bands.size - 1].drawings.push(read_drawing(element))
      else => panic("the page has an unknown element")
    }
  }

  page
}

// A row is a date, a line for each tier and, if there are several, a brace from the first to the
// last.
fn read_tiers(group: Element) -> List<Row> {
  text = group.children[0]
  spans = group.children
    .filter(element => element.role() == "line")
    .map(line => area_around([line.point("x1", "y1"), line.point("x2", "y2")]))
  braces = group.children[1 + spans.size..].map(brace => area_around(brace.path()))
  (first, last) = (spans[0], spans[spans.size - 1])
  expect braces.map(brace => (brace.top, brace.right, brace.bottom))
    == if spans.size == 1 { [] } else { [(first.top, first.left, last.top)] }

  List.filled_by(spans.size, tier => Row {
    date: Date.parse(text.text) else panic("a row has a date"),
    is_compared: group.has_class("compared"),
    tier,
    date_at: text.point("x", "y"),
    span: spans[tier],
  })
}

fn read_drawing(group: Element) -> Drawing {
  pale_edges = group.children.filter(element => element.has_class("edge")).map(edge => edge.path())
  var drawing = Drawing {}
  for element in group.children {
    match element.role() {
      "path.edge" => {}
      "path.line" => drawing.strokes.push(read_stroke(element, pale_edges))
      "circle.dot" => drawing.nodes.push(read_dot(element))
      "g.name" => drawing.nodes.push(read_name(element))
      "g.transfer" => drawing.arrows.push(read_arrow(element))
      "g.bracket" => drawing.brackets.push(read_bracket(element))
      else => panic("a lineage has an unknown element")
    }
  }

  drawing
}

fn read_stroke(element: Element, pale_edges: [List<Point>]) -> Stroke {
  points = element.path()
  kind: StrokeKind = if points.size == 2 {
    expect points[0].x == points[1].x
    if element.has_class("onward") { :onward } else { :straight }
  } else {
    if pale_edges.has(points) { :crossing } else { :junction }
  }

  stroke = Stroke { kind, from: points[0], to: points[points.size - 1], mark: read_mark(element) }
  expect stroke.from.y < stroke.to.y and area_around(points) == stroke.area()
  stroke
}

// One of the legend's lines.
fn read_sample(element: Element) -> Stroke {
  [from, to] = element.path() else panic("a sample is straight")
  Stroke { kind: :straight, from, to, mark: read_mark(element) }
}

fn read_mark(element: Element) -> Mark {
  Mark.all.first_where(mark => element.has_class(mark.name)) else :plain
}

fn read_dot(circle: Element) -> Node {
  at = circle.point("cx", "cy")
  Node {
    at,
    area: area_around([at]),
    name: none,
    is_compared: false,
    remark: circle.children[0].text,
  }
}

fn read_name(group: Element) -> Node {
  [title, rect, text] = group.children else panic("a name is a remark, a plate and a text")
  area = rect.rectangle()
  at = Point { x: (area.left + area.right) / 2, y: (area.top + area.bottom) / 2 }
  written = text.point("x", "y")
  expect written.x == at.x and at.y < written.y < area.bottom
  Node { at, area, name: text.text, is_compared: group.has_class("held"), remark: title.text }
}

fn read_arrow(group: Element) -> Arrow {
  [title, strip, shaft, tail, head] = group.children else panic("an arrow has five parts")
  (from, neck) = (shaft.point("x1", "y1"), shaft.point("x2", "y2"))
  [tip, upper, lower] = head.path() else panic("an arrow's head is a triangle")
  expect neck.y == from.y and tip.y == from.y
  expect area_around([tip, upper, lower]).touches(area_around([neck]))

  // What's there to be pointed at is as long as the shaft, and as wide as the tail.
  reach = tail.number("r")
  expect strip.rectangle()
    == area_around([Point { ..from, y: from.y - reach }, Point { ..neck, y: neck.y + reach }])

  // The head points away from the tail.
  expect upper.x == lower.x and (upper.x - from.x).abs() < (tip.x - from.x).abs()
  Arrow {
    from,
    tail: tail.point("cx", "cy"),
    tip,
    remark: title.text,
    is_followed: group.has_class("followed"),
  }
}

fn read_bracket(group: Element) -> Bracket {
  [rect, outline, text] = group.children else panic("a bracket is a tint, an outline and a number")
  area = rect.rectangle()
  corners = outline.path()
  expect area_around(corners) == area
  expect corners.all(corner => corner.x == area.left or corner.x == area.right)
  expect area.encloses(area_around([text.point("x", "y")]))
  number = text.text.to_int() else panic("a bracket has a number")
  Bracket { number, area, is_dashed: group.has_class("growing") }
}

// `shift` is how far it's moved to the right, by its own transform and those around it.
pub data Element { tag: html.Tag, shift: Int, text: Text = "", children: List<Element> = [] }

pub fn parse(source: Str) -> Element {
  var open: List<Element> = [Element { tag: html.Tag { name: "" }, shift: 0 }]
  for token in html.tokens(source) {
    match token {
      :start(tag) => {
        open.push(Element { tag, shift: open[open.size - 1].shift + shift_of(tag) })
        if tag.is_self_closing { close(edit open, tag.name) }
      }
      :end(name) => close(edit open, name)
      :text(text) => open[open.size - 1].text.add(text)
      :comment(_) => {}
    }
  }

  expect open.size == 1 and open[0].children.map(root => root.role()) == ["svg"]
  open[0].children[0]
}

fn close(edit open: List<Element>, name: Str) {
  element = open.pop() else panic("an element is open")
  expect element.tag.name == name
  open[open.size - 1].children.push(element)
}

fn shift_of(tag: html.Tag) -> Int {
  transform = tag.get("transform") else return 0
  transform.trim_prefix("translate(").trim_suffix(")").to_int() else panic("it only moves sideways")
}

// Its tag and its first class, as in "path.line".
pub fn Element.role(self) -> Text {
  classes = @tag.get("class") else return @tag.name
  "{@tag.name}.{classes.cut(' ').0}"
}

fn Element.has_class(self, name: Str) -> Bool { (@tag.get("class") else "").words().has(name) }

pub fn Element.number(self, attribute: Str) -> Int {
  @tag.get(attribute)?.to_int() else panic("the attribute is a whole number")
}

pub fn Element.point(self, x: Str, y: Str) -> Point {
  Point { x: @number(x) + @shift, y: @number(y) }
}

pub fn Element.rectangle(self) -> Area {
  Point { x, y } = @point("x", "y")
  Area { left: x, top: y, right: x + @number("width"), bottom: y + @number("height") }
}

// The points that a path goes through or bends toward.
pub fn Element.path(self) -> List<Point> {
  var points = List<Point>(), x = 0, y = 0
  for (letter, numbers) in commands(@tag.get("d") else panic("a path has its data")) {
    for step in numbers.chunks(2) {
      match letter {
        'M' | 'C' | 'Q' => {
          x = step[0]
          y = step[1]
        }
        'l' => {
          x += step[0]
          y += step[1]
        }
        'V' => y = step[0]
        'v' => y += step[0]
        'h' => x += step[0]
        else => panic("a path has an unknown command")
      }

      points.push(Point { x: x + @shift, y })
    }
  }

  points
}

// The way that a line takes, with each curve as 16 straight pieces.
pub fn Element.course(self) -> List<Spot> {
  spots = @path().map(point => Spot { x: F64(point.x), y: F64(point.y) })
  var course = copy spots[..1], at = 0
  for (_, numbers) in commands(@tag.get("d") else panic("a path has its data"))[1..] {
    count = numbers.size.ceil_div(2)
    pieces = if count == 1 { 1 } else { 16 }
    for n in 1..=pieces {
      course.push(along_curve(spots[at..=at + count], F64(n) / F64(pieces)))
    }

    at += count
  }

  course
}

// By de Casteljau's method.
fn along_curve(controls: [Spot], share: F64) -> Spot {
  if controls.size == 1 { return controls[0] }
  along_curve(controls[..controls.size - 1], share).toward(along_curve(controls[1..], share), share)
}

// Splits "M1 2V3" into each letter and its numbers.
fn commands(path: Str) -> List<(u8, List<Int>)> {
  var found = List<(u8, List<Int>)>(), rest = path
  while not rest.is_empty() {
    end = 1 + (rest.bytes[1..].find_where(byte => byte.is_letter()) else (rest.size - 1))
    found.push(
      (rest[0], rest[1..end].words().map(word => word.to_int() else panic("it's a number")))
    )
    rest = rest[end..]
  }

  found
}
