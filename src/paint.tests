// Works out each shape's paint from a finished SVG's own style sheet, and expects it to stand out
// from what's behind it. A selector, a property or an attribute that isn't known here fails the
// test, since it might hide something. Nothing here calls the program.
import colors { Color }
import ./gaps { Ribbon }
import ./viewer { Area, Element, Point, area_around }

// As WCAG measures it: 1 is the same color, and 21 is black on white.
const least_contrast = 2.0

// Every property that's known, with the value that SVG starts it at. All of them are inherited.
const initial_style: Map<Text, Text> = Map.of_pairs([
  ("color", "black"),
  ("fill", "black"),
  ("fill-opacity", "1"),
  ("stroke", "none"),
  ("stroke-width", "1"),
  ("stroke-linecap", "butt"),
  ("stroke-dasharray", "none"),
  ("font-size", "16px"),
  ("font-weight", "normal"),
  ("text-anchor", "start"),
])

const known_attributes = "xmlns viewbox class transform width height x y x1 y1 x2 y2 cx cy r rx d"

// A selector such as `.held rect` is a list of steps.
data Rule { steps: List<Text>, property: Text, value: Text }

data Style { values: Map<Text, Text> }

// Something that later shapes are painted on.
data Ground { area: Area, color: Color }

// `open` has the tag and the classes of each element around the next shape, from the outermost.
data Canvas {
  rules: List<Rule>,
  open: List<List<Text>> = [],
  grounds: List<Ground> = [],
  // The width of each pale edge, by its path.
  edges: Map<List<Point>, F64> = Map(),
  ribbons: List<Ribbon> = [],
  names: List<Area> = [],
}

pub fn expect_visible(source: Str) {
  root = viewer.parse(source)
  sheets = root.children.filter(element => element.tag.name == "style")
  var canvas = Canvas { rules: read_rules(sheets.map(sheet => sheet.text).join("")) }
  canvas.paint(root, "", Style { values: initial_style })
  gaps.expect_followable(canvas.ribbons, canvas.names)
}

// Returns them in the order in which they're applied, so that the last one wins.
fn read_rules(sheet: Str) -> List<Rule> {
  var rules = List<Rule>()
  for block in sheet.split('}').filter(block => not block.is_blank()) {
    (selectors, some(declarations)) = block.cut('{') else panic("a rule has a block")
    for selector in selectors.split(',') {
      steps = selector.words().map(step => copy step)
      expect steps.all(step => step.trim_prefix(".").bytes.all(c => c.is_letter() or c.is_digit()))
      for declaration in declarations.split(';').filter(one => not one.is_blank()) {
        (property, value) = read_declaration(declaration)
        expect initial_style.has(property)
        rules.push(Rule { steps, property, value })
      }
    }
  }

  rules.sorted_by(rule => (rule.steps.count(step => step.starts_with(".")), rule.steps.size))
}

fn read_declaration(declaration: Str) -> (Text, Text) {
  (property, some(value)) = declaration.cut(':') else panic("a property has a value")
  if property.trim() != "font" { return (property.trim(), value.trim()) }
  ("font-size", value.words().first_where(word => word.ends_with("px")) else panic("it has a size"))
}

// Whether it's a rule for the innermost of these elements.
fn Rule.selects(self, open: [List<Text>]) -> Bool {
  var step = @steps.size - 1
  if not open[open.size - 1].has(@steps[step]) { return false }
  for outer in reverse open[..open.size - 1] {
    if step > 0 and outer.has(@steps[step - 1]) { step -= 1 }
  }

  step == 0
}

fn Canvas.paint(edit self, element: Element, parent_role: Str, take style: Style) {
  expect element.tag.attributes.all(((name, _)) => known_attributes.words().has(name))
  var names = (element.tag.get("class") else "").words().map(name => ".{name}")
  names.push(element.tag.name)
  @open.push(names)
  for rule in @rules {
    if rule.selects(@open) { style.values[rule.property] = rule.value }
  }

  style.expect_in_bounds(parent_role, element.role())
  match (parent_role, element.role()[..]) {
    ("g.transfer", "rect") => {
      expect style.number("fill-opacity") == 0.0 and style.color("stroke") is none
    }
    (_, "rect" | "rect.paper") => if style.color("fill") is some(fill) {
      @add_ground(extent(element), fill, style.number("fill-opacity"))
    }
    (_, "path.edge") => if style.color("stroke") is some(stroke) {
      @add_ground(extent(element), stroke, 1.0)
      @edges[element.path()] = style.number("stroke-width")
    }
    (_, "path.line" | "circle.dot") | ("g.transfer", "line") | ("g.bracket" | "g.day", "path") => {
      expect style.has_clear_stroke()
      @expect_contrast(extent(element), style.color("stroke"), 1.0)
    }
    ("g.transfer", "circle" | "path") | (_, "text" | "text.title" | "text.legend") => {
      expect style.number("font-size") >= 8.0
      @expect_contrast(extent(element), style.color("fill"), style.number("fill-opacity"))
    }
    else => {}
  }

  if parent_role == "g.lineage" and element.role() == "path.line" {
    edge_width = @edges.get(element.path()) else 0.0
    @ribbons.push(Ribbon(element, style.number("stroke-width"), edge_width))
  }

  if parent_role == "g.name" and element.role() == "rect" { @names.push(extent(element)) }

  for child in element.children { @paint(child, element.role(), style) }
  _ = @open.pop()
}

// Paint that spreads far from its shape could cover others, or take a name off its plate.
fn Style.expect_in_bounds(self, parent_role: Str, role: Str) {
  (tag, _) = role.cut('.')
  expect @number("stroke-width") <= if role == "path.edge" { 12.0 } else { 10.0 }
  if tag == "path" and parent_role != "g.transfer" { expect @color("fill") is none }
  if tag == "text" and parent_role == "g.name" {
    expect @values["text-anchor"] == "middle" and @number("font-size") <= 12.0
  }
}

fn extent(element: Element) -> Area {
  match element.role()[..] {
    "rect.paper" => Area {
      left: 0,
      top: 0,
      right: element.number("width"),
      bottom: element.number("height"),
    }
    "rect" => element.rectangle()
    "line" => area_around([element.point("x1", "y1"), element.point("x2", "y2")])
    "circle" | "circle.dot" => area_around([element.point("cx", "cy")])
    "text" | "text.title" | "text.legend" => area_around([element.point("x", "y")])
    else => area_around(element.path())
  }
}

// The colors that show in this area so far, beginning with the last one that fills all of it.
fn Canvas.behind(self, area: Area) -> List<Color> {
  lowest = @grounds.find_last_where(ground => ground.area.encloses(area))
    else panic("the paper is behind everything")
  @grounds[lowest..].filter(ground => ground.area.touches(area)).map(ground => ground.color)
}

fn Canvas.add_ground(edit self, area: Area, color: Color, opacity: F64) {
  shown = if opacity == 1.0 { color } else { blend(color, opacity, @behind(area)[0]) }
  @grounds.push(Ground { area, color: shown })
}

fn Canvas.expect_contrast(self, area: Area, paint: Color?, opacity: F64) {
  color = paint else panic("a line, an arrow, a bracket or a text isn't painted")
  for ground in @behind(area) {
    expect contrast(blend(color, opacity, ground), ground) >= least_contrast
  }
}

// Returns none if nothing is painted.
fn Style.color(self, property: Str) -> Color? {
  value = @values[property]
  if value == "none" { return none }
  if value == "currentColor" { return @color("color") }
  color = colors.parse(value) else panic("it's a color")
  expect color.alpha() == 255
  color
}

fn Style.number(self, property: Str) -> F64 { pixels(@values[property]) }

fn pixels(value: Str) -> F64 {
  value.trim_suffix("px").to_float() else panic("it's a number")
}

// It's at least a pixel wide, and any dashes have some ink and lie close together.
fn Style.has_clear_stroke(self) -> Bool {
  if @number("stroke-width") < 1.0 { return false }
  if @values["stroke-dasharray"] == "none" { return true }
  [dash, gap] = @values["stroke-dasharray"].words().map(word => pixels(word))
    else panic("it has a dash and a gap")
  (dash >= 1.0 or @values["stroke-linecap"] == "round") and gap <= 8.0
}

fn blend(over: Color, opacity: F64, under: Color) -> Color {
  colors.rgb(
    mix(over.red(), opacity, under.red()),
    mix(over.green(), opacity, under.green()),
    mix(over.blue(), opacity, under.blue()),
  )
}

fn mix(over: u8, opacity: F64, under: u8) -> u8 {
  u8((F64(over) * opacity + F64(under) * (1.0 - opacity)).to_int_clamped(0, 255))
}

fn contrast(a: Color, b: Color) -> F64 {
  (first, second) = (luminance(a) + 0.05, luminance(b) + 0.05)
  max(first / second, second / first)
}

fn luminance(color: Color) -> F64 {
  0.2126 * light(color.red()) + 0.7152 * light(color.green()) + 0.0722 * light(color.blue())
}

fn light(channel: u8) -> F64 { colors.srgb_to_linear(F64(channel) / 255.0) }

expect contrast(colors.rgb(0, 0, 0), colors.rgb(255, 255, 255)).round() == 21.0
