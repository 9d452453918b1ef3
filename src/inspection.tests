// Follows each line down a finished picture, as a reader would, and holds what it finds against the
// model. Nothing here calls the program.
import time { Date }
import ./model { Canton, Land, Place, Step, Trail }
import ./viewer { Area, Band, Bracket, Drawing, Mark, Node, Page, Point, Stroke, area_around }

// One unbroken line from top to bottom, and the nodes along it.
data Thread { strokes: List<Stroke>, nodes: List<Node> }

// A drawing whose threads have each been recognized as one of the model's places.
data Inspection {
  canton: read Canton,
  band: read Band,
  drawing: read Drawing,
  threads: Map<Size, Thread>,
}

// One paragraph, as `Canton.walk` follows it.
data Walk { trail: Trail, followed: List<(Step, Land)>, last: Land }

pub fn expect_shows(page: Page, canton: Canton, earlier: Date, later: Date, trails: [Trail] = []) {
  walks = trails.map(trail => {
    (last, followed) = canton.walk(trail)
    Walk { trail, followed, last }
  })

  brackets = canton.brackets(earlier, later)
  var lineages = List<List<Size>>(), numbers = List<Int>()
  for band in page.bands {
    for drawing in band.drawings {
      inspection = Inspection {
        canton,
        band,
        drawing,
        threads: recognize(canton, threads_of(drawing)),
      }

      for id, _ in inspection.threads {
        inspection.expect_span(id)
        inspection.expect_nodes(id, [earlier, later])
      }

      inspection.expect_changes()
      inspection.expect_tiers()
      inspection.expect_marks(walks)
      for bracket in drawing.brackets {
        members = brackets[bracket.number - 1]
        inspection.expect_enclosed(bracket, members)
        expect bracket.is_dashed == not canton.newcomers(members, earlier, later).is_empty()
        numbers.push(bracket.number)
      }

      lineages.push(inspection.threads.keys().sorted())
    }
  }

  expect lineages.sorted() == canton.lineages()
  expect numbers.sorted() == List.filled_by(brackets.size, index => index + 1)
}

fn threads_of(drawing: Drawing) -> List<Thread> {
  var threads = List<Thread>()
  for stroke in drawing.strokes.sorted_by(stroke => stroke.from.y) {
    if stroke.kind is :junction { continue }
    if edit threads.first_where(thread => thread.end() == stroke.from) is some(thread) {
      thread.strokes.push(stroke)
    } else {
      threads.push(Thread { strokes: [stroke], nodes: [] })
    }
  }

  for node in drawing.nodes.sorted_by(node => node.at.y) {
    edit thread = threads.first_where(thread => thread.x_at(node.at.y) == node.at.x)
      else panic("a node lies on a line")
    thread.nodes.push(node)
  }

  threads
}

fn Thread.end(self) -> Point { @strokes[@strokes.size - 1].to }

// Returns none unless it runs straight down at this height.
fn Thread.x_at(self, y: Int) -> Int? {
  @strokes.first_where(
    stroke => stroke.kind is :straight and stroke.from.y <= y <= stroke.to.y
  )?.from.x
}

fn Thread.point_at(self, y: Int) -> Point {
  Point { x: @x_at(y) else panic("a party's line is there"), y }
}

// A place is known by the change that founded it and by its first name. If that's shown as a dot,
// the name is in the next compared row.
fn recognize(canton: Canton, threads: [Thread]) -> Map<Size, Thread> {
  var known = Map<Size, Thread>()
  for thread in threads {
    first = thread.nodes.first() else panic("a line begins with a node")
    named = if first.name is none {
      thread.nodes.filter(node => node.is_compared)[0]
    } else {
      first
    }

    id = canton.places.find_where(
      place => named.name == place.names[0].1 and first.remark == first_remark(place)
    ) else panic("a line belongs to a municipality")
    expect not known.has(id)
    known[id] = thread
  }

  known
}

// A founding may name many municipalities, and each one's remark names only itself.
fn first_remark(place: Place) -> Text {
  var change = copy place.origin
  if change.verb == "found" { change.to = [place.names[0].1] }
  change.written()
}

// The height of a change's arrow, or of its dots and names.
fn Inspection.level_of(self, step: Step) -> Int {
  remark = step.change.written()
  if @drawing.arrows.first_where(arrow => arrow.remark == remark) is some(arrow) {
    return arrow.from.y
  }

  levels = Set.of(@drawing.nodes.filter(node => node.remark == remark).map(node => node.at.y))
  [level] = levels.keys() else panic("a change's nodes are in one row")
  level
}

fn Inspection.next_level(self, y: Int) -> Int? {
  @band.rows.first_where(row => y <= row.span.top)?.span.top
}

// Rule 2. The line reaches no row before its founding's, and stops just short of its end's.
fn Inspection.expect_span(self, id: Size) {
  thread = @threads[id]
  expect @next_level(thread.strokes[0].from.y) == thread.nodes[0].at.y

  is_living = @canton.places[id].ended is none
  expect thread.strokes.any(stroke => stroke.kind is :onward) == is_living
  if is_living {
    expect @next_level(thread.end().y) is none
  } else {
    last = @canton.steps.last_where(step => step.from.has(id)) else panic("a change ended it")
    expect @next_level(thread.end().y) == @level_of(last)
  }
}

// The line has a node for each change that it comes out of, in order, and for each compared date.
fn Inspection.expect_nodes(self, id: Size, dates: [Date]) {
  place = @canton.places[id]
  nodes = @threads[id].nodes
  expect nodes.filter(node => node.is_compared).map(node => (node.name, node.remark))
    == dates.filter_map(
      date => place.name_on(date).map(name => (some(copy name), "{name} on {date}"))
    )

  steps = @canton.steps.filter(step => step.to.has(id) and step.change.verb != "transfer")
  changes = nodes.filter(node => not node.is_compared)
  expect changes.size == steps.size
  for at, step in steps {
    expect changes[at].remark == if at == 0 { first_remark(place) } else { step.change.written() }

    (date, name) = (step.change.date, step.change.to[step.to.find(id) else panic("it's a party")])
    is_new_name = at == 0 or step.change.verb == "rename"
    is_shown_below = dates.has(date) and place.name_on(date) == name
    if is_new_name and not is_shown_below {
      expect changes[at].name == name
    } else {
      expect changes[at].name is none
    }
  }
}

// The junctions and the arrows link each change's parties, and no others.
fn Inspection.expect_changes(self) {
  steps = @canton.steps.filter(step => step.from.any(id => @threads.has(id)))
  transfers = steps.filter(step => step.change.verb == "transfer")
  expect @drawing.arrows.size == transfers.size
  for step in transfers { @expect_arrow(step) }

  var junction_count = 0, areas = List<Area>()
  for step in steps.filter(step => step.change.verb == "merge" or step.change.verb == "divide") {
    junction_count += @expect_junctions(step)

    // Branches can be almost flat, so those of two changes would run together if one were above the
    // other.
    area = area_around(@branches_of(step).flat_map(branch => [branch.from, branch.to]))
    expect not areas.any(other => other.touches(area))
    areas.push(area)
  }

  expect @drawing.strokes.count(stroke => stroke.kind is :junction) == junction_count
}

fn Inspection.expect_arrow(self, step: Step) {
  remark = step.change.written()
  arrow = @drawing.arrows.first_where(arrow => arrow.remark == remark)
    else panic("a transfer has an arrow")
  expect arrow.from == @threads[step.from[0]].point_at(arrow.from.y)

  // The tail is on the line, or just beside it if it would otherwise lie on another.
  is_shared = @drawing.arrows.count(other => other.from == arrow.from) > 1
  shift = if is_shared { 4 * (arrow.tip.x - arrow.from.x).sign() } else { 0 }
  expect arrow.tail == Point { ..arrow.from, x: arrow.from.x + shift }
  expect @drawing.arrows.count(other => other.tail == arrow.tail) == 1

  // The tip stops at the edge of the line's ink.
  expect (arrow.tip.x - @threads[step.to[0]].point_at(arrow.tip.y).x).abs() <= 2
}

// The junction strokes that lead into the change's own nodes, which may have others beside them.
fn Inspection.branches_of(self, step: Step) -> List<Stroke> {
  level = @level_of(step)
  @drawing.strokes.filter(
    stroke => stroke.kind is :junction
      and @next_level(stroke.to.y) == level
      and step.to.any(id => @threads[id].x_at(level) == stroke.to.x)
  )
}

// Returns how many strokes the change is drawn with.
fn Inspection.expect_junctions(self, step: Step) -> Int {
  drawn = @branches_of(step)
  (top, bottom) = (drawn[0].from.y, drawn[0].to.y)

  var expected = List<Stroke>()
  for giver in step.from {
    for taker in step.to.filter(taker => taker != giver) {
      (from, to) = (@threads[giver].point_at(top), @threads[taker].point_at(bottom))
      expected.push(Stroke { kind: :junction, from, to })
    }
  }

  expect drawn.size == expected.size
    and Set.of(drawn.map(stroke => Stroke { ..stroke, mark: :plain })) == Set.of(expected)

  // Rule 5. No other line lies between the partners.
  between = area_around(step.from.map(partner => @threads[partner].point_at(top)))
  expect @places_touching(between) == step.from.sorted()
  drawn.size
}

// A municipality's changes go down the page in their order, and a change is level with its date
// unless that forbids it, or its arrow would be hidden there.
fn Inspection.expect_tiers(self) {
  steps = @canton.steps.filter(step => step.from.any(id => @threads.has(id)))
  levels = steps.map(step => @level_of(step))
  for at, step in steps {
    row = @band.rows.last_where(
      row => row.date == step.change.date and row.tier == 0 and not row.is_compared
    ) else panic("the day has a row")

    is_transfer = step.change.verb == "transfer"
    var is_forced_down = is_transfer and @is_hidden_at(step, row.span.top)
    expect not (is_transfer and @is_hidden_at(step, levels[at]))
    for before, other in steps[..at] {
      if not (other.from + other.to).any(id => step.from.has(id) or step.to.has(id)) { continue }
      may_be_level = is_transfer and other.change.verb == "transfer"
      least = if may_be_level { levels[before] } else { levels[before] + 1 }
      expect least <= levels[at]
      if least > row.span.top { is_forced_down = true }
    }

    expect is_forced_down == (levels[at] != row.span.top)
  }
}

// Rule 2. Whether the transfer's arrow, at this height, would run behind a name or along another
// arrow. So it would if a party's line weren't there.
fn Inspection.is_hidden_at(self, step: Step, y: Int) -> Bool {
  ends = (step.from + step.to).filter_map(id => @threads[id].x_at(y)).sorted()
  [left, right] = ends else return true
  inside = Area { left: left + 1, top: y, right: right - 1, bottom: y }
  @drawing.nodes.any(node => node.name is not none and node.area.touches(inside))
    or @drawing.arrows.any(
      other => other.remark != step.change.written()
        and area_around([other.from, other.tip]).touches(inside)
    )
}

fn Inspection.places_touching(self, area: Area) -> List<Size> {
  @threads.keys()
    .filter(id => @threads[id].strokes.any(stroke => stroke.area().touches(area)))
    .sorted()
}

// Rules 4 and 6. The bracket runs from one compared row to the other around just its own members,
// and nothing crosses its sides.
fn Inspection.expect_enclosed(self, bracket: Bracket, members: [Size]) {
  area = bracket.area
  rows = @band.rows.filter(row => row.span.touches(area))
  expect rows.size >= 2 and rows[0].is_compared and rows[rows.size - 1].is_compared
  expect @places_touching(area) == members
  expect @drawing.nodes.all(node => area.encloses(node.area) or not area.touches(node.area))

  for side in [Area { ..area, right: area.left }, Area { ..area, left: area.right }] {
    expect not @drawing.strokes.any(stroke => stroke.area().touches(side))
    expect not @drawing.arrows.any(arrow => area_around([arrow.from, arrow.tip]).touches(side))
  }
}

// Rule 11. With no walks, nothing may be marked.
fn Inspection.expect_marks(self, walks: [Walk]) {
  own_walks = walks.filter(walk => @threads.has(walk.trail.village))
  if own_walks.is_empty() {
    expect @drawing.strokes.all(stroke => stroke.mark is :plain)
    expect not @drawing.arrows.any(arrow => arrow.is_followed)
    return
  }

  var levels = Map<Int, Int>()
  for step in @canton.steps.filter(step => step.from.any(id => @threads.has(id))) {
    levels[step.line] = @level_of(step)
    remark = step.change.written()
    if @drawing.arrows.first_where(arrow => arrow.remark == remark) is some(arrow) {
      expect arrow.is_followed
        == own_walks.any(walk => walk.followed.any(((one, _)) => one.line == step.line))
    } else {
      @expect_branch_marks(step, own_walks)
    }
  }

  for id, _ in @threads { @expect_line_marks(id, own_walks, levels) }
}

fn mark_of(land: Land, id: Size) -> Mark {
  if (land.get(id) else return :plain) { :direct } else { :indirect }
}

fn strongest(marks: [Mark]) -> Mark { marks.max_by(mark => Int(mark)) else :plain }

// A branch is marked as the party is that the walk enters it from.
fn Inspection.expect_branch_marks(self, step: Step, walks: [Walk]) {
  for branch in @branches_of(step) {
    giver = step.from.first_where(id => @threads[id].x_at(branch.from.y) == branch.from.x)
      else panic("a branch has a giver")
    taker = step.to.first_where(id => @threads[id].x_at(branch.to.y) == branch.to.x)
      else panic("a branch has a taker")
    expect branch.mark == strongest(walks.filter_map(walk => {
      (_, land) = try walk.followed.first_where(((one, _)) => one.line == step.line)
      mark_of(land, if walk.trail.is_back { taker } else { giver })
    }))
  }
}

// Looks at the line just below each row, clear of any name there, and expects its mark to change
// nowhere else. `levels` has the height of each change, by its line in the register.
fn Inspection.expect_line_marks(self, id: Size, walks: [Walk], levels: Map<Int, Int>) {
  strokes = @threads[id].strokes
  later_row = @band.rows.last_where(row => row.is_compared)
  var marks = List<Mark>(), first_y: Int? = none
  for row in @band.rows {
    y = row.span.top + 9
    stroke = strokes.first_where(stroke => stroke.from.y <= y < stroke.to.y) else continue
    is_over = later_row is some(last) and last.span.top < y
    expected = walks
      .filter(walk => not is_over and @is_under_way(walk.trail, id, y, levels))
      .map(walk => walk.mark_at(id, y, levels))
    expect stroke.mark == strongest(expected)
    marks.push(stroke.mark)
    first_y = first_y else y
  }

  var drawn =
    strokes.filter(stroke => first_y is some(y) and y < stroke.to.y).map(stroke => stroke.mark)
  drawn.dedup()
  marks.dedup()
  expect drawn == marks
}

// Whether this height on the line is after its first date's changes, and before any that come after
// its second date. A line that had no change on the first date begins at that date's compared row.
fn Inspection.is_under_way(self, trail: Trail, id: Size, y: Int, levels: Map<Int, Int>) -> Bool {
  if @canton.steps.any(
    step => trail.second < step.change.date and levels.get(step.line) is some(level) and level < y
  ) {
    return false
  }

  row = @band.rows.last_where(row => row.span.top < y) else panic("it's below a row")
  if row.date != trail.first { return trail.first < row.date }

  own = @canton.steps.filter(
    step => step.change.date == trail.first and (step.from.has(id) or step.to.has(id))
  )
  if own.is_empty() { return row.is_compared }
  own.all(step => not (levels.get(step.line) is some(level) and y < level))
}

// Only a line's own changes are sure to go down the page in their order, and only they change its
// mark.
fn Walk.mark_at(self, id: Size, y: Int, levels: Map<Int, Int>) -> Mark {
  ahead = @followed.first_where(
    ((step, _)) => (step.from + step.to).has(id) and (levels[step.line] < y) == @trail.is_back
  )
  mark_of(ahead?.1 else @last, id)
}
