// Turns a storyline's orders into distances from the left. A line runs straight down for as long as
// it can, and each such stretch is a track.
import ./crossing { Move }
import ./lineages { Line }
import ./spacing { Spacing }
import ./storyline { Enclosure, Plot, Stage, Storyline, splice }

// The room between two brackets.
pub const fence_width = 16

// A position in `Placement.tracks`.
pub type TrackId = Size

// The tiers count from the stage's first. Only a crossing has more than one.
pub data StageTier { stage: Size, tier: Int = 0 }

// A track is there from just after `top` until `bottom`. Without those, it reaches the start or the
// end. One that has no line is a fence, which keeps two brackets apart.
pub data Track {
  line: Line?,
  half_width: Int,
  top: StageTier?,
  bottom: StageTier? = none,
  x: Int = 0,
  is_in_period: Bool = false,
}

// In this stage, one track leads to another. That includes the empty place of a municipality that
// isn't yet founded.
pub data Link { stage: Size, from: TrackId, to: TrackId }

// A link that's drawn. A junction's branches all bend at once, but lines that cross take turns.
pub type Bend = branch(Link) | crossing(Link, List<Move>)

pub data Placement {
  tracks: List<Track> = [],
  bends: List<Bend> = [],
  // How many tiers each stage takes.
  tier_counts: List<Int> = [],
  width: Int = 0,
}

// The state of a walk down the stages. Each pair in `neighbors` has to stay in that order.
type Walk {
  placement: Placement = Placement {},
  order: List<TrackId> = [],
  links: List<Link> = [],
  neighbors: List<(Int, Int)> = [],
  is_in_period: Bool = false,
  fences: Map<(Enclosure, Enclosure), TrackId> = Map(),
  // For each track that has come out of a change in this round, the outermost two that went in.
  sources: Map<TrackId, (TrackId, TrackId)> = Map(),
}

// Each line is given `half_widths[line]` of room on both sides, for its names.
pub fn place(plot: Plot, story: Storyline, half_widths: [Int]) -> Placement {
  var walk = Walk {}
  for line in story.start {
    walk.order.push(walk.add_track(line, half_widths[line], none))
  }

  walk.keep_apart(plot, 0, walk.order.size)

  for number, stage in story.stages {
    if not stage.continues_round { walk.sources = Map() }
    match stage.kind {
      :event(_) | :crossing(_) => {
        walk.follow(number, stage, half_widths)
        walk.keep_apart(plot, stage.at, stage.at + stage.below.size)
      }
      :earlier_date => {
        walk.is_in_period = true
        walk.keep_apart(plot, 0, walk.order.size)
      }
      :later_date => walk.is_in_period = false
    }
  }

  var placement = take walk.placement
  placement.spread(walk.links, walk.neighbors)
  placement.route(plot, story, walk.links)
  placement
}

fn Walk.add_track(edit self, line: Line?, half_width: Int, top: StageTier?) -> TrackId {
  @placement.tracks.push(Track { line, half_width, top })
  @placement.tracks.size - 1
}

fn Walk.add_link(edit self, stage: Size, from: TrackId, to: TrackId) {
  if from != to { @links.push(Link { stage, from, to }) }
}

fn Walk.follow(edit self, number: Size, stage: Stage, half_widths: [Int]) {
  above = copy @order[stage.at..stage.at + stage.above.size]
  track_of = Map.of_pairs(List.filled_by(above.size, at => (stage.above[at], above[at])))
  straight = straight_lines(stage)

  var below = List<TrackId>()
  for line in stage.below {
    if straight.has(line) {
      below.push(track_of[line])
    } else {
      below.push(@add_track(line, half_widths[line], StageTier { stage: number }))
    }
  }

  for at, line in stage.above {
    if not straight.has(line) {
      @placement.tracks[above[at]].bottom = StageTier { stage: number }
    }
  }

  for at, to in below {
    if stage.kind is :crossing(_) {
      @add_link(number, track_of[stage.below[at]], to)
    } else {
      for from in above { @add_link(number, from, to) }
    }
  }

  if not below.is_empty() { @keep_junctions_apart(stage.at, above, below) }
  splice(edit @order, stage.at, above.size, below)
}

// A round's junctions are level, and their branches can be almost flat. So none may reach in under
// the lines that went into its neighbor, or the two would run together.
fn Walk.keep_junctions_apart(edit self, at: Size, above: [TrackId], below: [TrackId]) {
  if @order.get(at - 1) is some(left) and @sources.get(left) is some((_, last)) {
    @neighbors.push((last, below[0]))
  }

  if @order.get(at + above.size) is some(right) and @sources.get(right) is some((first, _)) {
    @neighbors.push((below[below.size - 1], first))
  }

  for track in below { @sources[track] = (above[0], above[above.size - 1]) }
}

// The most lines that are in the same order above and below the stage, and so needn't bend.
fn straight_lines(stage: Stage) -> Set<Line> {
  was_at = Map.of_pairs(List.filled_by(stage.above.size, at => (stage.above[at], at)))

  // `run_ends[n]` is the leftmost line above that ends a run of n + 1 lines in the same order.
  var run_ends = List<Line>(), previous = Map<Line, Line>()
  for line in stage.below.filter(line => was_at.has(line)) {
    length = run_ends.partition_point(end => was_at[end] < was_at[line])
    if length > 0 { previous[line] = run_ends[length - 1] }
    if length == run_ends.size { run_ends.push(line) } else { run_ends[length] = line }
  }

  var straight = Set<Line>(), next: Line? = run_ends.last()
  while next is some(line) {
    _ = straight.add(line)
    next = previous.get(line)
  }

  straight
}

// Records that the tracks in this stretch of the order have to keep clear of those beside them.
fn Walk.keep_apart(edit self, plot: Plot, start: Size, end: Size) {
  if @is_in_period {
    for track in @order[start..end] { @placement.tracks[track].is_in_period = true }
  }

  for at in max(start, 1)..min(end + 1, @order.size) {
    (left, right) = (@order[at - 1], @order[at])
    if @is_in_period and @fence_between(plot, left, right) is some(fence) {
      @neighbors.extend([(left, fence), (fence, right)])
    } else {
      @neighbors.push((left, right))
    }
  }
}

// One fence stands for the whole period, which is what makes a bracket a rectangle.
fn Walk.fence_between(edit self, plot: Plot, left: TrackId, right: TrackId) -> TrackId? {
  sides = (
    plot.enclosures[try @placement.tracks[left].line],
    plot.enclosures[try @placement.tracks[right].line],
  )
  if sides.0 == sides.1 { return none }
  if not @fences.has(sides) {
    fence = @add_track(none, fence_width / 2, none)
    @fences[sides] = fence
  }

  @fences[sides]
}

// Gives every track its x, in as little width as the neighbors allow.
fn Placement.spread(edit self, links: [Link], neighbors: [(Int, Int)]) {
  // A track is drawn toward those that it comes from, and a first track toward any that it meets.
  var pulls = List.filled(@tracks.size, List<Size>())
  for link in links {
    top = @tracks[link.to].top
    if top is none or top?.stage == link.stage { pulls[link.to].push(link.from) }
    if @tracks[link.from].top is none { pulls[link.from].push(link.to) }
  }

  room = Spacing(@tracks.map(track => track.half_width), neighbors)
  for id, x in room.balanced(pulls) { @tracks[id].x = x }
  @width = room.width
}

// Turns the links, which are in the order of their stages, into bends.
fn Placement.route(edit self, plot: Plot, story: Storyline, links: [Link]) {
  @tier_counts = List.filled(story.stages.size, 1)
  for together in links.chunks_by(link => link.stage) {
    stage = story.stages[together[0].stage]
    if stage.kind is :crossing(_) {
      // An empty place isn't drawn, so it needs no turn.
      founded = together.filter(
        link => plot.lineage.municipalities[@line_of(link.from)].founded <= stage.date
      )
      @add_crossing(founded)
    } else {
      for link in together { @bends.push(:branch(link)) }
    }
  }
}

// Each line stays on its old track until its first move, and reaches the new one with its last.
fn Placement.add_crossing(edit self, links: [Link]) {
  wanted = links.map(link => Move { from: @tracks[link.from].x, to: @tracks[link.to].x })
  for at, moves in crossing.take_turns(wanted) {
    link = links[at]
    (stage, last_tier) = (link.stage, moves[moves.size - 1].tier)
    @tracks[link.from].bottom = StageTier { stage, tier: moves[0].tier }
    @tracks[link.to].top = StageTier { stage, tier: last_tier }
    @tier_counts[stage] = max(@tier_counts[stage], last_tier + 1)
    @bends.push(:crossing(link, moves))
  }
}

// The line on a track at either end of a link.
pub fn Placement.line_of(self, track: TrackId) -> Line {
  @tracks[track].line else panic("a fence has no links")
}

// The left and right edges of each bracket, by its number.
pub fn Placement.bracket_edges(self, plot: Plot) -> Map<Size, (Int, Int)> {
  var edges = Map<Size, (Int, Int)>()
  for track in @tracks {
    if not track.is_in_period { continue }
    if track.line is some(line) and plot.enclosures[line] is :bracket(bracket) {
      (left, right) = (track.x - track.half_width, track.x + track.half_width)
      edit known = edges.get_or_insert(bracket, (left, right))
      known = (min(known.0, left), max(known.1, right))
    }
  }

  edges
}
