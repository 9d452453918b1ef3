// Spaces items along one axis, given which have to stay to the left of which. A position is an
// item's middle. The average of two valid arrangements is valid too, and is used to share a push.
import graph { Graph }

const pushing_rounds = 40
const settling_rounds = 10

pub type Spacing {
  half_widths: List<Int>,
  to_left: Graph,
  to_right: Graph,
  left_first: List<u32>,
  // The least that the items fit in.
  pub readonly width: Int = 0,
}

// Each pair of `neighbors` is a left item and a right one.
pub fn Spacing.new(take half_widths: List<Int>, neighbors: [(Int, Int)]) -> Spacing {
  to_right = Graph.from_edges(half_widths.size, neighbors) else panic("a neighbor is an item")
  to_left = to_right.reversed()
  left_first = to_left.reverse_toposort() catch _ { panic("two items never change places") }

  var spacing = Spacing { half_widths, to_left, to_right, left_first }
  for item, x in spacing.packed_left() {
    spacing.width = max(spacing.width, x + spacing.half_widths[item])
  }

  spacing
}

// Returns valid positions, with each item as near as it gets to the middle of its `pulls`.
pub fn Spacing.balanced(self, pulls: [List<Size>]) -> List<Int> {
  lowest = @packed_left()
  highest = @pushed_left(List.filled(pulls.size, @width))
  var xs = halfway(lowest, highest)

  // At first an item may push its neighbors aside, and later it only takes the room that's free.
  for _ in 0..pushing_rounds {
    for item, others in pulls {
      if middle_of(xs, others) is some(x) { xs[item] = x.clamp(lowest[item], highest[item]) }
    }

    xs = halfway(@pushed_right(copy xs), @pushed_left(xs))
  }

  for _ in 0..settling_rounds {
    for item, others in pulls {
      if middle_of(xs, others) is some(x) {
        xs[item] = x.clamp(@leftmost(xs, item), @rightmost(xs, item))
      }
    }
  }

  xs
}

// This is the median, so that the middle one of three partners runs straight on.
fn middle_of(xs: [Int], items: [Size]) -> Int? {
  if items.is_empty() { return none }
  sorted = items.map(item => xs[item]).sorted()
  (sorted[(sorted.size - 1) / 2] + sorted[sorted.size / 2]) / 2
}

fn halfway(a: [Int], b: [Int]) -> List<Int> {
  List.filled_by(a.size, item => (a[item] + b[item]) / 2)
}

fn Spacing.packed_left(self) -> List<Int> { @pushed_right(List.filled(@half_widths.size, 0)) }

fn Spacing.pushed_right(self, take xs: List<Int>) -> List<Int> {
  for item in @left_first { xs[item] = max(xs[item], @leftmost(xs, item)) }
  xs
}

fn Spacing.pushed_left(self, take xs: List<Int>) -> List<Int> {
  for item in reverse @left_first { xs[item] = min(xs[item], @rightmost(xs, item)) }
  xs
}

fn Spacing.leftmost(self, xs: [Int], item: Size) -> Int {
  var edge = 0
  for other in @to_left.successors(item) { edge = max(edge, xs[other] + @half_widths[other]) }
  edge + @half_widths[item]
}

fn Spacing.rightmost(self, xs: [Int], item: Size) -> Int {
  var edge = @width
  for other in @to_right.successors(item) { edge = min(edge, xs[other] - @half_widths[other]) }
  edge - @half_widths[item]
}
