// Turns a register into plots, for the tests of the layout.
import random
import ./brackets { Period }
import ./history
import ./lineages { Line }
import ./register
import ./samples { new_year }
import ./storyline { Plot }

// The two years may be in either order.
pub fn of(text: Str, a: Int, b: Int) -> List<Plot> {
  during(text, Period { earlier: new_year(min(a, b)), later: new_year(max(a, b)) })
}

pub fn during(text: Str, period: Period) -> List<Plot> {
  past = history.replay(register.parse(text).entries)
  found = brackets.find(past, period)
  lineages.separate(past).map(lineage => Plot(lineage, period, found))
}

// The ranking that has the lines in the order of their founding.
pub fn as_founded(plot: Plot) -> List<Line> {
  List.filled_by(plot.enclosures.size, line => Line(line))
}

pub fn shuffled(plot: Plot, seed: u32) -> List<Line> {
  var ranking = as_founded(plot), rng = random.new(seed)
  rng.shuffle(edit ranking)
  ranking
}
