// Turns a register into plots, for the tests of the layout.
import ./brackets { Period }
import ./history
import ./lineages
import ./register
import ./samples { new_year }
import ./storyline { Plot }

// The two years may be in either order.
pub fn of(text: Str, a: Int, b: Int) -> List<Plot> {
  during(text, Period { earlier: new_year(min(a, b)), later: new_year(max(a, b)) })
}

pub fn during(text: Str, period: Period) -> List<Plot> {
  past = history.replay(register.parse(text).entries)
  found = brackets.find(past, period)
  lineages.separate(past).map(lineage => Plot(lineage, period, found))
}
