import ./plots
import ./samples { EventCount, Year }

fn clutter_of(text: Str, earlier: Int, later: Int) -> Int {
  plots.of(text, earlier, later).sum(plot => clutter(plot, best_storyline(plot)))
}

test "a transfer's parties become neighbors, even inside two mergers" {
  text = """
    1850-01-01 found A + B + C + D
    1860-01-01 transfer A -> D
    1870-01-01 merge A + B -> E
    1870-01-01 merge C + D -> F
    1880-01-01 merge E + F -> G
    """
  expect clutter_of(text, each(1850, 1865), each(1865, 1880)) == 0
}

test "the search mends a first guess that crosses" {
  text = """
    1850-01-01 found A + B + C
    1860-01-01 transfer A -> B
    1870-01-01 divide B -> D + E
    1880-01-01 merge D + C -> F
    """
  plot = plots.of(text, 1850, 1880)[0]
  expect clutter(plot, storyline.tell(plot, chained(plot))) > 0
  expect clutter_of(text, 1850, 1880) == 0
}

test "three divisions that merge in a ring cross as little as they can" {
  text = """
    1850-01-01 found A + B + C
    1860-01-01 divide A -> A1 + A2
    1860-01-01 divide B -> B1 + B2
    1860-01-01 divide C -> C1 + C2
    1870-01-01 merge A2 + B1 -> X
    1870-01-01 merge B2 + C1 -> Y
    1870-01-01 merge C2 + A1 -> Z
    """
  expect clutter_of(text, 1850, 1870) == 4
}

test "a ranking always lists each line once" (seed: u32, count: EventCount, a: Year, b: Year) {
  var rng = random.new(seed)
  for plot in plots.of(samples.register(seed, count), a, b) {
    lines = plots.as_founded(plot)
    expect chained(plot).sorted() == lines and varied(lines, edit rng).sorted() == lines
  }
}
