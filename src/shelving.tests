import ./plots
import ./samples { EventCount }

test "each figure is on one shelf, and only a wide one makes a shelf wider" (
  seed: u32,
  count: EventCount,
) {
  figures = plots.of(samples.register(seed, count), 1850, 1880).map(plot => Figure(plot))
  widths = figures.map(figure => figure.width()).sorted()
  shelves = shelve(figures)
  expect shelves.flat_map(shelf => shelf.figures.map(figure => figure.width())).sorted() == widths

  for shelf in shelves {
    expect shelf.width == shelf.figures.sum(figure => figure.width() + figure_gap) - figure_gap
    expect shelf.width <= max(shelf_width, widths[widths.size - 1])
  }
}
