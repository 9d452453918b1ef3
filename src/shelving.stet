// Sets the figures side by side on shelves, each of which has its own timeline.
import ./figure { Figure }
import ./measures { shelf_gap }
import ./timeline { Timeline }

const figure_gap = 40

// A shelf holds this much, unless a single lineage is wider.
const shelf_width = 1200

// The figures are numbered from 0, across all the shelves. Each one's shapes are measured from
// `left`.
pub data PlacedFigure { number: Size, left: Int, figure: Figure }

pub data PlacedShelf { top: Int, rows: Timeline, figures: List<PlacedFigure> }

// `bottom` is below the gap that follows the last shelf.
pub data Layout { shelves: List<PlacedShelf> = [], figure_count: Size = 0, right: Int, bottom: Int }

pub fn Layout.new(take figures: List<Figure>, left: Int, top: Int) -> Layout {
  var layout = Layout { right: left, bottom: top }
  for shelf in take shelve(figures) { layout.add(shelf, left) }
  layout
}

fn Layout.add(edit self, take shelf: Shelf, left: Int) {
  top = @bottom
  rows = Timeline(shelf.figures.flat_map(figure => figure.slots_needed()), top)
  var figures = List<PlacedFigure>(), x = left
  for figure in take shelf.figures {
    width = figure.width()
    figures.push(PlacedFigure { number: @figure_count, left: x, figure })
    @figure_count += 1
    x += width + figure_gap
  }

  @right = max(@right, left + shelf.width)
  @bottom = rows.bottom + shelf_gap
  @shelves.push(PlacedShelf { top, rows, figures })
}

type Shelf { figures: List<Figure> = [], width: Int = 0 }

// Puts each figure on the first shelf that has room, beginning with the busiest, so that the
// municipalities to which little happened end up together on short shelves.
fn shelve(take figures: List<Figure>) -> List<Shelf> {
  figures.sort_by(figure => -figure.stage_count())
  room = figures.map(figure => figure.width()).max().map(widest => max(widest, shelf_width))
    else shelf_width

  var shelves = List<Shelf>()
  for figure in take figures {
    if edit shelves.first_where(shelf => shelf.width + figure_gap + figure.width() <= room)
        is some(shelf) {
      shelf.width += figure_gap + figure.width()
      shelf.figures.push(figure)
    } else {
      width = figure.width()
      shelves.push(Shelf { figures: [figure], width })
    }
  }

  shelves
}
