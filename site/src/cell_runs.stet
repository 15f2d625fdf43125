// A grid's cells as runs of like ones. Most of a beach is air, sea or soaked sand, and lists of
// plain numbers are the quickest thing to encode, so a beach can be kept between two frames.
import ./rules/cell { Cell }
import ./rules/grid { Grid, most_cells }

// The lists have an item for each run.
pub data Runs { grains: List<u8> = [], water: List<u16> = [], counts: List<u16> = [] }

pub fn Runs.of(sand: Grid) -> Runs {
  var runs = Runs {}, start = 0
  for end in 1..=sand.cells.size {
    if end < sand.cells.size and sand.cells[end] == sand.cells[start] { continue }
    runs.grains.push(u8(sand.cells[start].grains))
    runs.water.push(u16(sand.cells[start].water))
    runs.counts.push(u16(end - start))
    start = end
  }

  runs
}

// It's none unless they fill the whole beach, with no cell holding more than it can.
pub fn Runs.grid(self) -> Grid? {
  if @grains.size != @counts.size or @water.size != @counts.size { return none }
  var cells = List<Cell>()
  for i, count in @counts {
    (grains, water) = (try cell.Grains.of(@grains[i]), Int(@water[i]))
    if water > cell.space_beside(grains) or count > most_cells - cells.size { return none }
    cells.grow_by(count, Cell { grains, water })
  }

  if cells.size != most_cells { return none }
  Grid(grid.max_width, (x, y) => cells[grid.index(x, y)])
}
