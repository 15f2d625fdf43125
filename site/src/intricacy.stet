// Whether sand is cut so finely that it may play very slowly. It goes by strips, which are
// unbroken runs of sand in one column. Unlike a survey's stacks, they needn't be connected to the
// ground.
import ./rules/cell { Cell }
import ./rules/grid { Grid }

// The time that a step takes grows with the square of the number of strips, and a fine lattice
// takes seconds. The friend's castles have about 300, and a window adds one for each of its
// columns.
const most_strips = 2000

// Partly filled cells are counted too, since they can settle into full ones.
pub fn is_intricate(sand: Grid) -> Bool {
  strips(sand, each => each.is_solid()) > most_strips
    or strips(sand, each => each.grains > 0) > most_strips
}

fn strips(sand: Grid, is_in_one: fn(Cell) -> Bool) -> Int {
  var found = 0
  for i, each in sand.cells {
    if is_in_one(each) and (i % grid.height == 0 or not is_in_one(sand.cells[i - 1])) { found += 1 }
  }

  found
}
