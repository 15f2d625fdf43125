// Whether sand is cut so finely that it may play very slowly.
import ./rules/cell { Cell }
import ./rules/grid { Grid }

// The time that a step takes grows with the square of the number of stacks, and a fine lattice
// takes seconds. The friend's castles have about 300, and a window adds one for each of its
// columns.
const most_stacks = 2000

// Partly filled cells are counted too, since they can settle into full ones.
pub fn is_intricate(sand: Grid) -> Bool {
  stacks(sand, each => each.is_solid()) > most_stacks
    or stacks(sand, each => each.grains > 0) > most_stacks
}

fn stacks(sand: Grid, is_in_one: fn(Cell) -> Bool) -> Int {
  var found = 0
  for i, each in sand.cells {
    if is_in_one(each) and (i % grid.height == 0 or not is_in_one(sand.cells[i - 1])) { found += 1 }
  }

  found
}
