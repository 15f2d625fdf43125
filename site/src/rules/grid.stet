// The beach as a grid of cells, seen from the side. x runs toward the sea, and y runs up from the
// bedrock. Other modules can only change a cell through these methods, each of which says what it
// does to the totals.
import ./cell { Cell, Drops, Grains, Load }

pub const height = 120
pub const max_width = 240
pub const most_cells = max_width * height

pub type Width = Int where 1 <= it <= max_width

// A column or a row, which may lie a little way outside the grid.
pub type Line = Int where -1000 <= it <= 1000

// The bedrock and the two ends of the beach act as dry sand that never moves.
const wall = Cell { grains: cell.packed_grains }
const air = Cell {}

pub type Grid {
  pub readonly width: Width,
  pub readonly cells: List<Cell>,
  pub readonly total: Load,
} where cells.size == width * height
  claim @total.grains == @cells.sum(each => each.grains)
  claim @total.water == @cells.sum(each => each.water)

pub fn Grid.new(width: Width, cell_at: fn(Line, Line) -> Cell) -> Grid {
  cells = List.filled_by(width * height, i => cell_at(i / height, i % height))
  total = Load { grains: cells.sum(each => each.grains), water: cells.sum(each => each.water) }
  Grid { width, cells, total }
}

// Cells are stored a column at a time, and so is anything else that's kept for each cell.
pub fn index(x: Line, y: Line) -> Int { x * height + y }

pub fn Grid.has(self, x: Line, y: Line) -> Bool { 0 <= x < @width and 0 <= y < height }

pub fn Grid.at(self, x: Line, y: Line) -> read Cell {
  if @has(x, y) { return @cells[index(x, y)] }
  if y >= height and 0 <= x < @width { air } else { wall }
}

pub fn Grid.is_solid(self, x: Line, y: Line) -> Bool { @at(x, y).is_solid() }

// The lowest open cell that something dropped from (x, y) would reach. From inside the sand, it's
// the first open cell above.
pub fn Grid.floor_at(self, x: Line, y: Line) -> Line {
  require 0 <= x < @width

  var floor = y
  while @is_solid(x, floor) { floor += 1 }
  while not @is_solid(x, floor - 1) { floor -= 1 }
  floor
}

// The row of the grains that lie on top of that floor.
pub fn Grid.top_grains_row(self, x: Line, y: Line) -> Line {
  floor = @floor_at(x, y)
  if @at(x, floor).grains > 0 { floor } else { floor - 1 }
}

// How high that floor and the grains on it stand, in grains.
pub fn Grid.bed_height(self, x: Line, y: Line) -> Int {
  floor = @floor_at(x, y)
  floor * cell.loose_grains + @at(x, floor).grains
}

// Cells are always replaced whole. If one were ever edited in place, the page would have to copy
// every cell that it reads.
fn Grid.set(edit self, x: Line, y: Line, after: Cell) {
  require @has(x, y)

  before = @cells[index(x, y)]
  @total.grains += after.grains - before.grains
  @total.water += after.water - before.water
  @cells[index(x, y)] = after
}

// Moves up to `most` grains out of a cell and into `load`, with the water that clings to them.
pub fn Grid.dig(edit self, x: Line, y: Line, most: Grains, edit load: Load) {
  claim @total.grains + load.grains == old (@total.grains + load.grains)
  claim @total.water + load.water == old (@total.water + load.water)

  here = @at(x, y)
  if not @has(x, y) or here.grains == 0 { return }
  grains = min(most, here.grains)
  water = here.pore_water() * grains / here.grains
  @set(x, y, Cell { grains: here.grains - grains, water: here.water - water })
  load = Load { grains: load.grains + grains, water: load.water + water }
}

// Tops a cell up to `limit` grains from `load`, with their share of its water. Any water that they
// push out of the cell joins the load.
pub fn Grid.fill(edit self, x: Line, y: Line, limit: Grains, edit load: Load) {
  claim @total.grains + load.grains == old (@total.grains + load.grains)
  claim @total.water + load.water == old (@total.water + load.water)

  if not @has(x, y) { return }
  here = @at(x, y)
  added = (limit - here.grains).clamp(0, load.grains)
  offered = if added == load.grains { load.water } else { load.water * added / load.grains }
  grains = here.grains + added
  water = min(here.water + offered, cell.space_beside(grains))
  load = Load { grains: load.grains - added, water: load.water + here.water - water }
  @set(x, y, Cell { grains, water })
}

// Moves up to `most` grains to another cell, until that has `limit`. They change places with any
// water that's in their way.
pub fn Grid.move_sand(
  edit self,
  x: Line,
  y: Line,
  to_x: Line,
  to_y: Line,
  most: Grains,
  limit: Grains = cell.loose_grains,
) {
  claim @total == old @total

  if not @has(x, y) or not @has(to_x, to_y) or (x == to_x and y == to_y) { return }
  (from, to) = (@at(x, y), @at(to_x, to_y))
  moved = min(min(most, from.grains), limit - to.grains)
  if moved <= 0 { return }
  clinging = from.pore_water() * moved / from.grains
  carried = min(clinging, cell.space_beside(to.grains + moved) - to.water)
  @set(x, y, Cell { grains: from.grains - moved, water: from.water - carried })
  @set(to_x, to_y, Cell { grains: to.grains + moved, water: to.water + carried })
}

// Moves up to `most` drops to another cell, and returns how many went.
pub fn Grid.move_water(edit self, x: Line, y: Line, to_x: Line, to_y: Line, most: Drops) -> Drops {
  claim @total == old @total

  if not @has(x, y) or not @has(to_x, to_y) { return 0 }
  moved = min(min(most, @at(x, y).water), @at(to_x, to_y).room_for_water())
  if moved == 0 { return 0 }
  @set(x, y, Cell { ..@at(x, y), water: @at(x, y).water - moved })
  @set(to_x, to_y, Cell { ..@at(to_x, to_y), water: @at(to_x, to_y).water + moved })
  moved
}

// Adds as much of this water as fits, from the sea or a bottle. A negative amount takes it away.
pub fn Grid.add_water(edit self, x: Line, y: Line, drops: Int) {
  claim @total.grains == old @total.grains

  if not @has(x, y) { return }
  here = @at(x, y)
  @set(x, y, Cell { ..here, water: here.water + drops.clamp(-here.water, here.room_for_water()) })
}
