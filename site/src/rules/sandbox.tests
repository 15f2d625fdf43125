// Small beaches for the tests to work on.
import ./cell { Cell, Percent }
import ./grid { Grid, Width }

// A rectangle of like cells, given by its bottom left corner and its size.
pub data Block { x: Int, y: Int, width: Int, height: Int, of: Cell }

pub fn block(x: Int, y: Int, width: Int, height: Int, of: Cell) -> Block {
  Block { x, y, width, height, of }
}

pub fn packed(wetness: Percent) -> Cell { Cell.sand(cell.packed_grains, wetness) }
pub fn loose(wetness: Percent) -> Cell { Cell.sand(cell.loose_grains, wetness) }
pub const water = Cell { water: cell.volume }
pub const air = Cell {}

// Later blocks replace earlier ones.
pub fn sandbox(width: Width, blocks: [Block]) -> Grid {
  Grid(width, (x, y) => {
    blocks.last_where(b => b.x <= x < b.x + b.width and b.y <= y < b.y + b.height)?.of else air
  })
}
