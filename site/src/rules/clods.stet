// Small lumps of sand in the air, from a few trickling grains to the rubble of a fallen tower.
import shading { Vec2, vec2 }
import ./cell { Load }
import ./grid { Grid, Line }
import ./places { center, line }

// Places are measured in cells, and time in steps.
pub const gravity: F32 = 0.02

// Nothing moves a whole cell in a step, so nothing can pass through a thin wall.
pub const top_speed: F32 = 0.95

pub data Clod { at: Vec2, velocity: Vec2, load: Load }

pub spec fn grains_in(sand: Grid, clods: [Clod]) -> Int {
  sand.total.grains + clods.sum(clod => clod.load.grains)
}

// Knocks up to `most` grains out of a cell and into the air.
pub fn knock_loose(
  edit sand: Grid,
  edit clods: List<Clod>,
  x: Line,
  y: Line,
  most: cell.Grains,
  velocity: Vec2,
) {
  claim grains_in(sand, clods) == old grains_in(sand, clods)

  var load = Load {}
  sand.dig(x, y, most, edit load)
  clods.push(Clod { at: center(x, y), velocity, load })
}

// Moves every clod on by a step, and puts those that land back in the grid.
pub fn fly(edit sand: Grid, edit clods: List<Clod>) {
  claim grains_in(sand, clods) == old grains_in(sand, clods)

  for edit clod in clods {
    clod.move(sand)
    if not clod.has_landed(sand) or clod.roll_off(sand) { continue }
    x = line(clod.at.x)
    heap_up(edit sand, x, line(clod.at.y), edit clod.load)

    // If that column was full to the sky, what's left tries the next one.
    if not clod.load.is_empty() { clod.at = center((x + 1) % sand.width, grid.height) }
  }

  clods.retain(clod => not clod.load.is_empty())
}

fn Clod.move(edit self, sand: Grid) {
  // A chunk may have been poking through an end of the beach when it crumbled.
  @at.x = @at.x.clamp(0, F32(sand.width) - 0.01)

  is_in_water = sand.at(line(@at.x), line(@at.y)).free_water() > cell.volume / 2
  drag: F32 = if is_in_water { 0.88 } else { 0.995 }
  @velocity = (@velocity * drag - vec2(0, gravity)).map(speed => speed.clamp(-top_speed, top_speed))
  if sand.is_solid(line(@at.x + @velocity.x), line(@at.y)) { @velocity.x *= -0.2 }
  if sand.is_solid(line(@at.x + @velocity.x), line(@at.y)) { @velocity.x = 0 }
  @at.x += @velocity.x
  if sand.is_solid(line(@at.x), line(@at.y + @velocity.y)) { @velocity.y = min(@velocity.y, 0) }
  @at.y += @velocity.y
}

fn Clod.has_landed(self, sand: Grid) -> Bool { sand.is_solid(line(@at.x), line(@at.y)) }

// A clod that has landed rolls down any steep slope, or a shower of them would build a needle.
// Returns true if that takes it over a cliff, and into the air again.
fn Clod.roll_off(edit self, sand: Grid) -> Bool {
  while @has_landed(sand) {
    (x, top) = (line(@at.x), sand.floor_at(line(@at.x), line(@at.y)) - 1)
    ways = if @velocity.x < 0 { [-1, 1] } else { [1, -1] }
    way = ways.first_where(side => is_drop(sand, x + side, top)) else return false
    (@at, @velocity.x) = (center(x + way, top - 2), F32(way) * 0.15)
  }

  true
}

fn is_drop(sand: Grid, x: Line, y: Line) -> Bool {
  not sand.is_solid(x, y) and not sand.is_solid(x, y - 1)
}

// Fills the column from this cell up.
fn heap_up(edit sand: Grid, x: Line, from: Line, edit load: Load) {
  claim sand.total.grains + load.grains == old (sand.total.grains + load.grains)

  for y in from..grid.height {
    // Water that's pushed up against the roof of a cave runs out of the slice.
    if load.grains == 0 and sand.is_solid(x, y) { load.water = 0 }
    if load.is_empty() { return }
    if not sand.is_solid(x, y) { sand.fill(x, y, cell.loose_grains, edit load) }
  }
}
