// Water that stands above the sand. It follows the shallow-water equations, so waves travel,
// steepen and run up the beach. A column can hold several pools, such as one in a gateway and one
// on the wall above it.
import ./cell
import ./dice { Dice }
import ./grid { Grid, Line, index }

// This is weaker than the sand's gravity, so that no wave crosses a whole cell in a step.
pub const gravity: F32 = 0.009

pub const top_speed: F32 = 0.45
const bed_friction: F32 = 0.005

// Moving water wears the sand down to this slope, in grains from one column to the next.
const washed_slope = 12

// A place where water can pass from column x to the next. y is the lowest row that's open in both.
// A positive speed is toward the sea, and `depth` is that of the water that's crossing.
pub data Stream { x: Line, y: Line, speed: F32, depth: F32 }

// `speeds` has the streams' speeds again, cell by cell, for the next step to look up.
pub type Currents { pub readonly streams: List<Stream> = [], speeds: List<F32> }

pub fn Currents.new(sand: Grid) -> Currents {
  Currents { speeds: List.filled(sand.cells.size, F32(0)) }
}

pub fn Currents.resume(sand: Grid, take streams: List<Stream>) -> Currents {
  proved require every stream in streams { sand.has(stream.x, stream.y) }
  claim never panics

  var water = Currents { ..Currents(sand), streams }
  water.note_speeds()
  water
}

pub fn Currents.flow(edit self, edit sand: Grid, edit dice: Dice) {
  claim sand.total == old sand.total

  sink(edit sand)
  @accelerate(sand)
  for stream in @streams {
    carry_water(edit sand, stream)
    if dice.between(0, 1) < stream.speed.abs() / top_speed { wash(edit sand, stream) }
  }
}

fn sink(edit sand: Grid) {
  claim sand.total == old sand.total

  for x in 0..sand.width {
    for y in 1..grid.height {
      if sand.at(x, y).water > 0 and not sand.is_solid(x, y - 1) {
        _ = sand.move_water(x, y, x, y - 1, sand.at(x, y).free_water())
      }
    }
  }
}

// The highest cell of the pool that covers this one.
fn surface_row(sand: Grid, x: Line, y: Line) -> Line {
  var row = y
  while sand.at(x, row).room_for_water() == 0 and not sand.is_solid(x, row + 1) { row += 1 }
  row
}

// The height of the water over an open cell, or of the sand in it if there's no water.
pub fn level_over(sand: Grid, x: Line, y: Line) -> F32 {
  row = surface_row(sand, x, y)
  bed_in(sand, x, row) + F32(sand.at(x, row).free_water()) / cell.volume
}

fn bed_in(sand: Grid, x: Line, y: Line) -> F32 {
  F32(y) + F32(sand.at(x, y).fill()) / cell.loose_grains
}

fn Currents.accelerate(edit self, sand: Grid) {
  @streams.clear()
  for x in 0..sand.width - 1 {
    var was_open = false
    for y in 0..grid.height {
      is_open = not sand.is_solid(x, y) and not sand.is_solid(x + 1, y)
      if is_open and not was_open and @stream_at(sand, x, y) is some(stream) {
        @streams.push(stream)
      }

      was_open = is_open
    }
  }

  @note_speeds()
}

// The rows above and below get the speed too, so that it survives a small shift of the bed.
fn Currents.note_speeds(edit self) {
  @speeds.fill(0)
  for stream in @streams {
    for y in max(stream.y - 1, 0)..min(stream.y + 2, grid.height) {
      @speeds[index(stream.x, y)] = stream.speed
    }
  }
}

fn Currents.stream_at(self, sand: Grid, x: Line, y: Line) -> Stream? {
  bed = max(bed_in(sand, x, y), bed_in(sand, x + 1, y))
  (left, right) = (level_over(sand, x, y) - bed, level_over(sand, x + 1, y) - bed)
  if max(left, right) < 0.01 { return none }

  // The water that arrives here brings its speed with it, which is what makes a wave break.
  before = @speeds[index(x, y)]
  from_left = max(@speeds[index(max(x - 1, 0), y)], 0)
  from_right = min(@speeds[index(x + 1, y)], 0)
  carried = before + from_left * (from_left - before) - from_right * (from_right - before)

  pushed = carried + gravity * (left - right)
  slowed = pushed / (1 + bed_friction * pushed.abs() / max(left, right))
  speed = slowed.clamp(-top_speed, top_speed)
  Stream { x, y, speed, depth: max(if speed > 0 { left } else { right }, 0) }
}

// A volume that's measured in cells, as a number of drops.
pub fn to_drops(cells: F32) -> Int { (cells * cell.volume).to_int_clamped(-1_000_000, 1_000_000) }

// Skims water off the top of one pool, and lays it on top of the other.
fn carry_water(edit sand: Grid, stream: Stream) {
  claim sand.total == old sand.total

  (from, to) = if stream.speed > 0 { (stream.x, stream.x + 1) } else { (stream.x + 1, stream.x) }
  var drops = to_drops(stream.speed.abs() * stream.depth)
  var from_y = surface_row(sand, from, stream.y), to_y = surface_row(sand, to, stream.y)
  while drops > 0 and from_y >= stream.y and sand.has(to, to_y) and not sand.is_solid(to, to_y) {
    drops -= sand.move_water(from, from_y, to, to_y, min(drops, sand.at(from, from_y).free_water()))
    if sand.at(from, from_y).free_water() == 0 { from_y -= 1 } else { to_y += 1 }
  }
}

// Rolls a few grains down the bed, if that's steeper than moving water leaves it.
fn wash(edit sand: Grid, stream: Stream) {
  claim sand.total == old sand.total

  (left, right) = (stream.x, stream.x + 1)
  fall = sand.bed_height(left, stream.y) - sand.bed_height(right, stream.y)
  if fall.abs() <= washed_slope { return }
  (from, to) = if fall > 0 { (left, right) } else { (right, left) }
  sand.move_sand(from, sand.top_grains_row(from, stream.y), to, sand.floor_at(to, stream.y), 2)
}

// Pours water from outside onto the pool that covers a cell. A negative amount drains the pool.
pub fn pour(edit sand: Grid, x: Line, floor: Line, drops: Int) {
  claim sand.total.grains == old sand.total.grains

  goal = sand.total.water + drops
  var y = surface_row(sand, x, floor)
  while sand.total.water != goal and sand.has(x, y) and not sand.is_solid(x, y) {
    sand.add_water(x, y, goal - sand.total.water)
    y += if drops > 0 { 1 } else { -1 }
  }
}
