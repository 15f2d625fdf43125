// What the parts of a snapshot can be. The rules and the picture take all this for granted, so a
// file that's been edited is held to it. Each limit is well beyond anything that play leads to.
import shading { Vec2 }
import ./life/flags { Flag, in_packet }
import ./play/silhouette { Silhouette }
import ./rules/cell { Load }
import ./rules/chunks { Body, Chunk, Lump, toughness }
import ./rules/clods { Clod }
import ./rules/currents { Stream }
import ./rules/grid { most_cells }
import ./rules/joints { Joint }
import ./rules/mechanics { deepest_beam }
import ./rules/proofs/descent

// A window of an odd shape lets a person drop sand far outside the grid, and an older castle may
// have a flag there.
const farthest: F32 = 100_000

// A chunk is lifted from inside the grid, and soon crumbles.
const farthest_chunk: F32 = 1000

const fastest: F32 = 100

// The whole beach crumbles into about 14,000.
const most_clods = 50_000

// This many steps take 30,000 years, and leave room to count on.
const highest_count = 60_000_000_000_000

pub fn count(number: Int) -> Bool { 0 <= number <= highest_count }

// This is false of anything that isn't a number, too.
fn is_within(vector: Vec2, limit: F32) -> Bool {
  vector.x.abs() <= limit and vector.y.abs() <= limit
}

fn is_in_grid(x: Int, y: Int) -> Bool { 0 <= x < grid.max_width and 0 <= y < grid.height }

pub fn pail(load: Load) -> Bool {
  count(load.grains) and load.water <= most_cells * cell.volume
}

pub fn clods(all: [Clod]) -> Bool { all.size <= most_clods and all.all(clod) }

// A clod picks up the water that it pushes out of its way as it lands.
fn clod(it: Clod) -> Bool {
  is_within(it.at, farthest)
    and is_within(it.velocity, fastest)
    and it.load.grains <= cell.packed_grains
    and it.load.water <= 2 * cell.volume
}

pub fn chunks(all: [Chunk]) -> Bool { all.size <= most_cells and all.all(chunk) }

fn chunk(it: Chunk) -> Bool {
  claim if result { descent.is_in_flight(it) }

  1 <= it.lumps.size <= most_cells and body(it.body) and it.lumps.all(lump)
}

// The proof that a chunk comes down only covers one that's within these. `descent.is_in_flight` has
// its own copy of each, and the claim on `chunk` holds them together.
const fastest_fall: F32 = 1.9
const most_rise_per_damage = 1.01

fn body(it: Body) -> Bool {
  is_within(it.at, farthest_chunk)
    and 1 <= it.inertia <= farthest_chunk * farthest_chunk
    and 0 <= it.damage <= toughness
    and it.velocity.x.abs() <= fastest
    and -fastest_fall <= it.velocity.y
    and F64(it.velocity.y) <= most_rise_per_damage * F64(it.damage)
    and it.spin.abs() <= fastest
    and it.angle.abs() <= farthest
}

// It was a full cell.
fn lump(it: Lump) -> Bool {
  is_within(it.offset, farthest_chunk)
    and cell.loose_grains <= it.load.grains <= cell.packed_grains
    and it.load.water <= cell.volume - it.load.grains * cell.grain_volume
}

pub fn streams(all: [Stream]) -> Bool { all.size <= most_cells and all.all(stream) }

fn stream(it: Stream) -> Bool {
  is_in_grid(it.x, it.y) and it.speed.abs() <= currents.top_speed and 0 <= it.depth <= farthest
}

// Each frame visits all of their cells. A cell is in a beam's joint, and in a few necks, each of
// whose joints goes right across it.
pub fn joints(all: [Joint]) -> Bool {
  all.all(joint) and all.sum(area) <= 4 * deepest_beam * most_cells
}

fn joint(it: Joint) -> Bool {
  it.more_on_left < deepest_beam
    and it.more_on_right < deepest_beam
    and is_in_grid(it.x - it.more_on_left, it.bottom)
    and is_in_grid(it.x + it.more_on_right, it.top)
    and it.bottom <= it.top
    and count(it.strain)
}

fn area(it: Joint) -> Int {
  (it.more_on_left + 1 + it.more_on_right) * (it.top + 1 - it.bottom)
}

pub fn flags(all: [Flag]) -> Bool { all.size <= in_packet and all.all(flag) }

fn flag(it: Flag) -> Bool {
  count(it.number)
    and is_within(it.foot, farthest)
    and 0 <= it.speed <= fastest
    and it.tilt.abs() <= 1
}

pub fn silhouette(it: Silhouette) -> Bool {
  it.stacks.all(stack => is_in_grid(stack.x, stack.top))
    and it.stacks.sum(stack => stack.top + 1 - stack.bottom) <= most_cells
    and 0 <= it.grandeur <= most_cells * grid.height
    and count(it.step)
}
