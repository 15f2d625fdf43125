// Castles and castle files for the tests to open.
import shading { vec2 }
import ../castle_file
import ../gestures { Playable }
import ../life/flags { Flag }
import ../play/silhouette { Silhouette }
import ../rules/beach { Beach, Parts }
import ../rules/cell { Cell, Load }
import ../rules/chunks { Chunk }
import ../rules/clods { Clod }
import ../rules/currents { Stream }
import ../rules/dice { Dice }
import ../rules/grid { Grid }
import ../rules/joints { Joint }
import ../snapshot { Snapshot }
import ../world { World, full_supply }

// It was saved before the day could be held, 32 seconds after a tower was turned out at x = 80.
pub const older_file: [u8] = embed "before-holding.sandcastle"

const empty = World.empty().beach

// An empty beach that differs from any other in nothing but its clock.
pub fn still_beach_at(clock: Size) -> List<u8> {
  beach = Beach(empty.sand, pail: empty.pail, clock: clock)
  castle_file.write(Snapshot { beach, flags: [], finest: Silhouette {} })
}

fn carve_slots(edit world: World, y: Int) {
  for x in 11..=131 by 15 {
    world.drag(:carve, vec2(F32(x), F32(y)), vec2(F32(x + 10), F32(y)), steps: 20)
  }
}

// Much of the beach is scooped up, turned out as walls four high, and carved with 189 slots.
pub fn slotted_wall() -> World {
  var world = World.empty()
  world.toggle_hold()
  for y in [F32(38), 34, 31] { world.drag(:scoop, vec2(0, y), vec2(150, y), steps: 400) }
  for y in [F32(26), 22, 18] { world.drag(:scoop, vec2(175, y), vec2(225, y), steps: 200) }
  world.leave(30)
  for level in 0..4 {
    for x in [F32(21), 49, 77, 105, 133] { world.click(:wall, x, 115) }
    for row in [12, 9, 6, 3, 0] { carve_slots(edit world, 28 + 18 * level + row) }
  }

  carve_slots(edit world, 43)
  world.leave(5)
  world
}

// A beach of these cells, with the rest of the sand in the pail.
pub fn drawn(cell_at: fn(grid.Line, grid.Line) -> Cell) -> Snapshot {
  sand = Grid(grid.max_width, cell_at)
  beach = Beach(sand, pail: Load { grains: full_supply - sand.total.grains })
  Snapshot { beach, flags: [], finest: Silhouette {} }
}

// ## Lattices

type Bar = Int where 1 <= it <= 3
type Hole = Int where 1 <= it <= 12
type Fill = Int where 39 <= it <= cell.packed_grains

// Posts and shelves, with holes between them. Each row of holes is moved along by `shift`.
pub data Lattice { post: Bar, shelf: Bar, width: Hole, height: Bar, shift: Hole, grains: Fill }

fn Lattice.has(self, x: Int, y: Int) -> Bool {
  (across, up) = (@post + @width, @shelf + @height)
  y % up < @shelf or (x + y / up * @shift) % across < @post
}

// It runs from end to end, and as high as the sand lasts.
pub fn Lattice.snapshot(self) -> Snapshot {
  var rows = 0, left = full_supply
  while rows < grid.height and left >= grid.max_width * @grains {
    for x in 0..grid.max_width {
      if @has(x, rows) { left -= @grains }
    }

    rows += 1
  }

  drawn((x, y) => Cell.sand(if y < rows and @has(x, y) { @grains } else { 0 }, 40))
}

pub fn finest_lattice() -> Snapshot {
  var world = World.empty()
  world.bring_back(
    Lattice { post: 1, shelf: 1, width: 12, height: 1, shift: 6, grains: 50 }.snapshot()
  )
  world.step(none)
  world.snapshot()
}

// ## Files at the limits

// A share of the largest size that a file may give.
pub table Reach | share: F32 {
  least         | -1
  low           | -0.01
  zero          | 0
  high          | 0.01
  most          | 1
}

type Column = Int where 0 <= it < grid.max_width
type Row = Int where 0 <= it < grid.height
type Span = Int where 1 <= it <= 25
pub data Patch { x: Column, y: Row, width: Span, height: Int, of: Cell }

// A file with every number about as far from the usual as it may be.
pub fn far_fetched(patches: [Patch; 3], reaches: [Reach; 8]) -> List<u8> {
  [a, b, c, d, e, f, g, h] = reaches.map(reach => reach.share) else panic("there are eight")
  sand = Grid(grid.max_width, (x, y) => {
    patches.first_where(it => it.x <= x < it.x + it.width and (y - it.y).abs() <= it.height)?.of
      else Cell {}
  })

  load = Load { grains: 50, water: 1800 }
  body = chunks.Body {
    at: vec2(a, b) * 1000,
    inertia: 1 + c.abs() * 999_999,
    velocity: vec2(d * 100, -e.abs() * 1.9),
    angle: f * 100_000,
    spin: g * 100,
  }

  lumps = List.filled_by(5, i => chunks.Lump { offset: vec2(h, c) * F32(250 * i), load })
  beach = Beach.resume(Parts {
    pail: Load { grains: full_supply - sand.total.grains - 300, water: 138_240_000 },
    sand,
    falling: [Clod { at: vec2(h, g) * 100_000, velocity: vec2(f, e) * 100, load }],
    tumbling: [Chunk { body, lumps }],
    streams: [Stream { x: 239, y: 119, speed: d * 0.45, depth: a.abs() * 100_000 }],
    joints: [Joint { x: 232, bottom: 0, top: 119, strain: 1 << 45, more_on_right: 7 }],
    clock: 1 << 45,
    held_steps: 1 << 45,
    is_day_held: false,
    dice: Dice(1),
  })

  flag = Flag { number: 1 << 45, foot: vec2(b, d) * 100_000, speed: h.abs() * 100 }
  castle_file.write(Snapshot { beach, flags: [flag], finest: Silhouette {} })
}

pub fn far_fetched_files() -> List<List<u8>> {
  column = Patch { x: 0, y: 0, width: 25, height: 119, of: Cell.sand(50, 100) }
  patches = [column, Patch { ..column, x: 230 }, Patch { ..column, x: 99, of: Cell.sand(0, 0) }]
  Reach.all.map(reach => far_fetched(patches, [reach; 8]))
}
