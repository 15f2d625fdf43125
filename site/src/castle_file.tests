import shading { vec2 }
import ./gestures { Gesture, Playable, Up }
import ./play/tools { Tool }
import ./rules/cell { Cell }
import ./rules/grid { Grid }
import ./rules/joints { Joint }
import ./rules/survey { Survey }
import ./world { World, full_supply }

// A tower's head is falling, with a flag on it, and another tower is strained by a notch. So it has
// some of everything that a file holds.
fn busy_world() -> World {
  var world = World.empty()
  for (tool, x) in [(Tool.tower, F32(50)), (:tower, 80), (:flag, 80)] { world.click(tool, x, 110) }

  world.carve(vec2(65, 50.5), vec2(50, 50.5))
  world.carve(vec2(95, 50.5), vec2(76, 50.5))
  world
}

fn opened(file: [u8]) -> World {
  var world = World.empty()
  world.bring_back(read(file, full_supply))
  world
}

fn flaw_of(file: [u8]) -> Flaw? {
  _ = read(file, full_supply) catch flaw { return flaw }
  none
}

fn sealed(contents: Contents) -> List<u8> { seal(bytes.encode(contents)) }

// As someone who knew the format would edit it, with a checksum to match.
pub fn with_more_in_pail(file: [u8], grains: Int) -> List<u8> {
  var contents = unseal(file)
  contents.pail.grains += grains
  sealed(contents)
}

test "a head that's saved as it falls comes back just where it was, and goes on just as it did" {
  set_time_limit(10m)
  var world = busy_world()
  beach = copy world.beach
  expect [beach.tumbling.size, beach.falling.size, beach.joints.size, beach.water.streams.size].all(
    size => size > 0
  )
  expect world.flags.size == 1 and world.finest.grandeur > 0

  var back = opened(write(world.snapshot()))
  is_same = back.snapshot() == world.snapshot()
  world.leave(10)
  back.leave(10)
  is_still_same = back.snapshot() == world.snapshot()
  expect is_same and is_still_same
}

// A file names its fields, so renaming one in the code could change this, though play hadn't.
test "a castle is written as the same bytes that it always has been" {
  set_time_limit(10m)
  file = write(busy_world().snapshot())
  expect (file.size, crc.crc32(0, file)) == (19_733, 3_031_244_929)
}

fn reads_back(world: World) -> Bool {
  read(write(world.snapshot()), full_supply) == world.snapshot()
}

test "a day that's held, or has been, comes back so, and its waves go on just as they did" {
  set_time_limit(10m)
  var world = busy_world()
  world.toggle_hold()
  for _ in 0..100 { world.step(none) }
  if each(false, true) { world.toggle_hold() }
  expect reads_back(world)

  var back = opened(write(world.snapshot()))
  world.leave(1)
  back.leave(1)
  is_same = back.snapshot() == world.snapshot()
  expect is_same
}

// It was saved before the day could be held, 32 seconds after a tower was turned out at x = 80.
pub const older_file: [u8] = embed "samples/before-holding.sandcastle"

test "a castle from before the day could be held opens as it was, with the day running" {
  beach = opened(older_file).beach
  expect (beach.clock, beach.age(), beach.is_day_held) == (1920, 1920, false)
  expect beach.pail.grains == 186_581 and beach.sand.at(80, 50).packing() == 100
}

type Steps = Int where 0 <= it <= 3

test "whatever play leads to reads back as it was" (gestures: [(Gesture, Steps); 5], cut: Up) {
  set_time_limit(10m)
  var world = World.empty()
  world.click(:tower, 80, 110)
  world.slash(cut, cut)
  for (gesture, steps) in gestures {
    world.perform(gesture, steps)
    expect reads_back(world)
  }
}

test "the whole beach reads back all through its fall, when it's cut off the bedrock" {
  set_time_limit(10m)
  var world = World.with_castle()
  expect reads_back(world)
  world.slash(2, 2)
  var most_clods = 0
  for _ in 0..60 {
    world.step(none)
    most_clods = max(most_clods, world.beach.falling.size)
    expect reads_back(world)
  }

  expect most_clods > 7000
}

fn carve_slots(edit world: World, y: Int) {
  for x in 11..=131 by 15 {
    world.drag(:carve, vec2(F32(x), F32(y)), vec2(F32(x + 10), F32(y)), steps: 20)
  }
}

// Much of the beach is scooped up, turned out as walls four high, and carved with 189 slots.
pub fn slotted_wall() -> World {
  var world = World.empty()
  world.toggle_hold()
  for y in [F32(38), 34, 31] { world.drag(:scoop, vec2(0, y), vec2(150, y), steps: 400) }
  for y in [F32(26), 22, 18] { world.drag(:scoop, vec2(175, y), vec2(225, y), steps: 200) }
  world.leave(30)
  for level in 0..4 {
    for x in [F32(21), 49, 77, 105, 133] { world.click(:wall, x, 115) }
    for row in [12, 9, 6, 3, 0] { carve_slots(edit world, 28 + 18 * level + row) }
  }

  carve_slots(edit world, 43)
  world.leave(5)
  world
}

test "a wall that's carved with 189 slots reads back as it was" {
  set_time_limit(20m)
  world = slotted_wall()
  expect Survey(world.beach.sand).stacks.size > 2000 and world.finest.grandeur > 2500
  expect reads_back(world)
}

test "a file is refused if it's empty, of another kind, cut short, too long, or a grain out" {
  file = write(busy_world().snapshot())
  expect flaw_of(file) is none
  expect flaw_of([]) == :not_a_castle
  expect flaw_of([0x89, 'P', 'N', 'G', '\r', '\n', 0x1a, '\n']) == :not_a_castle
  expect flaw_of(signature) == :damaged
  expect flaw_of(file[..file.size / 2]) == :damaged
  expect flaw_of(file + [0]) == :damaged
  expect flaw_of(with_more_in_pail(file, 1)) == :too_many_grains
  expect flaw_of(with_more_in_pail(file, -1)) == :too_few_grains
}

const still_beach = write(World.empty().snapshot())

pub fn still_beach_at(clock: Size) -> List<u8> { sealed(Contents { ..unseal(still_beach), clock }) }

type Bit = Int where 0 <= it < 8

test "a file is refused if any bit of it has changed" (at: u32, bit: Bit) {
  var file = copy still_beach
  file[at % still_beach.size] ^= u8(1) << bit
  expect flaw_of(file) is some(:damaged | :not_a_castle)
}

type Edit =
  | short_grid
  | long_grid
  | uneven_runs
  | overfull_cell
  | flooded_cell
  | flooded_pail
  | lost_clod
  | clod_in_orbit
  | cloud_of_clods
  | rising_chunk
  | weightless_chunk
  | empty_chunk
  | overfull_lump
  | stream_off_the_beach
  | joint_off_the_beach
  | endless_joint
  | negative_strain
  | end_of_time
  | endless_hold
  | too_many_flags
  | last_flag
  | postcard_off_the_beach

fn Contents.spoil(edit self, how: Edit) {
  match how {
    :short_grid => @runs.counts[0] -= 1
    :long_grid => @runs.counts.fill(65_535)
    :uneven_runs => _ = @runs.water.pop()
    :overfull_cell => (@runs.grains[0], @runs.water[0]) = (51, 0)
    :flooded_cell => @runs.water[0] += 1
    :flooded_pail => @pail.water = 1 << 56
    :lost_clod => @falling[0].at.x = F32.nan()
    :clod_in_orbit => @falling[0].at.y = 1e30
    :cloud_of_clods => @falling.grow_by(60_000, Clod { ..@falling[0], load: Load {} })
    :rising_chunk => @tumbling[0].body.velocity.y = 0.95
    :weightless_chunk => @tumbling[0].body.inertia = 0
    :empty_chunk => @tumbling.push(Chunk { ..@tumbling[0], lumps: [] })
    :overfull_lump => @tumbling[0].lumps[0].load.water = cell.volume
    :stream_off_the_beach => @streams[0].x = grid.max_width
    :joint_off_the_beach => @joints[0].bottom = -1
    :endless_joint => @joints[0].more_on_right = 1 << 56
    :negative_strain => @joints[0].strain = -1
    :end_of_time => @clock = 1 << 56
    :endless_hold => @held_steps = 1 << 56
    :too_many_flags => @flags.grow_by(12, copy @flags[0])
    :last_flag => @flags[0].number = 1 << 56
    :postcard_off_the_beach => @finest.stacks[0].x = -1
  }
}

test "a file that's been edited into something that play can't lead to is refused" {
  set_time_limit(10m)
  busy = Contents.of(busy_world().snapshot())
  for how in Edit.all {
    var contents = copy busy
    contents.spoil(how)
    expect (how, flaw_of(sealed(contents))) == (how, some(Flaw.damaged))
  }
}

// A beach of these cells, with the rest of the sand in the pail.
fn drawn(cell_at: fn(grid.Line, grid.Line) -> Cell) -> Contents {
  sand = Grid(grid.max_width, cell_at)
  beach = Beach(sand, pail: Load { grains: full_supply - sand.total.grains })
  Contents.of(Snapshot { beach, flags: [], finest: Silhouette {} })
}

type Bar = Int where 1 <= it <= 3
type Hole = Int where 1 <= it <= 12
type Fill = Int where 39 <= it <= cell.packed_grains

// Posts and shelves, with holes between them. Each row of holes is moved along by `shift`.
data Lattice { post: Bar, shelf: Bar, width: Hole, height: Bar, shift: Hole, grains: Fill }

fn Lattice.has(self, x: Int, y: Int) -> Bool {
  (across, up) = (@post + @width, @shelf + @height)
  y % up < @shelf or (x + y / up * @shift) % across < @post
}

// It runs from end to end, and as high as the sand lasts.
fn Lattice.snapshot(self) -> Snapshot {
  var rows = 0, left = full_supply
  while rows < grid.height and left >= grid.max_width * @grains {
    for x in 0..grid.max_width {
      if @has(x, rows) { left -= @grains }
    }

    rows += 1
  }

  unpack(drawn((x, y) => Cell.sand(if y < rows and @has(x, y) { @grains } else { 0 }, 40)))
}

pub fn finest_lattice() -> Snapshot {
  var world = World.empty()
  world.bring_back(
    Lattice { post: 1, shelf: 1, width: 12, height: 1, shift: 6, grains: 50 }.snapshot()
  )
  world.step(none)
  world.snapshot()
}

test "sand reads back as it was, however finely it's cut" (lattice: Lattice) {
  set_time_limit(10m)
  var world = World.empty()
  world.bring_back(lattice.snapshot())
  expect reads_back(world)
}

// These have the most strips, necks and strained joints, which a file has to hold too.
test "the finest lattices read back as they strain and start to fall" {
  set_time_limit(20m)
  (post, shelf, width) = each((1, 1, 1), (1, 1, 12), (1, 3, 1), (3, 3, 2))
  var world = World.empty()
  world.bring_back(
    Lattice { post, shelf, width, height: 1, shift: 1, grains: each(40, 50) }.snapshot()
  )
  for _ in 0..2 {
    world.step(none)
    expect reads_back(world)
  }
}

test "a lattice so fine that it would slow the page is intricate, even if it has yet to settle" {
  bar = Cell.sand(each(50, 39), 40)
  file = sealed(drawn((x, y) => if y < 80 and (x % 4 == 0 or y % 4 == 0) { bar } else { Cell {} }))
  expect is_intricate(file, full_supply) and flaw_of(file) is none
  expect not is_intricate(with_more_in_pail(file, 1), full_supply)
}

test "a castle is intricate from its 2,001st strip" {
  strips = each(2000, 2001)
  contents =
    drawn((x, y) => Cell.sand(if y % 2 == 0 and y / 2 * 240 + x < strips { 50 } else { 0 }, 40))
  expect is_intricate(sealed(contents), full_supply) == (strips == 2001)
}

test "a wall with 250 small windows isn't too intricate" {
  contents = drawn((x, y) => {
    is_window = x % 4 > 0 and y % 4 > 1
    if x < 100 and y < 41 and not is_window { Cell.sand(50, 40) } else { Cell {} }
  })

  expect flaw_of(sealed(contents)) is none and not is_intricate(sealed(contents), full_supply)
}

test "sand that a file leaves in the air falls" {
  var world = opened(sealed(drawn((x, y) => Cell.sand(if x < 9 and y > 99 { 50 } else { 0 }, 40))))
  world.step(none)
  expect world.beach.sand.total.grains == 0 and world.beach.tumbling.size == 1
}

// A share of the largest size that a file may give.
table Reach | share: F32 {
  least     | -1
  low       | -0.01
  zero      | 0
  high      | 0.01
  most      | 1
}

type Column = Int where 0 <= it < grid.max_width
type Row = Int where 0 <= it < grid.height
type Span = Int where 1 <= it <= 25
data Patch { x: Column, y: Row, width: Span, height: Int, of: Cell }

// A file with every number about as far from the usual as it may be.
fn far_fetched(patches: [Patch; 3], reaches: [Reach; 8]) -> List<u8> {
  [a, b, c, d, e, f, g, h] = reaches.map(reach => reach.share) else panic("there are eight")
  var contents = drawn((x, y) => {
    patches.first_where(it => it.x <= x < it.x + it.width and (y - it.y).abs() <= it.height)?.of
      else Cell {}
  })

  load = Load { grains: 50, water: 1800 }
  body = chunks.Body {
    at: vec2(a, b) * 1000,
    inertia: 1 + c.abs() * 999_999,
    velocity: vec2(d * 100, -e.abs() * 1.9),
    angle: f * 100_000,
    spin: g * 100,
  }

  lumps = List.filled_by(5, i => chunks.Lump { offset: vec2(h, c) * F32(250 * i), load })
  contents.tumbling = [Chunk { body, lumps }]
  contents.falling = [Clod { at: vec2(h, g) * 100_000, velocity: vec2(f, e) * 100, load }]
  contents.pail = Load { grains: contents.pail.grains - 300, water: 138_240_000 }
  contents.streams = [Stream { x: 239, y: 119, speed: d * 0.45, depth: a.abs() * 100_000 }]
  contents.joints = [Joint { x: 232, bottom: 0, top: 119, strain: 1 << 45, more_on_right: 7 }]
  contents.flags = [Flag { number: 1 << 45, foot: vec2(b, d) * 100_000, speed: h.abs() * 100 }]
  (contents.clock, contents.held_steps) = (1 << 45, 1 << 45)
  sealed(contents)
}

test "a file that's been edited right up to the limits can be played, and keeps its grains" (
  patches: [Patch; 3],
  reaches: [Reach; 8],
  tool: Tool,
) {
  set_time_limit(10m)
  var world = opened(far_fetched(patches, reaches))
  world.drag(tool, vec2(F32(patches[0].x), F32(patches[0].y)), vec2(239, 119), steps: 5)
  expect world.beach.sand.cells.sum(here => here.grains)
      + world.beach.falling.sum(clod => clod.load.grains)
      + world.beach.tumbling.sum(chunk => chunk.lumps.sum(lump => lump.load.grains))
      + world.beach.pail.grains
    == full_supply
}

pub fn far_fetched_files() -> List<List<u8>> {
  column = Patch { x: 0, y: 0, width: 25, height: 119, of: Cell.sand(50, 100) }
  patches = [column, Patch { ..column, x: 230 }, Patch { ..column, x: 99, of: Cell.sand(0, 0) }]
  Reach.all.map(reach => far_fetched(patches, [reach; 8]))
}
