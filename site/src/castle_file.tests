import shading { vec2 }
import ./gestures { Gesture, Playable, Up }
import ./play/tools { Tool }
import ./rules/cell { Cell }
import ./rules/grid
import ./rules/survey { Survey }
import ./samples/castles { Lattice, Patch, Reach, drawn, far_fetched, older_file, slotted_wall }
import ./world { World, full_supply }

// A tower's head is falling, with a flag on it, and another tower is strained by a notch. So it has
// some of everything that a file holds.
fn busy_world() -> World {
  var world = World.empty()
  for (tool, x) in [(Tool.tower, F32(50)), (:tower, 80), (:flag, 80)] { world.click(tool, x, 110) }

  world.carve(vec2(65, 50.5), vec2(50, 50.5))
  world.carve(vec2(95, 50.5), vec2(76, 50.5))
  world
}

fn opened(file: [u8]) -> World {
  var world = World.empty()
  world.bring_back(read(file, full_supply))
  world
}

fn flaw_of(file: [u8]) -> Flaw? {
  _ = read(file, full_supply) catch flaw { return flaw }
  none
}

fn sealed(contents: Contents) -> List<u8> { seal(bytes.encode(contents)) }

// As someone who knew the format would edit it, with a checksum to match.
pub fn with_more_in_pail(file: [u8], grains: Int) -> List<u8> {
  var contents = unseal(file)
  contents.pail.grains += grains
  sealed(contents)
}

test "a head that's saved as it falls comes back just where it was, and goes on just as it did" {
  set_time_limit(10m)
  var world = busy_world()
  beach = copy world.beach
  expect [beach.tumbling.size, beach.falling.size, beach.joints.size, beach.water.streams.size].all(
    size => size > 0
  )
  expect world.flags.size == 1 and world.finest.grandeur > 0

  var back = opened(write(world.snapshot()))
  is_same = back.snapshot() == world.snapshot()
  world.leave(10)
  back.leave(10)
  is_still_same = back.snapshot() == world.snapshot()
  expect is_same and is_still_same
}

// A file names its fields, so renaming one in the code could change this, though play hadn't.
test "a castle is written as the same bytes that it always has been" {
  set_time_limit(10m)
  file = write(busy_world().snapshot())
  expect (file.size, crc.crc32(0, file)) == (19_733, 3_031_244_929)
}

fn reads_back(world: World) -> Bool {
  read(write(world.snapshot()), full_supply) == world.snapshot()
}

test "a day that's held, or has been, comes back so, and its waves go on just as they did" {
  set_time_limit(10m)
  var world = busy_world()
  world.toggle_hold()
  for _ in 0..100 { world.step(none) }
  if each(false, true) { world.toggle_hold() }
  expect reads_back(world)

  var back = opened(write(world.snapshot()))
  world.leave(1)
  back.leave(1)
  is_same = back.snapshot() == world.snapshot()
  expect is_same
}

test "a castle from before the day could be held opens as it was, with the day running" {
  beach = opened(older_file).beach
  expect (beach.clock, beach.age(), beach.is_day_held) == (1920, 1920, false)
  expect beach.pail.grains == 186_581 and beach.sand.at(80, 50).packing() == 100
}

type Steps = Int where 0 <= it <= 3

test "whatever play leads to reads back as it was" (gestures: [(Gesture, Steps); 5], cut: Up) {
  set_time_limit(10m)
  var world = World.empty()
  world.click(:tower, 80, 110)
  world.slash(cut, cut)
  for (gesture, steps) in gestures {
    world.perform(gesture, steps)
    expect reads_back(world)
  }
}

test "the whole beach reads back all through its fall, when it's cut off the bedrock" {
  set_time_limit(10m)
  var world = World.with_castle()
  expect reads_back(world)
  world.slash(2, 2)
  var most_clods = 0
  for _ in 0..60 {
    world.step(none)
    most_clods = max(most_clods, world.beach.falling.size)
    expect reads_back(world)
  }

  expect most_clods > 7000
}

test "a wall that's carved with 189 slots reads back as it was" {
  set_time_limit(20m)
  world = slotted_wall()
  expect Survey(world.beach.sand).stacks.size > 2000 and world.finest.grandeur > 2500
  expect reads_back(world)
}

test "a file is refused if it's empty, of another kind, cut short, too long, or a grain out" {
  file = write(busy_world().snapshot())
  expect flaw_of(file) is none
  expect flaw_of([]) == :not_a_castle
  expect flaw_of([0x89, 'P', 'N', 'G', '\r', '\n', 0x1a, '\n']) == :not_a_castle
  expect flaw_of(signature) == :damaged
  expect flaw_of(file[..file.size / 2]) == :damaged
  expect flaw_of(file + [0]) == :damaged
  expect flaw_of(with_more_in_pail(file, 1)) == :too_many_grains
  expect flaw_of(with_more_in_pail(file, -1)) == :too_few_grains
}

const still_beach = castles.still_beach_at(0)

type Bit = Int where 0 <= it < 8

test "a file is refused if any bit of it has changed" (at: u32, bit: Bit) {
  var file = copy still_beach
  file[at % still_beach.size] ^= u8(1) << bit
  expect flaw_of(file) is some(:damaged | :not_a_castle)
}

type Edit =
  | short_grid
  | long_grid
  | uneven_runs
  | overfull_cell
  | flooded_cell
  | flooded_pail
  | lost_clod
  | clod_in_orbit
  | cloud_of_clods
  | rising_chunk
  | weightless_chunk
  | empty_chunk
  | overfull_lump
  | stream_off_the_beach
  | joint_off_the_beach
  | endless_joint
  | negative_strain
  | end_of_time
  | endless_hold
  | too_many_flags
  | last_flag
  | postcard_off_the_beach

fn Contents.spoil(edit self, how: Edit) {
  match how {
    :short_grid => @runs.counts[0] -= 1
    :long_grid => @runs.counts.fill(65_535)
    :uneven_runs => _ = @runs.water.pop()
    :overfull_cell => (@runs.grains[0], @runs.water[0]) = (51, 0)
    :flooded_cell => @runs.water[0] += 1
    :flooded_pail => @pail.water = 1 << 56
    :lost_clod => @falling[0].at.x = F32.nan()
    :clod_in_orbit => @falling[0].at.y = 1e30
    :cloud_of_clods => @falling.grow_by(60_000, Clod { ..@falling[0], load: Load {} })
    :rising_chunk => @tumbling[0].body.velocity.y = 0.95
    :weightless_chunk => @tumbling[0].body.inertia = 0
    :empty_chunk => @tumbling.push(Chunk { ..@tumbling[0], lumps: [] })
    :overfull_lump => @tumbling[0].lumps[0].load.water = cell.volume
    :stream_off_the_beach => @streams[0].x = grid.max_width
    :joint_off_the_beach => @joints[0].bottom = -1
    :endless_joint => @joints[0].more_on_right = 1 << 56
    :negative_strain => @joints[0].strain = -1
    :end_of_time => @clock = 1 << 56
    :endless_hold => @held_steps = 1 << 56
    :too_many_flags => @flags.grow_by(12, copy @flags[0])
    :last_flag => @flags[0].number = 1 << 56
    :postcard_off_the_beach => @finest.stacks[0].x = -1
  }
}

test "a file that's been edited into something that play can't lead to is refused" {
  set_time_limit(10m)
  busy = Contents.of(busy_world().snapshot())
  for how in Edit.all {
    var contents = copy busy
    contents.spoil(how)
    expect (how, flaw_of(sealed(contents))) == (how, some(Flaw.damaged))
  }
}

test "sand reads back as it was, however finely it's cut" (lattice: Lattice) {
  set_time_limit(10m)
  var world = World.empty()
  world.bring_back(lattice.snapshot())
  expect reads_back(world)
}

// These have the most strips, necks and strained joints, which a file has to hold too.
test "the finest lattices read back as they strain and start to fall" {
  set_time_limit(20m)
  (post, shelf, width) = each((1, 1, 1), (1, 1, 12), (1, 3, 1), (3, 3, 2))
  var world = World.empty()
  world.bring_back(
    Lattice { post, shelf, width, height: 1, shift: 1, grains: each(40, 50) }.snapshot()
  )
  for _ in 0..2 {
    world.step(none)
    expect reads_back(world)
  }
}

test "a lattice so fine that it would slow the page is intricate, even if it has yet to settle" {
  bar = Cell.sand(each(50, 39), 40)
  file = write(drawn((x, y) => if y < 80 and (x % 4 == 0 or y % 4 == 0) { bar } else { Cell {} }))
  expect is_intricate(file, full_supply) and flaw_of(file) is none
  expect not is_intricate(with_more_in_pail(file, 1), full_supply)
}

test "a castle is intricate from its 2,001st strip" {
  strips = each(2000, 2001)
  castle =
    drawn((x, y) => Cell.sand(if y % 2 == 0 and y / 2 * 240 + x < strips { 50 } else { 0 }, 40))
  expect is_intricate(write(castle), full_supply) == (strips == 2001)
}

test "a wall with 250 small windows isn't too intricate" {
  castle = drawn((x, y) => {
    is_window = x % 4 > 0 and y % 4 > 1
    if x < 100 and y < 41 and not is_window { Cell.sand(50, 40) } else { Cell {} }
  })

  expect flaw_of(write(castle)) is none and not is_intricate(write(castle), full_supply)
}

test "sand that a file leaves in the air falls" {
  var world = opened(write(drawn((x, y) => Cell.sand(if x < 9 and y > 99 { 50 } else { 0 }, 40))))
  world.step(none)
  expect world.beach.sand.total.grains == 0 and world.beach.tumbling.size == 1
}

test "a file that's been edited right up to the limits can be played, and keeps its grains" (
  patches: [Patch; 3],
  reaches: [Reach; 8],
  tool: Tool,
) {
  set_time_limit(10m)
  var world = opened(far_fetched(patches, reaches))
  world.drag(tool, vec2(F32(patches[0].x), F32(patches[0].y)), vec2(239, 119), steps: 5)
  expect world.beach.sand.cells.sum(here => here.grains)
      + world.beach.falling.sum(clod => clod.load.grains)
      + world.beach.tumbling.sum(chunk => chunk.lumps.sum(lump => lump.load.grains))
      + world.beach.pail.grains
    == full_supply
}
