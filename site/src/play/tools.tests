import ../gestures { Gesture, Playable }
import ../rules/cell { Cell, Load }
import ../rules/landing
import ../rules/sandbox { block, loose, sandbox }
import ../world { World, world_on }

const ground = 34

fn flat_beach(pail: Size = 60_000, wetness: Int = 30) -> Beach {
  sand = sandbox(50, [block(0, 0, 50, ground, loose(36))])
  Beach(sand, pail: Load { grains: pail, water: pail * cell.grain_volume * wetness / 100 })
}

fn height(world: World, x: Int) -> Int { world.beach.sand.floor_at(x, grid.height) - ground }

fn with_tower(wetness: Int = 30) -> World {
  var world = world_on(flat_beach(wetness: wetness))
  world.click(:tower, 12, 90)
  world
}

test "molds stack, and stand" {
  var world = with_tower()
  world.click(:spire, 10, 90)
  world.leave(3)
  expect (height(world, 10), height(world, 19)) == (32 + 26, 32)
}

test "a tower of dry sand or of soaked sand loses its shape" {
  var world = with_tower(wetness: each(0, 100))
  world.leave(3)
  expect height(world, 20) < 15
}

test "a mold isn't turned out unless the pail can fill it" {
  var beach = flat_beach(pail: 5000), dice = Dice(1)
  stroke = Stroke { tool: :tower, from: vec2(20, 50), to: vec2(20, 50), is_new: true }
  expect apply(edit beach, edit dice, stroke) == :needs_sand
  expect beach.pail.grains == 5000
}

test "one quick slash of the knife drops the top of a tower" {
  var world = with_tower()
  world.drag(:carve, vec2(0, 45), vec2(30, 52), steps: 1)
  expect world.beach.tumbling.size == 1 and world.beach.tumbling[0].lumps.size > 200
}

test "a ledge that's heaped out from a tower stands if it's short, and falls if it's long" {
  var world = with_tower()
  world.drag(:heap, vec2(17, 50), vec2(22, 50), steps: 20)
  world.leave(1)
  expect world.beach.sand.is_solid(23, 50)
  world.drag(:heap, vec2(22, 50), vec2(34, 50), steps: 40)
  expect not world.beach.sand.is_solid(23, 50)
}

test "sand that's let go in the air falls in a heap, which can be scooped up again" {
  var world = world_on(flat_beach(pail: 2000))
  world.drag(:heap, vec2(25, 60), vec2(25, 60), steps: 30)
  world.leave(3)
  expect world.beach.pail.grains == 0 and height(world, 25) is 4..=7
  world.drag(:scoop, vec2(25, 46), vec2(25, 38), steps: 30)
  expect world.beach.pail.grains > 1200 and height(world, 25) <= 0
}

test "a short spray saves a drying tower, and a long one soaks it" {
  var world = with_tower(wetness: 9)
  world.drag(:spray, vec2(12, 55), vec2(12, 55), steps: 60)
  expect cell.dampness(world.beach.sand.at(12, 55).wetness()) == :damp
  world.drag(:spray, vec2(12, 55), vec2(12, 55), steps: 300)
  expect cell.dampness(world.beach.sand.at(12, 55).wetness()) == :soaked
}

fn held_beach() -> World {
  var world = World.empty()
  world.toggle_hold()
  world
}

// The cells of a pit that's dug down to `depth`, once a tower has been turned out over it.
fn pit_under_tower(depth: F32) -> List<Cell> {
  var world = held_beach()
  world.drag(:carve, vec2(86.5, 36.5), vec2(86.5, depth), steps: 1)
  world.click(:tower, 80, 110)
  expect world.beach.sand.at(86, 34).packing() == 100
  List.filled_by(5, up => copy world.beach.sand.at(86, 29 + up))
}

test "a mold fills a pit that's five cells deep, and bridges one that's six" {
  expect pit_under_tower(depth: 30.5).map(here => here.packing()) == [100; 5]
  expect pit_under_tower(depth: 29.5).map(here => here.grains) == [0; 5]
}

test "packing makes loose sand hard and settles it, and takes none from the pail" {
  var world = held_beach()
  expect world.beach.sand.at(80, 30).packing() == 0
  expect world.beach.sand.floor_at(80, grid.height) == 34
  world.drag(:pack, vec2(80, 32), vec2(80, 32), steps: 59)
  expect world.beach.sand.at(80, 30).packing() == 100
  expect world.beach.sand.floor_at(80, grid.height) == 32 and world.beach.pail.grains == 210_000
}

test "whatever is done with the tools, the falling sand all comes down" (gestures: [Gesture; 6]) {
  set_time_limit(120s)
  var world = with_tower()
  for drawn in gestures {
    // This beach is narrow, so these go by half a cell across it.
    gesture = drawn.within(across: (-10, 130), up: (-10, 130))
    world.drag(gesture.tool, gesture.from() * vec2(0.5, 1), gesture.to() * vec2(0.5, 1), steps: 4)
  }

  var beach = copy world.beach
  landing.expect_all_to_land(edit beach)

  in_the_air = beach.falling.sum(clod => clod.load.grains)
    + beach.tumbling.sum(chunk => chunk.lumps.sum(lump => lump.load.grains))
  expect beach.sand.cells.sum(each => each.grains) + in_the_air + beach.pail.grains
    == 50 * ground * 40 + 60_000
}
