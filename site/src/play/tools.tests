import ../rules/cell { Load }
import ../rules/landing
import ../rules/sandbox { block, loose, sandbox }

const ground = 34

fn flat_beach(pail: Size = 60_000, wetness: Int = 30) -> Beach {
  sand = sandbox(50, [block(0, 0, 50, ground, loose(36))])
  Beach(sand, pail: Load { grains: pail, water: pail * cell.grain_volume * wetness / 100 })
}

fn drag(edit beach: Beach, tool: Tool, from: Vec2, to: Vec2, steps: Int) {
  var dice = Dice(1)
  for step in 0..steps {
    (before, after) =
      (from.mix(to, F32(step) / F32(steps)), from.mix(to, F32(step + 1) / F32(steps)))
    _ = apply(edit beach, edit dice, Stroke { tool, from: before, to: after, is_new: step == 0 })
    beach.step()
  }
}

fn click(edit beach: Beach, tool: Tool, at: Vec2) { drag(edit beach, tool, at, at, 1) }

fn leave(edit beach: Beach, seconds: Int) {
  for _ in 0..seconds * 60 { beach.step() }
}

fn height(beach: Beach, x: Int) -> Int { beach.sand.floor_at(x, grid.height) - ground }

fn with_tower(wetness: Int = 30) -> Beach {
  var beach = flat_beach(wetness: wetness)
  click(edit beach, :tower, vec2(12, 90))
  beach
}

test "molds stack, and stand" {
  var beach = with_tower()
  click(edit beach, :spire, vec2(10, 90))
  leave(edit beach, 3)
  expect (height(beach, 10), height(beach, 19)) == (32 + 26, 32)
}

test "a tower of dry sand or of soaked sand loses its shape" {
  var beach = with_tower(wetness: each(0, 100))
  leave(edit beach, 3)
  expect height(beach, 20) < 15
}

test "a mold isn't turned out unless the pail can fill it" {
  var beach = flat_beach(pail: 5000), dice = Dice(1)
  stroke = Stroke { tool: :tower, from: vec2(20, 50), to: vec2(20, 50), is_new: true }
  expect apply(edit beach, edit dice, stroke) == :needs_sand
  expect beach.pail.grains == 5000
}

test "one quick slash of the knife drops the top of a tower" {
  var beach = with_tower()
  drag(edit beach, :carve, vec2(0, 45), vec2(30, 52), 1)
  expect beach.tumbling.size == 1 and beach.tumbling[0].pieces.size > 200
}

test "a ledge that's heaped out from a tower stands if it's short, and falls if it's long" {
  var beach = with_tower()
  drag(edit beach, :heap, vec2(17, 50), vec2(22, 50), 20)
  leave(edit beach, 1)
  expect beach.sand.is_solid(23, 50)
  drag(edit beach, :heap, vec2(22, 50), vec2(34, 50), 40)
  expect not beach.sand.is_solid(23, 50)
}

test "sand that's let go in the air falls in a heap, which can be scooped up again" {
  var beach = flat_beach(pail: 2000)
  drag(edit beach, :heap, vec2(25, 60), vec2(25, 60), 30)
  leave(edit beach, 3)
  expect beach.pail.grains == 0 and height(beach, 25) is 4..=7
  drag(edit beach, :scoop, vec2(25, 46), vec2(25, 38), 30)
  expect beach.pail.grains > 1200 and height(beach, 25) <= 0
}

test "a short spray saves a drying tower, and a long one soaks it" {
  var beach = with_tower(wetness: 9)
  drag(edit beach, :spray, vec2(12, 55), vec2(12, 55), 60)
  expect cell.dampness(beach.sand.at(12, 55).wetness()) == :damp
  drag(edit beach, :spray, vec2(12, 55), vec2(12, 55), 300)
  expect cell.dampness(beach.sand.at(12, 55).wetness()) == :soaked
}

type Reach = Int where -10 <= it <= 130
data Gesture { tool: Tool, x: Reach, y: Reach, to_x: Reach, to_y: Reach }

test "whatever is done with the tools, the falling sand all comes down" (gestures: [Gesture; 6]) {
  set_time_limit(120s)
  var beach = with_tower()
  for each in gestures {
    drag(
      edit beach,
      each.tool,
      vec2(F32(each.x) / 2, F32(each.y)),
      vec2(F32(each.to_x) / 2, F32(each.to_y)),
      4,
    )
  }

  landing.expect_all_to_land(edit beach)

  in_the_air = beach.falling.sum(clod => clod.load.grains)
    + beach.tumbling.sum(chunk => chunk.pieces.sum(piece => piece.load.grains))
  expect beach.sand.cells.sum(each => each.grains) + in_the_air + beach.pail.grains
    == 50 * ground * 40 + 60_000
}
