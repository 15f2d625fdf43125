import ./sandbox { air, block, loose, packed, sandbox, water }

fn Beach.run(edit self, seconds: Int) {
  for _ in 0..seconds * day.steps_per_second { @step() }
}

test "a ledge that's too long cracks off whole, and ends as rubble with every grain kept" {
  var beach = Beach(sandbox(40, [
    block(0, 0, 40, 34, loose(40)), block(2, 34, 6, 30, packed(40)),
    block(8, 58, 20, 6, packed(40)),
  ]))
  beach.step()
  expect beach.tumbling.size == 1 and beach.tumbling[0].pieces.size > 100

  beach.run(5)
  expect beach.sand.floor_at(4, grid.height) == 64
  expect beach.sand.floor_at(22, grid.height) is 36..=42
  expect beach.sand.cells.sum(each => each.grains) == 40 * 34 * 40 + 300 * 50
}

test "a hole that's dug below the water table fills up to it" {
  var beach = Beach(sandbox(40, [block(0, 0, 40, 26, packed(40)), block(0, 21, 36, 5, air)]))
  beach.run(8)
  expect beach.sand.at(2, 21) == water and beach.sand.at(2, 22) == water
  expect beach.sand.at(2, 24) == air
}
