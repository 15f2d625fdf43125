import ./sandbox { Block, air, block, loose, packed, sandbox, water }

fn after(seconds: Int, width: grid.Width, blocks: [Block]) -> Grid {
  var sand = sandbox(width, blocks), currents = Currents(sand), dice = Dice(1)
  for _ in 0..seconds * 60 { currents.flow(edit sand, edit dice) }
  sand
}

test "water finds its level" {
  sand = after(60, 10, [block(0, 0, 3, 10, water)])
  for x in 0..10 { expect (level_over(sand, x, 0) - 3).abs() < 0.25 }
}

test "a wall holds water back, and a gate in it lets the water through" {
  (pool, wall) = (block(0, 0, 5, 4, water), block(5, 0, 2, 12, packed(100)))
  expect level_over(after(5, 10, [pool, wall]), 8, 0) == 0
  expect level_over(after(5, 10, [pool, wall, block(5, 0, 2, 6, air)]), 8, 0) > 1
}

test "a wave carries water over a bank that's higher than its resting level" {
  sand = after(5, 40, [block(0, 0, 6, 10, water), block(30, 0, 2, 3, packed(100))])
  expect level_over(sand, 36, 0) > 0.2
}

test "moving water wears down a step in its bed" {
  sand = after(10, 30, [block(0, 0, 10, 9, water), block(20, 0, 10, 1, loose(100))])
  expect sand.at(19, 0).grains > 8 and sand.at(20, 0).grains < 32
}
