import ./sandbox { block, loose, sandbox, water }

fn throw(edit sand: Grid, at: Vec2, velocity: Vec2, grains: Size) -> List<Clod> {
  var clods: List<Clod> = [Clod { at, velocity, load: Load { grains } }]
  for _ in 0..300 { fly(edit sand, edit clods) }
  clods
}

test "a clod that falls from the sky lands on a ledge that's one cell thick" {
  var sand = sandbox(1, [block(0, 5, 1, 1, loose(0))])
  expect throw(edit sand, vec2(0.5, 119), vec2(0, 0), 50).is_empty()
  expect [0, 5, 6, 7].map(y => sand.at(0, y).grains) == [0, 40, 40, 10]
}

test "a clod can't be thrown off either end of the beach" {
  var sand = sandbox(3, [])
  expect throw(edit sand, vec2(1.5, each(50.0, 120.1, 120.2)), vec2(each(-5.0, 5.0), 0), 7)
    .is_empty()
  expect sand.total.grains == 7
}

test "a clod sinks to the bottom of a pool, and raises its level" {
  var sand = sandbox(1, [block(0, 0, 1, 4, water)])
  expect throw(edit sand, vec2(0.5, 8), vec2(0, 0), 40).is_empty()
  expect sand.at(0, 0).grains == 40 and sand.at(0, 4).water == 2400
}

test "a clod that has nowhere to land is kept" {
  var sand = sandbox(1, [block(0, 0, 1, grid.height, loose(0))])
  expect throw(edit sand, vec2(0.5, 125), vec2(0, 0), 9).map(clod => clod.load.grains) == [9]
}

test "a clod that lands on a tower as tall as the sky falls off it" {
  var sand = sandbox(4, [block(0, 0, 3, grid.height, loose(0))])
  expect throw(edit sand, vec2(0.5, 60), vec2(0, 0), 9).is_empty()
  expect sand.at(3, 0).grains == 9
}

test "a shower of clods on one spot makes a heap, and not a needle" {
  var sand = sandbox(21, [])
  var clods = List.filled_by(30, k => Clod {
    at: vec2(10.5, F32(k)),
    velocity: vec2(0, 0),
    load: Load { grains: 40 },
  })

  for _ in 0..300 { fly(edit sand, edit clods) }
  expect clods.is_empty() and sand.floor_at(10, 50) <= 7
}
