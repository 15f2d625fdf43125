import ./sandbox { block, loose, packed, sandbox, water }

fn leave(edit sand: Grid, seconds: Int, sun: Sunshine = Sunshine {}) {
  for step in 0..seconds * 60 {
    wick(edit sand, step % turns)
    evaporate(edit sand, step, sun)
  }
}

test "water wicks up and sideways into dry sand, but doesn't cross a gap" {
  var sand = sandbox(7, [
    block(0, 0, 5, 6, loose(0)), block(2, 0, 1, 2, loose(100)), block(6, 0, 1, 6, loose(0)),
  ])
  leave(edit sand, 10)
  expect sand.at(2, 3).wetness() > 2
  expect sand.at(0, 0).wetness() > 2 and sand.at(4, 0).wetness() > 2
  expect sand.at(6, 0).water == 0
}

test "a puddle soaks into the sand under it" {
  var sand = sandbox(1, [block(0, 0, 1, 10, loose(0)), block(0, 10, 1, 1, water)])
  leave(edit sand, 5)
  expect sand.at(0, 10).water == 0
  expect sand.at(0, 8).wetness() > 20
}

test "a soaked tower drains to its foot, and is left damp" {
  var sand = sandbox(1, [block(0, 0, 1, 20, packed(75))])
  leave(edit sand, 30)
  expect cell.dampness(sand.at(0, 19).wetness()) == :damp
  expect cell.dampness(sand.at(0, 0).wetness()) == :soaked
}

test "the sun dries the side that faces it before the core or the shaded side" {
  var sand = sandbox(12, [block(1, 0, 10, 4, packed(40))])
  leave(edit sand, 15, sun: Sunshine { right: 60 })
  (shaded, core, sunny) = (sand.at(1, 1), sand.at(5, 1), sand.at(10, 1))
  expect sunny.wetness() + 8 < core.wetness() < shaded.wetness()
}
