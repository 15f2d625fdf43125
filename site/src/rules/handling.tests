import ./sandbox { block, loose, packed, sandbox }

fn column(rows: Int) -> List<Spot> { List.filled_by(rows, y => Spot { x: 0, y }) }

test "ten cells of loose sand pack down to eight, which are wetter for it" {
  var sand = sandbox(1, [block(0, 0, 1, 10, loose(30))])
  for _ in 0..12 { pack(edit sand, column(10)) }
  expect sand.cells[..8].all(each => each == packed(50))
  expect sand.at(0, 8).grains == 0
}

test "pressing stops when the pail runs out" {
  var sand = sandbox(1, [block(0, 0, 1, 3, loose(30))]), pail = Load {}
  dig(edit sand, edit pail, column(5), 50)
  expect pail == Load { grains: 120, water: 2160 }
  press(edit sand, edit pail, column(5), 50)
  expect sand.cells[..4].map(each => each.grains) == [50, 50, 20, 0] and pail.is_empty()
}

test "soaked sand drains in the pail until it's damp, and dry sand stays dry" {
  var soaked = Load { grains: 5000, water: 300_000 }, dry = Load { grains: 5000 }
  for _ in 0..3000 {
    drip(edit soaked)
    drip(edit dry)
  }

  expect soaked.wetness() == 32 and dry.wetness() == 0
}
