import ../rules/sandbox { block, packed, sandbox }

test "a flag stands on the sand under the pointer, and falls askew when that's gone" {
  tower = sandbox(3, [block(1, 0, 1, 20, packed(40))])
  var planted = List<Flag>()
  plant(edit planted, tower, vec2(1.5, 60))
  edit flag = planted[0]
  for _ in 0..60 { flag.settle(tower) }
  expect flag.foot == vec2(1.5, 20) and flag.tilt == 0

  bare = sandbox(3, [])
  for _ in 0..60 { flag.settle(bare) }
  expect flag.foot == vec2(1.5, 0) and flag.tilt > 0.5
}

test "the thirteenth flag replaces the first" {
  var flags = List<Flag>()
  for _ in 0..13 { plant(edit flags, sandbox(1, []), vec2(0, 0)) }
  expect flags.size == 12 and flags[0].number == 1
}
