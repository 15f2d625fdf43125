import ../rules/sandbox { block, packed, sandbox }

test "the crab roams its side of a wall, and stays on the sand" {
  sand = sandbox(60, [block(0, 0, 60, 10, packed(40)), block(20, 10, 4, 8, packed(40))])
  var crab = Crab { at: vec2(40, 10) }, dice = Dice(1), least: F32 = 40, most: F32 = 40
  for _ in 0..20_000 {
    crab.step(sand, edit dice)
    (least, most) = (min(least, crab.at.x), max(most, crab.at.x))
    expect crab.at.y == 10
  }

  expect 24 < least < 30 and 54 < most < 60
}
