import ../rules/sandbox { block, packed, sandbox }

test "the friend sprays the driest part of a castle, and leaves a damp one alone" {
  tower = block(0, 0, 8, 80, packed(40))
  expect rescue(sandbox(8, [tower])) is none
  drying = sandbox(8, [tower, block(1, 60, 1, 1, packed(15)), block(5, 70, 1, 1, packed(9))])
  expect rescue(drying) == hold(:spray, vec2(5, 70), 45)
}
