test "a little water binds sand, and none or too much doesn't" {
  bonds = [0, 5, 13, 40, 80, 90, 100].map(wetness => Cell.sand(packed_grains, wetness).bond())
  expect bonds == [0, 0, 530, 1000, 400, 0, 0]
}

test "packing makes damp sand fifty times as strong" {
  expect [39, 40, 45, 50].map(grains => Cell.sand(grains, 40).bond()) == [0, 20, 265, 1000]
}

test "water fills the pores before any stands above the sand" {
  expect Cell { grains: 10, water: 300 }.wetness() == 50
  expect Cell { grains: 10, water: 300 }.free_water() == 0
  expect Cell { grains: 10, water: 1000 }.free_water() == 400
}
