fn column_of(cells: [Cell]) -> Grid { Grid(1, (_, y) => cells.get(y) else Cell {}) }

test "dug sand takes its share of the water" {
  var grid = column_of([Cell { grains: 40, water: 1000 }]), load = Load {}
  grid.dig(0, 0, 10, edit load)
  expect load == Load { grains: 10, water: 250 }
  expect grid.at(0, 0) == Cell { grains: 30, water: 750 }
}

test "sand that's put in a flooded cell pushes water out" {
  var grid = column_of([Cell { water: 4800 }]), load = Load { grains: 45 }
  grid.fill(0, 0, 40, edit load)
  expect grid.at(0, 0) == Cell { grains: 40, water: 2400 }
  expect load == Load { grains: 5, water: 2400 }
}

test "sand sinks by changing places with water" {
  var grid = column_of([Cell { water: 4800 }, Cell { grains: 10 }])
  grid.move_sand(0, 1, 0, 0, 40)
  expect (grid.at(0, 0), grid.at(0, 1)) == (Cell { grains: 10, water: 4200 }, Cell { water: 600 })
}

test "nothing can be dug from the bedrock, or moved off the end of the beach" {
  var grid = column_of([Cell { grains: 40, water: 100 }]), load = Load {}
  grid.dig(0, -1, 50, edit load)
  grid.move_sand(0, 0, 1, 0, 40)
  expect grid.move_water(0, 0, -1, 0, 100) == 0
  expect load.is_empty() and grid.at(0, 0) == Cell { grains: 40, water: 100 }
}

test "the floor is found from above, from inside the sand and from inside a cave" {
  full = Cell { grains: 40 }
  grid = column_of([full, Cell {}, Cell {}, full, full, Cell { grains: 39 }])
  expect [50, 3, 2, -5].map(y => grid.floor_at(0, y)) == [5, 5, 1, 1]
}
