import ./sandbox { block, loose, packed, sandbox }

// How high a tower that's 4 cells wide and 20 tall stands after this long, in cells.
fn height_after(seconds: Int, of: Cell) -> Int {
  var sand = sandbox(40, [block(18, 0, 4, 20, of)]), falling = List<Clod>(), dice = Dice(1)
  for _ in 0..seconds * 60 {
    slide(edit sand, edit falling, edit dice)
    clods.fly(edit sand, edit falling)
  }

  sand.floor_at(19, grid.height)
}

// 80 cells make a heap that's 7.2 high at a slope of 26 in 40, and 5.7 high at 16 in 40.
test "dry sand trickles into a heap, and soaked sand slumps into a flatter one" {
  expect height_after(20, loose(0)) is 6..=7
  expect height_after(40, loose(100)) == 5
}

test "damp packed sand stands as a sheer wall" { expect height_after(5, packed(40)) == 20 }

test "packing slows a dry tower's fall, but doesn't stop it" {
  expect height_after(2, packed(0)) > height_after(2, loose(0)) + 5
  expect height_after(25, packed(0)) <= 8
}

test "the weight that sand can bear depends on its packing and its dampness" {
  expect can_bear(loose(40), 1) and not can_bear(loose(40), 2)
  expect can_bear(packed(40), 99) and not can_bear(packed(8), 30)
  expect not can_bear(packed(0), 0) and not can_bear(packed(100), 0)
}
