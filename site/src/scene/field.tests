import ../rules/sandbox { air, block, packed, sandbox }

// The strain that's drawn as hairline cracks, as a percentage.
fn drawn_strain(beach: Beach, x: Int, y: Int) -> Int {
  Int(sand_bytes(beach)[index(x, y)] >> 24) * 100 / whole
}

// The head bends its neck by 7,560, and that can bear 9,000. Over an opening, the neck's columns
// are also strained where they hang by their sides.
test "hairline cracks warn of a neck in the same way, whatever it stands over" {
  opening = each(block(0, 0, 0, 0, air), block(18, 40, 5, 6, air), block(8, 34, 30, 12, air))
  var beach = Beach(sandbox(44, [
    block(0, 0, 44, 54, packed(40)),
    opening,
    block(19, 54, 3, 4, packed(40)),
    block(19, 58, 10, 5, packed(40)),
  ]))
  beach.step()
  for y in 54..58 {
    expect [18, 19, 20, 21, 22].map(x => drawn_strain(beach, x, y)) == [0, 84, 84, 84, 0]
  }
}

// The same head and neck, with a second leg behind them.
test "hairline cracks warn of the outer of two legs, with or without a window over it" {
  window = each(block(0, 0, 0, 0, air), block(19, 59, 3, 2, air))
  var beach = Beach(sandbox(44, [
    block(0, 0, 44, 54, packed(40)),
    block(14, 54, 3, 4, packed(40)),
    block(19, 54, 3, 4, packed(40)),
    block(14, 58, 15, 5, packed(40)),
    window,
  ]))
  beach.step()
  for y in 54..58 {
    expect [14, 15, 16, 19, 20, 21].map(x => drawn_strain(beach, x, y)) == [0, 0, 0, 84, 84, 84]
  }
}

// The balcony bends its root by 57,132, and its two arms can bear 64,000 between them.
test "hairline cracks warn of both arms of a balcony that has a slot in it" {
  var beach = Beach(sandbox(44, [
    block(0, 0, 10, 70, packed(40)),
    block(10, 50, 10, 20, packed(40)),
    block(6, 59, 10, 2, air),
  ]))
  beach.step()
  expect [52, 66].map(y => drawn_strain(beach, 10, y)) == [89, 89]
}
