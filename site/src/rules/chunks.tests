import ./sandbox { Block, block, packed, sandbox }

fn released_from(edit sand: Grid) -> List<Chunk> {
  var chunks = List<Chunk>()
  ground = Survey(sand)
  release(edit sand, edit chunks, ground)
  chunks
}

test "a chunk falls whole, and only crumbles once it has hit the ground" {
  var sand = sandbox(30, [block(10, 40, 8, 6, packed(40))])
  var chunks = released_from(edit sand), falling = List<Clod>(), dice = Dice(1)
  expect sand.total.grains == 0

  for _ in 0..50 { tumble(sand, edit chunks, edit falling, edit dice) }
  expect falling.is_empty() and chunks.map(chunk => chunk.lumps.size) == [48]
  expect 15 < chunks[0].body.at.y < 20

  for _ in 0..20 { tumble(sand, edit chunks, edit falling, edit dice) }
  expect chunks.is_empty() and falling.size == 48
}

test "a chunk that lands on a post by one end tips over the other way" {
  var sand = sandbox(30, [block(10, 0, 2, 20, packed(40)), block(10, 23, 12, 3, packed(40))])
  var chunks = released_from(edit sand), falling = List<Clod>(), dice = Dice(1)
  for _ in 0..35 { tumble(sand, edit chunks, edit falling, edit dice) }
  expect chunks[0].body.angle < -0.4
}

test "rubble that's flung past the end of the beach still lands on it" {
  var sand = sandbox(12, [block(0, 0, 1, 40, packed(40)), block(2, 3, 10, 37, packed(40))])
  var chunks = released_from(edit sand), falling = List<Clod>(), dice = Dice(1)
  for _ in 0..400 {
    tumble(sand, edit chunks, edit falling, edit dice)
    clods.fly(edit sand, edit falling)
  }

  expect chunks.is_empty() and falling.is_empty()
}

// A slow model, which grows a piece by one cell at a time until nothing more joins it.
fn grown_from(sand: Grid, rows: Int, is_seed: fn(Int, Int) -> Bool) -> Set<(Int, Int)> {
  var found = Set<(Int, Int)>()
  loop {
    before = found.size
    for x in 0..sand.width {
      for y in 0..rows {
        touches = [(x - 1, y), (x + 1, y), (x, y - 1), (x, y + 1)].any(at => found.has(at))
        if (touches or is_seed(x, y)) and sand.is_solid(x, y) { found.add((x, y)) }
      }
    }

    if found.size == before { return found }
  }
}

fn drawn_by(rows: [u8]) -> Grid {
  Grid(8, (x, y) => if ((rows.get(y) else 0) >> x) & 1 == 0 and y < 8 {
    packed(40)
  } else {
    sandbox.air
  })
}

test "exactly the sand that's cut off from the ground falls" (rows: [u8; 8]) {
  var sand = drawn_by(rows)
  connected = grown_from(sand, 8, (_, y) => y == 0)
  _ = released_from(edit sand)
  for x in 0..8 {
    for y in 0..8 { expect sand.is_solid(x, y) == connected.has((x, y)) }
  }
}

test "each piece that's cut off is lifted whole, and from just where it was" (rows: [u8; 8]) {
  before = drawn_by(rows)
  var sand = copy before
  for chunk in released_from(edit sand) {
    places = chunk.lumps.map(lump => chunk.body.at + lump.offset)
    cells: List<(Int, Int)> = places.map(at => (Int(line(at.x)), Int(line(at.y))))
    expect cells.sorted() == grown_from(before, 8, (x, y) => (x, y) == cells[0]).keys().sorted()
  }
}
