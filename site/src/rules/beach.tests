import ./cell { Cell }
import ./sandbox { Block, air, block, loose, packed, sandbox, water }

fn Beach.run(edit self, seconds: Int) {
  for _ in 0..seconds * day.steps_per_second { @step() }
}

test "a ledge that's too long cracks off whole, and ends as rubble with every grain kept" {
  var beach = Beach(sandbox(40, [
    block(0, 0, 40, 34, loose(40)), block(2, 34, 6, 30, packed(40)),
    block(8, 58, 20, 6, packed(40)),
  ]))
  beach.step()
  expect beach.tumbling.size == 1 and beach.tumbling[0].pieces.size > 100

  beach.run(5)
  expect beach.sand.floor_at(4, grid.height) == 64
  expect beach.sand.floor_at(22, grid.height) is 36..=42
  expect beach.sand.cells.sum(each => each.grains) == 40 * 34 * 40 + 300 * 50
}

test "a hole that's dug below the water table fills up to it" {
  var beach = Beach(sandbox(40, [block(0, 0, 40, 26, packed(40)), block(0, 21, 36, 5, air)]))
  beach.run(8)
  expect beach.sand.at(2, 21) == water and beach.sand.at(2, 22) == water
  expect beach.sand.at(2, 24) == air
}

// ## A ledge through the day

// It reaches out by 12 from a pier of the same sand, and is well above the sea.
fn with_ledge(of: Cell, second: Size = 0, extra: [Block] = []) -> Beach {
  castle: List<Block> = [
    block(0, 0, 40, 40, packed(40)),
    block(2, 40, 10, 24, of),
    block(12, 58, 12, 6, of),
  ]
  Beach(sandbox(40, castle + extra), steps: second * day.steps_per_second)
}

fn Beach.has_ledge(self) -> Bool { @sand.is_solid(20, 61) }

fn stands_a_second(take beach: Beach) -> Bool {
  beach.run(1)
  beach.has_ledge()
}

test "a ledge that stands would fall if it were drier, wetter, looser or loaded" {
  expect stands_a_second(with_ledge(packed(40)))
  expect not stands_a_second(with_ledge(each(packed(12), packed(80), Cell.sand(46, 40))))
  expect not stands_a_second(with_ledge(packed(40), extra: [block(20, 64, 4, 6, packed(40))]))
}

test "a ledge that's too long isn't saved by piling loose sand on it, dry or damp" {
  longer = block(24, 58, 3, 6, packed(40))
  expect not stands_a_second(with_ledge(packed(40), extra: [longer]))
  pile = block(10, 64, 13, 2, loose(each(0, 40)))
  expect not stands_a_second(with_ledge(packed(40), extra: [longer, pile]))
}

test "the sun dries a ledge until it falls, unless it's night or the ledge is misted" {
  set_time_limit(120s)
  var sunlit = with_ledge(packed(21)), moonlit = with_ledge(packed(21), second: day.sunset_second)
  sunlit.run(10)
  expect sunlit.has_ledge()

  var misted = copy sunlit
  for x in 2..24 {
    for y in 40..64 { misted.moisten(Spot { x, y }, 300) }
  }

  sunlit.run(20)
  misted.run(20)
  moonlit.run(30)
  expect (sunlit.has_ledge(), misted.has_ledge(), moonlit.has_ledge()) == (false, true, true)
}

test "soaked sand in the pail drains as time passes, and keeps its grains" {
  var beach = Beach(sandbox(2, []), pail: Load { grains: 5000, water: 300_000 })
  beach.run(50)
  expect (beach.pail.grains, beach.pail.wetness()) == (5000, 32)
}
