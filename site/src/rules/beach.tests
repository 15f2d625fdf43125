import ./cell { Cell }
import ./sandbox { Block, air, block, loose, packed, sandbox, water }

fn Beach.leave(edit self, seconds: Int) {
  for _ in 0..seconds * day.steps_per_second { @step() }
}

test "a ledge that's too long cracks off whole, and ends as rubble with every grain kept" {
  var beach = Beach(sandbox(40, [
    block(0, 0, 40, 34, loose(40)), block(2, 34, 6, 30, packed(40)),
    block(8, 58, 20, 6, packed(40)),
  ]))
  beach.step()
  expect beach.tumbling.size == 1 and beach.tumbling[0].lumps.size > 100

  beach.leave(5)
  expect beach.sand.floor_at(4, grid.height) == 64
  expect beach.sand.floor_at(22, grid.height) is 36..=42
  expect beach.sand.cells.sum(each => each.grains) == 40 * 34 * 40 + 300 * 50
}

test "a hole that's dug below the water table fills up to it" {
  var beach = Beach(sandbox(40, [block(0, 0, 40, 26, packed(40)), block(0, 21, 36, 5, air)]))
  beach.leave(8)
  expect beach.sand.at(2, 21) == water and beach.sand.at(2, 22) == water
  expect beach.sand.at(2, 24) == air
}

// ## A ledge through the day

// It reaches out by 12 from a pier of the same sand, and is well above the sea.
fn with_ledge(of: Cell, second: Size = 0, extra: [Block] = []) -> Beach {
  castle: List<Block> = [
    block(0, 0, 40, 40, packed(40)),
    block(2, 40, 10, 24, of),
    block(12, 58, 12, 6, of),
  ]
  Beach(sandbox(40, castle + extra), clock: second * day.steps_per_second)
}

fn Beach.has_ledge(self) -> Bool { @sand.is_solid(20, 61) }

fn stands_a_second(take beach: Beach) -> Bool {
  beach.leave(1)
  beach.has_ledge()
}

test "a ledge that stands would fall if it were drier, wetter, looser or loaded" {
  expect stands_a_second(with_ledge(packed(40)))
  expect not stands_a_second(with_ledge(each(packed(12), packed(80), Cell.sand(46, 40))))
  expect not stands_a_second(with_ledge(packed(40), extra: [block(20, 64, 4, 6, packed(40))]))
}

test "a ledge that's too long isn't saved by piling loose sand on it, dry or damp" {
  longer = block(24, 58, 3, 6, packed(40))
  expect not stands_a_second(with_ledge(packed(40), extra: [longer]))
  pile = block(10, 64, 13, 2, loose(each(0, 40)))
  expect not stands_a_second(with_ledge(packed(40), extra: [longer, pile]))
}

test "the sun dries a ledge until it falls, unless it's night or the ledge is misted" {
  set_time_limit(120s)
  var sunlit = with_ledge(packed(21)), moonlit = with_ledge(packed(21), second: day.sunset_second)
  sunlit.leave(10)
  expect sunlit.has_ledge()

  var misted = copy sunlit
  for x in 2..24 {
    for y in 40..64 { misted.moisten(Spot { x, y }, 300) }
  }

  sunlit.leave(20)
  misted.leave(20)
  moonlit.leave(30)
  expect (sunlit.has_ledge(), misted.has_ledge(), moonlit.has_ledge()) == (false, true, true)
}

test "soaked sand in the pail drains as time passes, and keeps its grains" {
  var beach = Beach(sandbox(2, []), pail: Load { grains: 5000, water: 300_000 })
  beach.leave(50)
  expect (beach.pail.grains, beach.pail.wetness()) == (5000, 32)
}

// ## Holding the day

test "a ledge that the sun would bring down stands for as long as the day is held" {
  set_time_limit(120s)
  var beach = with_ledge(packed(21))
  beach.toggle_hold()
  beach.leave(60)
  expect beach.has_ledge()
  beach.toggle_hold()
  beach.leave(30)
  expect not beach.has_ledge()
}

// A bed of dry sand keeps the sea from this for a few seconds, so only drying changes its water.
fn out_of_reach(step: Size) -> Beach {
  sand = sandbox(30, [
    block(0, 0, 30, 50, packed(0)), block(0, 50, 30, 20, packed(40)),
    block(5, 70, 20, 20, packed(40)),
  ])
  Beach(sand, clock: step)
}

fn Beach.drops(self) -> Size { @sand.total.water }

type StepOfDay = Int where 0 <= it < day.steps_per_day
type Spell = Int where 0 <= it <= 60

test "however the day is held and let go, the sun dries just what it would have" (
  start: StepOfDay,
  spells: [(Spell, Spell); 3],
) {
  set_time_limit(120s)
  var beach = out_of_reach(start), unheld = out_of_reach(start)
  for (held, running) in spells {
    (weather, drops) = (beach.weather(), beach.drops())
    beach.toggle_hold()
    for _ in 0..held { beach.step() }
    expect beach.weather() == weather and beach.drops() == drops

    beach.toggle_hold()
    for _ in 0..running {
      beach.step()
      unheld.step()
    }

    expect beach.weather() == unheld.weather() and beach.drops() == unheld.drops()
  }
}

fn Beach.sea_level(self) -> F32 { currents.level_over(@sand, @sand.width - 1, 0) }

// The tide and the swell stand still for the last of the afternoon. The two seas only differ by the
// little that the sun takes from one.
test "waves roll in just as large while the day is held" {
  set_time_limit(120s)
  var running = Beach(sandbox(60, [block(0, 0, 60, 32, water)]), clock: 140 * day.steps_per_second)
  var held = copy running, lowest: F32 = 32, highest: F32 = 32
  held.toggle_hold()
  for _ in 0..9 * day.steps_per_second {
    running.step()
    held.step()
    expect (held.sea_level() - running.sea_level()).abs() < 0.05
    (lowest, highest) = (min(lowest, held.sea_level()), max(highest, held.sea_level()))
  }

  expect highest - lowest > 4
}
