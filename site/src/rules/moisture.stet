// How water moves inside the sand, and how the sun draws it out.
import ./cell { Cell, Drops }
import ./grid { Grid, Line }

// Moisture changes slowly, so each step only visits one column in this many.
pub const turns = 4
pub type Turn = Int where 0 <= it < turns

// Sand can hold this percentage of its pores full against gravity.
pub const field_capacity = 45

// How many drops of standing water can soak through one face of a cell in a turn.
const soak_rate = 160

// Spreads water from wetter sand to drier, and lets what the sand can't hold sink through it.
pub fn wick(edit sand: Grid, turn: Turn) {
  claim sand.total == old sand.total

  for x in turn..sand.width by turns {
    for y in 0..grid.height {
      share(edit sand, x, y, x + 1, y)
      share(edit sand, x, y, x, y + 1)
      drain(edit sand, x, y)
    }
  }
}

fn share(edit sand: Grid, x: Line, y: Line, other_x: Line, other_y: Line) {
  (here, other) = (sand.at(x, y), sand.at(other_x, other_y))
  if here.empty_pores() == 0 and other.empty_pores() == 0 { return }
  (given, taken) = (pull(here, other), pull(other, here))
  if given > 0 { _ = sand.move_water(x, y, other_x, other_y, given) }
  if taken > 0 { _ = sand.move_water(other_x, other_y, x, y, taken) }
}

// The drops that one cell draws from another in a turn. Wet sand passes water on far faster than
// dry sand does, so a tide soaks a wall in seconds, but the sun takes minutes to dry it.
fn pull(from: Cell, to: Cell) -> Drops {
  claim if result > 0 { from.wetness() >= to.wetness() }

  if from.free_water() > 0 {
    return min(min(from.free_water(), to.empty_pores()), soak_rate)
  }

  difference = from.wetness() - to.wetness()
  if difference <= 0 { return 0 }
  min(from.pores(), to.pores()) * difference * (from.wetness() + 12) / 60_000
}

fn drain(edit sand: Grid, x: Line, y: Line) {
  sinking = min(excess(sand.at(x, y)) / 12, sand.at(x, y - 1).empty_pores())
  if sinking > 0 { _ = sand.move_water(x, y, x, y - 1, sinking) }
}

// The water among a cell's grains that they can't hold on to.
pub fn excess(here: Cell) -> Drops {
  max(here.pore_water() - here.pores() * field_capacity / 100, 0)
}

// The sun works more slowly still, and only visits one column in this many.
const drying_turns = 48

// How many drops the sun takes at a visit from each face of a damp cell that's open to the air.
pub data Sunshine { left: Drops = 0, top: Drops = 0, right: Drops = 0 }

pub fn evaporate(edit sand: Grid, step: Size, sun: Sunshine) {
  claim sand.total.grains == old sand.total.grains

  for x in step % drying_turns..sand.width by drying_turns {
    for y in 0..grid.height {
      if sand.at(x, y).water == 0 or is_air(sand.at(x, y)) { continue }
      var drops = 0
      if is_air(sand.at(x - 1, y)) { drops += sun.left }
      if is_air(sand.at(x, y + 1)) { drops += sun.top }
      if is_air(sand.at(x + 1, y)) { drops += sun.right }

      // The last of the water clings hardest, so sand turns pale well before it fails.
      sand.add_water(x, y, -drops * min(sand.at(x, y).wetness() + 8, 36) / 36)
    }
  }
}

fn is_air(here: Cell) -> Bool {
  here.grains < cell.loose_grains / 2 and here.free_water() == 0
}
