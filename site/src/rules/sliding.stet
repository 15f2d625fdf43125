// Sand that can't hold itself up. Dry sand trickles, soaked sand slumps, and sand that's too weak
// for the weight on it is squeezed out.
import shading { vec2 }
import ./cell { Cell, Dampness, Grains }
import ./clods { Clod, grains_in }
import ./dice { Dice }
import ./grid { Grid, Line }

// The steepest slope that loose sand rests at, as the fall in grains from one column to the next.
// A fall of 40 is 45 degrees.
table repose(dampness: Dampness) -> Grains {
  :dry    => 26
  :drying => 34
  :damp   => 46
  :wet    => 36
  :soaked => 16
}

// The most grains that can slide out of a loose cell in a step.
table pace(dampness: Dampness) -> Grains {
  :dry or :drying => 5
  :damp or :wet   => 8
  :soaked         => 2
}

// Packed grains are locked together, so they only work free in one step out of this many.
table patience(dampness: Dampness) -> dice.Sides {
  :soaked => 4
  else    => 16
}

// Whether a cell keeps its shape with this many cells standing on it.
pub fn can_bear(here: Cell, burden: Line) -> Bool { here.is_solid() and here.bond() > burden * 10 }

pub fn slide(edit sand: Grid, edit falling: List<Clod>, edit dice: Dice) {
  claim grains_in(sand, falling) == old grains_in(sand, falling)

  // Sweeping the same way every time would make heaps lean.
  is_leftward = dice.one_in(2)
  for column in 0..sand.width {
    invariant grains_in(sand, falling) == old grains_in(sand, falling)

    x = if is_leftward { sand.width - 1 - column } else { column }

    // Going upward lets a whole column settle in one step when sand leaves its foot.
    for y in 0..grid.height {
      if sand.at(x, y).grains == 0 or not is_exposed(sand, x, y) { continue }
      if is_settling(sand.at(x, y), sand.at(x, y - 1)) {
        sand.move_sand(x, y, x, y - 1, cell.loose_grains)
      } else if not can_bear(sand.at(x, y), sand.top_grains_row(x, y) - y) {
        give_way(edit sand, edit falling, edit dice, x, y)
      }
    }
  }
}

fn is_settling(here: Cell, below: Cell) -> Bool {
  here.packing() == 0 and below.grains > 0 and not below.is_solid()
}

fn is_exposed(sand: Grid, x: Line, y: Line) -> Bool {
  not (sand.is_solid(x - 1, y) and sand.is_solid(x + 1, y) and sand.is_solid(x, y - 1))
}

fn give_way(edit sand: Grid, edit falling: List<Clod>, edit dice: Dice, x: Line, y: Line) {
  claim grains_in(sand, falling) == old grains_in(sand, falling)

  is_packed = sand.at(x, y).packing() > 0
  dampness = cell.dampness(sand.at(x, y).wetness())
  if is_packed and not dice.one_in(patience(dampness)) { return }
  most: Grains = if is_packed { 1 } else { pace(dampness) }

  if sand.is_solid(x, y - 1) {
    side = if dice.one_in(2) { x - 1 } else { x + 1 }
    too_steep = surface(sand, x, y) - surface(sand, side, y) - repose(dampness)
    if too_steep > 0 {
      sand.move_sand(x, y, side, y, min((too_steep + 1) / 2, most))
    }
  } else if sand.at(x, y - 1).grains > 0 {
    sand.move_sand(x, y, x, y - 1, cell.loose_grains)
  } else if dice.one_in(2) {
    drift = vec2(dice.between(-0.04, 0.04), dice.between(-0.1, 0))
    clods.knock_loose(edit sand, edit falling, x, y, if is_packed { 2 } else { 12 }, drift)
  }
}

// How high the sand stands above the bottom of a cell, in grains. It looks one cell up and two
// down, which is enough to tell any slope from one that's at rest.
fn surface(sand: Grid, x: Line, y: Line) -> Line {
  (here, below) = (sand.at(x, y), sand.at(x, y - 1))
  if here.is_solid() { return here.fill() + sand.at(x, y + 1).fill() }
  if below.is_solid() { return here.fill() }
  here.fill() + below.fill() + sand.at(x, y - 2).fill() - 2 * cell.loose_grains
}
