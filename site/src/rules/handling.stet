// The things that a builder can do to sand. Every tool is made of these.
import ./cell { Grains, Load }
import ./clods { Clod }
import ./grid { Grid, Line }

pub data Spot { x: Line, y: Line }

// Moves up to `most` grains from each spot into the pail.
pub fn dig(edit sand: Grid, edit pail: Load, spots: [Spot], most: Grains) {
  claim sand.total.grains + pail.grains == old (sand.total.grains + pail.grains)

  for spot in spots { sand.dig(spot.x, spot.y, most, edit pail) }
}

// Tops each spot up to `limit` grains, for as long as the pail lasts.
pub fn press(edit sand: Grid, edit pail: Load, spots: [Spot], limit: Grains) {
  claim sand.total.grains + pail.grains == old (sand.total.grains + pail.grains)

  for spot in spots {
    if pail.grains > 0 { sand.fill(spot.x, spot.y, limit, edit pail) }
  }
}

// Squeezes one more grain into each solid spot. It comes from the top of the same stack, so sand
// settles as it's packed.
pub fn pack(edit sand: Grid, spots: [Spot]) {
  claim sand.total == old sand.total

  for spot in spots {
    if not sand.has(spot.x, spot.y) or not sand.is_solid(spot.x, spot.y) { continue }
    top = sand.top_grains_row(spot.x, spot.y)
    sand.move_sand(spot.x, top, spot.x, spot.y, 1, limit: cell.packed_grains)
  }
}

// Takes a handful out of the pail.
pub fn handful(edit pail: Load, most: Grains) -> Load {
  claim pail.grains + result.grains == old pail.grains

  if pail.grains == 0 { return Load {} }
  grains = min(most, pail.grains)
  water = pail.water * grains / pail.grains
  pail = Load { grains: pail.grains - grains, water: pail.water - water }
  Load { grains, water }
}

// Sand in the pail drains until it's this wet, which is just right once it has been packed.
const drained = 32

pub fn damp_sand(grains: Size) -> Load {
  Load { grains, water: grains * cell.grain_volume * drained / 100 }
}

pub fn drip(edit pail: Load) {
  claim pail.grains == old pail.grains

  excess = max(pail.water - damp_sand(pail.grains).water, 0)
  pail.water = min(pail.water - excess / 500, pail.grains * cell.grain_volume)
}
