// The lie of the land, before anyone has dug in it.
import ./cell { Cell }
import ./grid { Grid, Line }

// From left to right, there's a dune, a flat place to build on, and a slope down into the sea.
const dune_end = 30
const slope_start = 134
const steepness = 0.27

// The height of the untouched sand, in cells.
pub fn height_at(x: F32) -> F32 {
  dune = (dune_end - x).clamp(0, dune_end).powi(2) * 0.008
  35.5 + dune - x.clamp(0, slope_start) * 0.018 - max(x - slope_start, 0) * steepness
}

// The column where a calm sea meets the slope.
pub fn waterline(tide: F32) -> F32 { slope_start + (height_at(slope_start) - tide) / steepness }

// The beach is full of water up to the tide, and damp above it.
pub fn untouched(tide: F32) -> Grid {
  Grid(grid.max_width, (x, y) => {
    grains = grains_at(x, y)
    if F32(y) < tide {
      Cell { grains, water: cell.space_beside(grains) }
    } else {
      Cell.sand(grains, 36)
    }
  })
}

pub fn grains_high(x: Line) -> Int {
  (height_at(F32(x) + 0.5) * cell.loose_grains).to_int_clamped(0, grid.height * cell.loose_grains)
}

fn grains_at(x: Line, y: Line) -> cell.Grains {
  (grains_high(x) - y * cell.loose_grains).clamp(0, cell.loose_grains)
}
