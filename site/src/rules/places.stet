// Converts between cells and the exact places of things that move among them.
import shading { Vec2, vec2 }
import ./cell
import ./grid { Grid, Line }

// The column or row that a place is in.
pub fn line(place: F32) -> Line { place.floor().to_int_clamped(-500, 500) }

pub fn center(x: Line, y: Line) -> Vec2 { vec2(F32(x) + 0.5, F32(y) + 0.5) }

// The tools and the picture both go by this, so that they agree on where the beach ends.
pub fn is_between_ends(at: Vec2) -> Bool { 0 <= at.x <= grid.max_width }

// The height of the sand that something at this place would stand on.
pub fn ground_under(sand: Grid, at: Vec2) -> F32 {
  F32(sand.bed_height(line(at.x).clamp(0, sand.width - 1), line(at.y))) / cell.loose_grains
}
