// How a shader reads a texture of the grid near its edges. The textures stop there, but a window
// may show sky over the grid, bedrock under it and rocks beyond its left end.
//
// To find out whether a thing is at a place, use `look_up_or_nothing`, or a tower at the edge would
// be drawn as going on for ever. To shade what's been found, use `look_up_or_edge`, or the edge of
// the grid would be lit as a cliff and foam as a wave does.
import graphics { Texture }
import shading { Rgba, Vec2, saturate, vec2 }
import ../rules/grid
import ../rules/places { is_between_ends }

pub fn look_up_or_nothing(texture: Texture, at: Vec2) -> Rgba {
  look_up_or_edge(texture, at) * grid_mask(at)
}

// Outside the grid, it gives what's at the nearest edge.
pub fn look_up_or_edge(texture: Texture, at: Vec2) -> Rgba {
  texture.sample(at / vec2(grid.max_width, grid.height))
}

// It's 1 in the grid and 0 outside, and fades at the top and bottom as one row does into the next.
pub fn grid_mask(at: Vec2) -> F32 {
  if is_between_ends(at) { saturate(min(at.y, grid.height - at.y) + 0.5) } else { 0 }
}
