// Which part of the beach the window shows.
import shading { Camera2d, Vec2, vec2 }
import ../rules/grid

pub const horizon: F32 = 60

// The rows under the bedrock leave room for the tools.
const lowest: F32 = -6
const least_height: F32 = 124

// A narrow window shows only this many columns, around the middle of the building ground.
const least_width: F32 = 124
const middle: F32 = 98

// The camera's height is negative, because the beach's y runs up. `aspect` is width over height.
pub fn camera(aspect: F32) -> Camera2d {
  wanted = (aspect * 160).clamp(least_width, grid.max_width)
  height = max(wanted / aspect, least_height)
  width = height * aspect
  spare = grid.max_width - width

  // A very wide window shows rocks on the left, since there are no waves beyond the grid.
  left = if spare < 0 { spare } else { (middle - width / 2).clamp(0, spare) }
  bottom = lowest - (height - least_height) * 0.25
  Camera2d { top_left: vec2(left, bottom + height), size: vec2(width, -height) }
}

// The place on the beach under a point that runs from (0, 0) to (1, 1) across the window.
pub fn place_under(view: Camera2d, uv: Vec2) -> Vec2 { view.top_left + uv * view.size }
