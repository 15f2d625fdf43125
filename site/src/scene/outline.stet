// The castle's finest moment, drawn as an outline behind what's left of it.
import gpu { Buffer }
import graphics { Frame, Texture }
import shading { Quad, Rgba, Vec2, abs, noise, rgb, smoothstep, transparent, vec2, white }
import ../play/silhouette { Silhouette }
import ../rules/grid
import ../rules/shore
import ../rules/survey { Stack }
import ./edges { look_up_or_nothing }

pub fn trace(edit frame: Frame, finest: Silhouette) -> Texture {
  frame.render_to_texture(grid.max_width, grid.height, transparent, (edit pass) => {
    pass.draw_quads(
      Buffer.of(finest.stacks.map(quad_of)),
      :replace,
      quad => quad,
      (_, _) => white.opaque(),
    )
  })
}

fn quad_of(stack: Stack) -> Quad {
  size = vec2(1, F32(stack.top + 1 - stack.bottom))
  Quad.rectangle(vec2(F32(stack.x), F32(stack.bottom)) + size / 2, size, 0)
}

pub fn color_at(at: Vec2, tracing: Texture, strength: F32, time: F32) -> Rgba {
  inside = look_up_or_nothing(tracing, at).r
  shimmer = 0.7 + 0.3 * noise(at * 0.15 - vec2(0, time))
  opacity = smoothstep(0.35, 0, abs(inside - 0.55)) * 0.55 + inside * 0.1
  above_beach = smoothstep(1, 5, at.y - shore.height_at(at.x))
  rgb(1.2, 0.9, 0.5).with_alpha(opacity * shimmer * above_beach * strength)
}
