// Small things, such as flags, birds and tools, are painted with a few tapered brush strokes.
import gpu { Buffer }
import graphics { RenderPass }
import shading { Quad, Rgb, Rgba, Vec2, Vec3, direction, rgb, saturate, vec2 }
import ./light { Light }

pub const red = rgb(0.8, 0.07, 0.03)
pub const yellow = rgb(0.95, 0.6, 0.03)
pub const blue = rgb(0.02, 0.16, 0.6)
pub const cream = rgb(0.92, 0.9, 0.85)
pub const wood = rgb(0.2, 0.1, 0.04)
pub const ink = rgb(0.02, 0.02, 0.03)

data Dab { from: Vec2, to: Vec2, from_radius: F32, to_radius: F32, color: Rgb }

pub type Sketch { dabs: List<Dab> = [], origin: Vec2 = Vec2.zero(), turn: Vec2 = vec2(1, 0) }

pub fn Sketch.new() -> Sketch { Sketch {} }

// Later strokes are measured from this place, turned counterclockwise by `angle` and scaled.
pub fn Sketch.move_to(edit self, origin: Vec2, angle: F32 = 0, scale: F32 = 1) {
  (@origin, @turn) = (origin, direction(angle) * scale)
}

pub fn Sketch.taper(edit self, from: Vec2, to: Vec2, from_radius: F32, to_radius: F32, color: Rgb) {
  @dabs.push(Dab {
    from: @origin + from.rotate(@turn),
    to: @origin + to.rotate(@turn),
    from_radius: from_radius * @turn.length(),
    to_radius: to_radius * @turn.length(),
    color,
  })
}

pub fn Sketch.line(edit self, from: Vec2, to: Vec2, radius: F32, color: Rgb) {
  @taper(from, to, radius, radius, color)
}

pub fn Sketch.dot(edit self, at: Vec2, radius: F32, color: Rgb) {
  @line(at, at + vec2(0.01, 0), radius, color)
}

pub fn Sketch.draw(self, edit pass: RenderPass, light: Light) {
  pass.draw_quads(
    Buffer.of(@dabs),
    :alpha,
    dab => Quad.stroke(dab.from, dab.to, max(dab.from_radius, dab.to_radius) + light.pixel),
    (pixel, dab) => dab.color_at(pixel.position_2d(), light),
  )
}

fn Dab.color_at(self, at: Vec2, light: Light) -> Rgba {
  span = @to - @from
  along = saturate((at - @from).dot(span) / max(span.length_squared(), 0.0001))
  offset = at - @from - span * along
  radius = shading.mix(@from_radius, @to_radius, along)
  normal = Vec3.of(offset * (0.5 / (radius + 0.3)), 1).normalize_or_zero()
  light.on(@color, normal).with_alpha(light.coverage(offset.length() - radius))
}
