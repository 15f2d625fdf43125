// How sand looks. Dry sand is pale, damp sand is golden, and soaked sand is dark and shiny.
import shading {
  Rgb, Rgba, Vec2, Vec3, abs, floor, fract, mix, noise, rgb, rgba, saturate, smoothstep,
  transparent, vec2,
}
import ../rules/shore
import ./edges { grid_mask, look_up_or_nothing, look_up_or_edge }
import ./field { Field }
import ./light { Light }

pub fn tint(wetness: F32) -> Rgb {
  rgb(0.86, 0.76, 0.56)
    .mix(rgb(0.66, 0.44, 0.2), smoothstep(0.03, 0.3, wetness))
    .mix(rgb(0.52, 0.32, 0.135), smoothstep(0.3, 0.65, wetness))
    .mix(rgb(0.31, 0.2, 0.11), smoothstep(0.62, 1, wetness))
}

// False colors, which change just where the sand's strength does.
fn gauge(wetness: F32) -> Rgb {
  rgb(0.85, 0.1, 0.04)
    .mix(rgb(0.45, 0.66, 0.14), smoothstep(0.04, 0.26, wetness))
    .mix(rgb(0.03, 0.08, 0.48), smoothstep(0.6, 0.92, wetness))
}

// The bedrock under the grid looks like loose, soaked sand, whatever stands on it.
const bedrock = rgba(1, 1, 0, 0)

pub fn color_at(at: Vec2, field: Field, light: Light, shows_moisture: Bool) -> Rgba {
  here = look_up_or_nothing(field.sand, at) + bedrock * saturate(0.5 - at.y)
  if here.r < 0.05 { return transparent }
  (wetness, packing, strain) = (wetness_at(at, here, field), here.b / here.r, here.a / here.r)

  // Loose sand is rough, both along its edge and across its face.
  roughness = 1 - packing * 0.6
  coverage = light.coverage(0.5 - here.r + (noise(at * 2.3) - 0.5) * 0.3 * roughness)
  grain = (noise(at * 5.3) + noise(at.rotate(vec2(7, 5))) - 1) * 0.26 * roughness
  blotches = (noise(at * 0.45) + noise(at * 1.7) - 1) * 0.22 * wetness * saturate(1.1 - wetness)
  marks = layers(at, packing) * masonry(at, packing * smoothstep(0.03, 0.15, wetness))
    * cracks(at, strain)
  if shows_moisture { return (gauge(wetness) * marks).with_alpha(coverage) }
  color = tint(wetness + blotches) * ((1 + grain) * marks)

  // The only sand outside the grid is the bedrock, which nothing that's built or dug may shade.
  normal = normal_at(at, field)
  exposure = mix(1, look_up_or_edge(field.bulk, at).b, grid_mask(at))
  sheen = saturate(normal.xy().dot(light.toward.xy())).powi(3) * smoothstep(0.7, 1, wetness) * 0.5
  (light.on(with_pebbles(color, at), normal, exposure: exposure) + light.direct * sheen).with_alpha(
    coverage
  )
}

// This also looks a little way off, so that the edge of a wet patch is ragged.
fn wetness_at(at: Vec2, here: Rgba, field: Field) -> F32 {
  wander =
    vec2(noise(at * 0.7), noise(at * vec2(0.12, 0.3)) * 0.6 + noise(at * 0.9 + 5) * 0.4) - 0.5
  nearby = look_up_or_nothing(field.sand, at + wander * 4 - vec2(0, 1))
  (here.g + nearby.g) / (here.r + nearby.r)
}

// The slice is flat, but it's lit as if it curved away at its edges, so towers look round. The
// bedrock is left flat.
fn normal_at(at: Vec2, field: Field) -> Vec3 {
  (across, upward) = (fall_off(at, vec2(0.7, 0), field), fall_off(at, vec2(0, 0.7), field))
  slope = vec2(across.r + across.g * 5, upward.r * 1.6 + upward.g * 2.5)
  Vec3.of(slope * grid_mask(at), 1).normalize_or_zero()
}

fn fall_off(at: Vec2, way: Vec2, field: Field) -> Rgba {
  look_up_or_edge(field.bulk, at - way) - look_up_or_edge(field.bulk, at + way)
}

// The beach was laid down in thin layers, and darkens toward the bedrock.
fn layers(at: Vec2, packing: F32) -> F32 {
  depth = shore.height_at(at.x) - at.y
  bands = noise(vec2(at.x * 0.02, depth * 0.6 + noise(at * 0.05) * 3)) - 0.5
  1 + bands * 0.16 * (1 - packing) - smoothstep(24, -14, at.y) * 0.6
}

// Packed sand is scored like a stone wall, which shows at a glance where it has been packed.
fn masonry(at: Vec2, packing: F32) -> F32 {
  course = at.y / 3 + noise(at * 0.3) * 0.12
  stone = vec2(at.x / 5 + floor(course) * 0.43, course)
  from_middle = stone.map(fract) - 0.5
  to_groove = min((0.5 - abs(from_middle.x)) * 5, (0.5 - abs(from_middle.y)) * 3)
  relief = from_middle.y * 0.1
    + (noise(stone.map(floor)) - 0.3) * 0.12
    - smoothstep(0.28, 0.03, to_groove) * 0.22
  1 + relief * smoothstep(0.4, 1, packing)
}

// Hairline cracks open in an overhang as it nears its limit.
fn cracks(at: Vec2, strain: F32) -> F32 {
  wander = at.x * 0.3 + noise(at * 0.45) * 0.8 + noise(at * 1.6) * 0.2
  opening = smoothstep(0.45, 1, strain)
  1 - smoothstep(0.03 + opening * 0.07, 0, abs(fract(wander) - 0.5)) * min(opening * 3, 0.85)
}

// Pebbles get commoner with depth, until they make up the bedrock.
fn with_pebbles(color: Rgb, at: Vec2) -> Rgb {
  if at.y > 14 { return color }
  tilted = at.rotate(vec2(0.96, 0.28)) / 3.6
  square = tilted.map(floor)
  luck = noise(square)
  height = ((square + 0.5) * 3.6).rotate(vec2(0.96, -0.28)).y
  if fract(luck * 13) > smoothstep(12, -6, height).powi(2) { return color }

  size = 0.24 + fract(luck * 29) * 0.24
  shift = (vec2(fract(luck * 53), fract(luck * 71)) - 0.5) * (1 - size * 2)
  offset = (tilted - square - 0.5 - shift) / size
  outline = (offset.rotate(shading.direction(luck * 9)) * vec2(1, 1.35)).length()
  stone =
    rgb(0.12, 0.115, 0.12).mix(rgb(0.27, 0.2, 0.15), fract(luck * 7)) * (0.85 + offset.y * 0.4)
  color.mix(stone, smoothstep(1, 0.85, outline))
}
