// What a wide window shows beyond the left end of the beach: a bank of boulders, behind a post.
import shading {
  Rgb, Rgba, Vec2, Vec3, abs, floor, fract, noise, rgb, saturate, smoothstep, transparent, vec2,
  vec3,
}
import ./light { Light }

pub fn color_at(at: Vec2, light: Light) -> Rgba {
  if at.x > light.pixel or at.y > crest(at.x) + 2 * spacing.y { return transparent }
  (bank, timber) = (boulders(at, light), post(at, light))
  if at.x > -post_radius { return timber }
  bank.rgb().mix(timber.rgb(), timber.a).with_alpha(max(bank.a, timber.a))
}

// No boulder's middle is higher than this.
fn crest(x: F32) -> F32 {
  44 + smoothstep(-4, -36, x) * (2 + noise(vec2(x * 0.03, 5)) * 8)
}

// The slice darkens toward the bedrock here, as it does in the sand.
fn shade(y: F32) -> F32 { 1 - smoothstep(44, -14, y) * 0.65 }

// There's a boulder somewhere in each patch of this size.
const spacing = vec2(10, 7)

fn boulders(at: Vec2, light: Light) -> Rgba {
  rough = at + (vec2(noise(at * 0.22), noise(at * 0.22 + 9)) - 0.5) * 2.4
  patch = (rough / spacing).map(floor)

  // Of the boulders that overlap here, the one that bulges nearest is seen.
  var nearest: F32 = -1, seen_offset = Vec2.zero(), seen_luck: F32 = 0
  for k in 0..9 {
    near = patch + vec2(F32(k % 3 - 1), F32(k / 3 - 1))
    luck = noise(near)
    middle = (near + vec2(fract(luck * 53), fract(luck * 71)) * 0.8 + 0.1) * spacing
    offset = (rough - middle) / spacing / (0.58 + fract(luck * 29) * 0.4)
    bulge = (1 - offset.length_squared()) * (0.5 + fract(luck * 17))
    if middle.y < crest(middle.x) and bulge > nearest {
      (nearest, seen_offset, seen_luck) = (bulge, offset, luck)
    }
  }

  normal = Vec3.of(seen_offset * 0.8, saturate(nearest).sqrt() + 0.3).normalize_or_zero()
  face = stone(at, seen_offset.y, seen_luck) * (0.25 + 0.75 * smoothstep(-0.05, 0.4, nearest))
  is_crevice = at.y < crest(at.x) - spacing.y * 0.6
  coverage = if is_crevice { 1 } else { light.coverage(-nearest * 3) }
  light.on(face * shade(at.y), normal).with_alpha(coverage)
}

// Turf grows on the tops of the highest boulders, as it does on the headland.
fn stone(at: Vec2, upward: F32, luck: F32) -> Rgb {
  bare = rgb(0.2, 0.2, 0.21).mix(rgb(0.33, 0.28, 0.23), fract(luck * 7))
  turf = smoothstep(0.6, 0.9, upward + noise(at * 0.6) * 0.7 - saturate((crest(at.x) - at.y) / 14))
  bare.mix(rgb(0.13, 0.22, 0.06), turf) * (0.75 + noise(at * 0.8) * 0.3 + noise(at * 3.1) * 0.2)
}

const post_radius: F32 = 1.3
const post_top: F32 = 51

fn post(at: Vec2, light: Light) -> Rgba {
  across = at.x + post_radius
  outside =
    max(abs(across) - post_radius - light.pixel / 2, at.y - post_top + across * across * 0.2)
  grain = 0.6 + noise(at * vec2(3, 0.12)) * 0.6
  normal = vec3(across / post_radius, 0, 1).normalize_or_zero()
  light.on(rgb(0.24, 0.14, 0.07) * (grain * shade(at.y)), normal)
    .with_alpha(light.coverage(outside))
}
