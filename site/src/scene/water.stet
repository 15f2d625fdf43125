// How the water in the slice looks, from the open sea to a puddle in a moat.
import shading {
  Rgba, Vec2, abs, exp, noise, rgb, saturate, sin, smoothstep, transparent, vec2, white,
}
import ../rules/shore
import ./edges { grid_mask, look_up_or_edge }
import ./field { Field, deepest }
import ./light { Light }

pub fn color_at(at: Vec2, field: Field, light: Light) -> Rgba {
  // A ripple can move `source` out of the grid, so it's the pixel's own place that's masked.
  source = disturbed(at, field, light)
  here = look_up_or_edge(field.water, source)
  coverage = light.coverage(0.5 - here.r) * smoothstep(0.005, 0.06, here.g) * grid_mask(at)
  if coverage == 0 { return transparent }

  depth = here.a * deepest
  body = rgb(0.02, 0.4, 0.44).mix(rgb(0.004, 0.09, 0.22), 1 - exp(-depth / 6))
  lit = light.flat(body) + light.direct * rgb(0.1, 0.3, 0.26) * beams(at, depth, light)

  // The face of a breaking wave has air just ahead of it, and is as white as its crest.
  on_face = 1
    - (
      look_up_or_edge(field.water, source - vec2(1.5, 0)).r
        + look_up_or_edge(field.water, source - vec2(4, 0)).r
    ) / 2
  foam = foam_at(at, depth * (1 - on_face), max(here.b, on_face), light.time)

  // At night, plankton light up the breaking water.
  white_water = light.flat(white) * 0.9 + rgb(0.03, 0.55, 0.8) * (light.night * (0.2 + here.b))
  lit.mix(white_water, foam).with_alpha(coverage)
}

// The place whose water shows at `at`. This adds what's too fine to simulate: ripples, and the curl
// of a crest as it breaks.
fn disturbed(at: Vec2, field: Field, light: Light) -> Vec2 {
  ripple = sin(at.x * 0.7 + light.time * 3.1) + sin(at.x * 0.31 - light.time * 1.9) * 1.3
  water_below = look_up_or_edge(field.water, at - vec2(0, 1.5)).g
  offshore = smoothstep(0, 3, light.tide - shore.height_at(at.x))
  crest = (at.y - light.tide).clamp(-2, 6)
  curl = ((crest - 1.5).powi(2) * 0.22 + noise(at * 0.6 + light.time * 3) * 1.5) * offshore
  at + vec2(
    curl * (1 - saturate(look_up_or_edge(field.bulk, at).g * 5)),
    ripple * 0.15 * water_below,
  )
}

fn beams(at: Vec2, depth: F32, light: Light) -> F32 {
  slant = at.x - at.y * light.toward.x * 0.6
  shafts =
    noise(vec2(slant * 0.22, light.time * 0.6)) * noise(vec2(slant * 0.6, light.time * 0.9 + 5))
  drift = vec2(0.5, 0.25) * light.time
  net = (1 - abs(noise(at * vec2(0.25, 0.5) + drift) - noise(at * vec2(0.33, 0.6) - drift))).powi(
    12
  )
  (shafts * 0.9 + net * 0.25) * exp(-depth / 7)
}

fn foam_at(at: Vec2, depth: F32, froth: F32, time: F32) -> F32 {
  bubbles = noise(at * 0.8 + vec2(time * 2, time * -0.7)) * 0.55
    + noise(at * 2.6 - vec2(0, time * 2)) * 0.45
  churned = smoothstep(0, 0.2, froth * 1.25 * exp(-depth / 2.2) - bubbles)
  saturate(churned * 0.9 + smoothstep(0.95, 0.6, depth) * (0.5 + froth))
}
