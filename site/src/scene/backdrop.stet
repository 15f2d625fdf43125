// Everything behind the slice of beach that's simulated: the bay, the headland and the sky.
import shading { Rgb, Vec2, abs, exp, mix, noise, rgb, saturate, sin, smoothstep, vec2, white }
import ../rules/places { is_between_ends }
import ../rules/shore
import ./light { Light, moon_at }
import ./sky
import ./view { horizon }

pub fn color_at(at: Vec2, light: Light) -> Rgb {
  if at.y >= horizon { return with_headland(sky.color_at(at, light), at, light) }

  // Nothing can be dug beyond the end, so a gap in the rocks there shows the far shore.
  depth = if is_between_ends(at) { shore.height_at(at.x) - at.y } else { 0 }
  if depth > 0.6 { return wall_of_hole(at, depth, light) }
  bay(at, light).mix(wall_of_hole(at, 0.6, light), smoothstep(0, 0.6, depth))
}

// What's seen where sand has been dug away.
fn wall_of_hole(at: Vec2, depth: F32, light: Light) -> Rgb {
  scrapes = 0.88 + 0.14 * noise(at * vec2(0.9, 0.25)) + 0.1 * noise(at * 4)
  light.flat(rgb(0.3, 0.19, 0.1).mix(rgb(0.1, 0.065, 0.04), 1 - exp(-depth / 3))) * scrapes
}

fn bay(at: Vec2, light: Light) -> Rgb {
  // `far` runs from 0 at the slice to 1 at the horizon, and `ground` is a place on the bay's map.
  far = (at.y - light.tide) / (horizon - light.tide)
  ground = vec2(at.x - 120, 60) / (1.08 - far)
  near_edge = shore.waterline(light.tide)
  swash = sin(light.time * 0.9 + ground.y * 0.12) * 4 + noise(ground * 0.1) * 8 - 4
  sweep = smoothstep(0.04, mix(0.85, 0.48, smoothstep(23, 33, light.tide)), far) * 0.75 + far * 0.25
  edge = mix(near_edge, 6, sweep) + (swash + sin(far * 14) * 6) * (1 - far)
  offshore = (at.x - edge) / (1.1 - far).powi(2)

  wet = smoothstep(-42, -8, offshore)
  ripples = 0.93 + 0.07 * noise(ground * vec2(0.25, 1.3)) + 0.05 * noise(at * 3)
  sand = light.flat(rgb(0.72, 0.6, 0.42).mix(rgb(0.42, 0.33, 0.22), wet)) * ripples
  shine = sand.mix(light.haze, wet * 0.2 + far * 0.2)
  shine.mix(open_water(at, ground, far, offshore, light), smoothstep(-1, 1, offshore))
}

fn open_water(at: Vec2, ground: Vec2, far: F32, offshore: F32, light: Light) -> Rgb {
  chop = noise(ground * vec2(0.09, 0.5) + vec2(light.time * 0.3, light.time * 0.5))
  ripple = noise(ground * vec2(0.3, 1.3) + vec2(-light.time * 0.4, light.time))
  shallows = exp(-max(offshore, 0) / 170)
  body = rgb(0.008, 0.14, 0.33).mix(rgb(0.1, 0.5, 0.48), shallows) * (0.85 + chop * 0.3)
  water =
    light.flat(body).mix(light.haze, 0.04 + far.powi(6) * 0.2 + ripple * (0.06 + light.dusk * 0.2))

  breakers = sin(offshore * 0.09 + light.time * 1.1 + chop * 3) * smoothstep(200, 20, offshore)
  foam =
    max(smoothstep(7, 2, offshore - ripple * 7), smoothstep(0.95, 1.2, breakers + ripple * 0.35))

  across = (at.x - mix(light.sun_at.x, moon_at.x, light.night)) / (26 - far * 19)
  path = exp(-across * across)
  glitter =
    smoothstep(0.72 - path * (0.2 + light.dusk * 0.32), 0.85, chop * ripple + far.powi(8) * 0.2)
  water.mix(light.flat(white) * 0.85, foam * 0.8) + light.direct * (glitter * (0.2 + path * 2))
}

const lighthouse_foot = vec2(27, horizon + 4.5)

fn with_headland(behind: Rgb, at: Vec2, light: Light) -> Rgb {
  height = at.y - horizon
  if height > 24 { return behind }
  hills = smoothstep(95, -10, at.x) * (11 + noise(vec2(at.x * 0.06, 3)) * 9) - 0.5
  cliff = smoothstep(39, 32, at.x) * (4 + noise(vec2(at.x * 0.2, 9)) * 1.5)
    + smoothstep(28, -15, at.x) * 7
  turf = smoothstep(2.8, 1.8, cliff - height + noise(at * 0.7) * 2 - smoothstep(32, 0, at.x) * 8)
  rock = rgb(0.42, 0.36, 0.3) * (0.6 + 0.6 * noise(at * vec2(1.1, 0.3)))
  land = light.flat(rock.mix(rgb(0.1, 0.2, 0.06) * (0.8 + 0.4 * noise(at * 0.4)), turf))
  color = behind
    .mix(
      light.haze.mix(light.zenith * 0.4 + light.ambient * 0.3, 0.55),
      light.coverage(height - hills),
    )
    .mix(land.mix(light.haze, 0.2), light.coverage(height - cliff))
  with_lighthouse(color, at - lighthouse_foot, light)
}

fn with_lighthouse(behind: Rgb, at: Vec2, light: Light) -> Rgb {
  tower = max(abs(at.x) - 1.15 + at.y * 0.06, abs(at.y - 3.5) - 4)
  roof = max(abs(at.x) + at.y - 8.6, 7.5 - at.y)
  is_red = at.y > 7.5 or sin(at.y * 2) < 0
  paint = if 6.5 < at.y < 7.5 {
    rgb(0.05, 0.07, 0.1)
  } else if is_red {
    rgb(0.6, 0.06, 0.04)
  } else {
    white * 0.8
  }

  flash = 0.25 + sin(light.time * 1.3).powi(8)
  lamp = exp(-((at - vec2(0, 7)) * vec2(0.5 / flash, 1.2)).length()) * flash * light.dusk.powi(4)
  behind.mix(light.flat(paint).mix(light.haze, 0.15), light.coverage(min(tower, roof)))
    + rgb(3, 2.2, 0.9) * lamp
}
