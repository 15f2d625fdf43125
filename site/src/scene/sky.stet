// The sky, with its sun, moon, stars and clouds.
import shading { Rgb, Vec2, exp, floor, fract, noise, rgb, saturate, sin, smoothstep, vec2 }
import ./light { Light, moon_at }
import ./view { horizon }

pub fn color_at(at: Vec2, light: Light) -> Rgb {
  height = max(at.y - horizon, 0)
  rose = rgb(0.3, 0.04, 0.1) * (light.dusk * (1 - light.night) * exp(-((height - 22) / 18).powi(2)))
  clear = light.zenith.mix(light.haze, exp(-height / 24)) + rose
  with_clouds(
    clear + sun(at, light) + (moon(at, light) + stars(at, light)) * light.night,
    at,
    light,
  )
}

fn sun(at: Vec2, light: Light) -> Rgb {
  distance = (at - light.sun_at).length()
  disc = light.coverage(distance - 4 - light.dusk * 2)
  glow = exp(-distance / 6) * 0.9 + exp(-distance / 30) * (0.1 + light.dusk * 0.4)
  rgb(1, 0.92, 0.7).mix(rgb(1, 0.45, 0.12), light.dusk) * ((disc * 3 + glow) * (1 - light.night))
}

fn moon(at: Vec2, light: Light) -> Rgb {
  distance = (at - moon_at).length()
  face = light.coverage(distance - 4) * (0.55 + 0.4 * smoothstep(0.3, 0.6, noise(at * 0.55)))
  rgb(0.85, 0.9, 1) * face + rgb(0.06, 0.1, 0.2) * exp(-distance / 14)
}

// Each square of the sky has one star, and most of them are too faint to see.
fn stars(at: Vec2, light: Light) -> Rgb {
  square = (at / 4).map(floor)
  luck = noise(square)
  place = (square + vec2(fract(luck * 37), fract(luck * 91)) * 0.7 + 0.15) * 4
  twinkle = 0.75 + 0.25 * sin(light.time * 3 + luck * 400)
  spot = smoothstep(0.2 + light.pixel * 0.5, 0, (at - place).length())
  rgb(0.9, 0.95, 1.2) * (spot * luck.powi(5) * twinkle)
}

fn with_clouds(behind: Rgb, at: Vec2, light: Light) -> Rgb {
  thickness = cloud_thickness(at, light.time)
  if thickness <= 0 { return behind }

  // A cloud is bright where it thins toward the light.
  toward =
    (light.sun_at.mix(moon_at, light.night) - at).normalize_or_zero() + vec2(0, 1 - light.dusk * 2)
  lit = saturate(0.55 + (thickness - cloud_thickness(at + toward * 1.5, light.time)) * 5)
  cloud = light.ambient + light.haze * 0.2 + light.direct * (lit * 0.62)
  behind.mix(cloud, smoothstep(0, 0.1, thickness) * (0.92 - light.night * 0.4))
}

// Clouds flatten as they near the horizon.
fn cloud_thickness(at: Vec2, time: F32) -> F32 {
  height = max(at.y - horizon, 0)
  place = vec2((at.x + time * 0.5) * 0.021, (height + 4).sqrt() * 1.15)
  billows = noise(place) * 0.6
    + noise(place * vec2(2.7, 2) + 7) * 0.25
    + noise(place * vec2(8, 5) + time * 0.02) * 0.1
    + noise(place * vec2(21, 12)) * 0.05
  billows - 0.62 - smoothstep(8, 0, height) * 0.2
}
