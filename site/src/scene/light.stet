// The light at one moment. Everything is colored by it, which makes the parts look like one place.
import shading { Rgb, Vec2, Vec3, mix, rgb, saturate, smoothstep, vec2, vec3 }
import ../rules/day { Weather }
import ./view { horizon }

// `toward` points at whatever lights the beach, which is the moon at night. `dusk` and `night` run
// from 0 to 1, and `pixel` is the size of one of the screen's pixels, in cells.
pub data Light {
  time: F32,
  tide: F32,
  pixel: F32,
  sun_at: Vec2,
  toward: Vec3,
  direct: Rgb,
  ambient: Rgb,
  zenith: Rgb,
  haze: Rgb,
  dusk: F32,
  night: F32,
}

// Without this, yellow sand under blue moonlight would be a dead gray.
const night_air = rgb(0, 0.003, 0.028)

pub const moon_at = vec2(150, 102)

pub fn Light.new(weather: Weather, time: F32, pixel: F32) -> Light {
  sun = weather.sun()
  (dusk, night) = (smoothstep(0.55, 0, sun.y), smoothstep(-0.02, -0.4, sun.y))

  // The sun sinks behind the castle, which leaves it a silhouette with a bright rim.
  toward_sun = vec3(sun.x + 0.25, max(sun.y, 0.1), mix(0.8, -0.05, dusk * dusk))
  Light {
    time,
    tide: weather.tide,
    pixel,
    sun_at: vec2(112 + sun.x * 74, horizon + sun.y * 52),
    toward: toward_sun.mix(vec3(0.6, 0.7, 0.3), night).normalize_or_zero(),
    direct: rgb(0.92, 0.84, 0.68).mix(rgb(1.5, 0.6, 0.2), dusk).mix(rgb(0.1, 0.16, 0.32), night),
    ambient: rgb(0.4, 0.43, 0.54).mix(rgb(0.2, 0.15, 0.27), dusk).mix(rgb(0.04, 0.06, 0.16), night),
    zenith: rgb(0.05, 0.27, 0.75)
      .mix(rgb(0.07, 0.09, 0.3), dusk)
      .mix(rgb(0.003, 0.006, 0.028), night),
    haze: rgb(0.6, 0.8, 0.92).mix(rgb(1.1, 0.42, 0.2), dusk).mix(rgb(0.025, 0.05, 0.12), night),
    dusk,
    night,
  }
}

// How a matte surface of this color looks. z points at the viewer.
pub fn Light.on(self, color: Rgb, normal: Vec3, exposure: F32 = 1) -> Rgb {
  facing = saturate(normal.dot(@toward) * 0.9 + 0.1)
  color * (@ambient * (1 + 0.2 * normal.y) + @direct * (facing * exposure)) + night_air * @night
}

// The same for small things, and for level ground.
pub fn Light.flat(self, color: Rgb) -> Rgb { @on(color, vec3(0.1, 0.7, 0.5)) }

// How much of a pixel a shape covers, given the pixel's distance outside it.
pub fn Light.coverage(self, outside: F32) -> F32 { saturate(0.5 - outside / @pixel) }
