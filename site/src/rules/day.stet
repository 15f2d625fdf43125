// The sun and the tide, from one noon to the next.
import math { pi }
import shading { Vec2, direction }
import ./moisture { Sunshine }

pub const steps_per_second = 60
pub const seconds_per_day = 340
pub const steps_per_day = seconds_per_day * steps_per_second

pub const sunset_second = 210
pub const sunrise_second = 265

// `hour` runs from 12 to 36. `tide` is the sea's height in cells, and `swell` is a wave's.
pub data Weather { hour: F32, tide: F32, swell: F32 }
pub Weather is vector

data Milestone { second: Int, weather: Weather }

// The afternoon takes most of the time, and the night and the morning hurry by.
const milestones = [
  Milestone { second: 0, weather: Weather { hour: 12, tide: 23, swell: 2 } },
  Milestone { second: 75, weather: Weather { hour: 14.5, tide: 30, swell: 4 } },
  Milestone { second: 135, weather: Weather { hour: 16.5, tide: 32.6, swell: 4.6 } },
  Milestone { second: sunset_second, weather: Weather { hour: 19, tide: 32.6, swell: 4.6 } },
  Milestone { second: 222, weather: Weather { hour: 20, tide: 32, swell: 4 } },
  Milestone { second: 255, weather: Weather { hour: 29, tide: 24, swell: 2 } },
  Milestone { second: sunrise_second, weather: Weather { hour: 30, tide: 23, swell: 1.6 } },
  Milestone { second: seconds_per_day, weather: Weather { hour: 36, tide: 23, swell: 2 } },
]

pub fn second_of_day(step: Size) -> Size { step % steps_per_day / steps_per_second }

// Whether this is the step that begins that second of the day.
pub fn is_at(step: Size, second: Size) -> Bool { step % steps_per_day == second * steps_per_second }

// Days are counted from 1, and a new one begins at each sunrise.
pub fn number(step: Size) -> Size {
  (step + (seconds_per_day - sunrise_second) * steps_per_second) / steps_per_day + 1
}

pub fn Weather.at(step: Size) -> Weather {
  next = milestones.partition_point(milestone => milestone.second <= second_of_day(step))
  (from, to) = (milestones[next - 1], milestones[next])
  elapsed = F32(step % steps_per_day) / steps_per_second - F32(from.second)
  from.weather + (to.weather - from.weather) * (elapsed / F32(to.second - from.second))
}

// The direction of the sun, which rises over the dunes at 6 and sets over the sea at 19.
pub fn Weather.sun(self) -> Vec2 {
  half_turns = if @hour < 19 {
    (19 - @hour) / 13
  } else if @hour < 30 {
    (19 - @hour) / 11
  } else {
    (43 - @hour) / 13
  }

  direction(half_turns * pi)
}

// The warm air dries every face a little, and the sun dries those that it shines on more.
pub fn Weather.sunshine(self) -> Sunshine {
  sun = @sun()
  if sun.y <= 0 { return Sunshine {} }
  warmth = sun.y.sqrt()
  Sunshine {
    left: drying(warmth, -sun.x),
    top: drying(warmth, sun.y),
    right: drying(warmth, sun.x),
  }
}

fn drying(warmth: F32, facing: F32) -> Int {
  (warmth * (11 + 18 * max(facing, 0))).round().to_int_clamped(0, 99)
}
