// What the sea does to the beach. It brings water and takes it away, but never any sand.
import math { pi }
import shading { fract, sin }
import ./currents
import ./day { Weather }
import ./grid { Grid }
import ./moisture { Turn }

const steps_per_wave = 255
const waves_per_set = 8

// How many drops seep in or out of a cell at the water table in a turn.
const seep_rate = 70

// How far the sea's edge is above the tide. Waves are sharp crests with calm water between them,
// and they come in sets that build and fade.
fn wave_height(weather: Weather, step: Size) -> F32 {
  waves = F32(step % (steps_per_wave * waves_per_set)) / steps_per_wave
  size = 0.7 + 0.45 * sin(waves / waves_per_set * pi).powi(2)
  weather.swell * size * (sin(fract(waves) * pi).powi(10) * 1.25 - 0.25)
}

// Sends a wave in from the far end of the beach. The flow also follows the level there, which lets
// returning waves leave without an echo.
pub fn surge(edit sand: Grid, weather: Weather, step: Size) {
  claim sand.total.grains == old sand.total.grains

  x = sand.width - 1
  floor = sand.floor_at(x, grid.height)
  wave_speed = (currents.gravity * max(weather.tide - F32(floor), 1)).sqrt()
  shortfall = weather.tide + 2 * wave_height(weather, step) - currents.level_over(sand, x, floor)
  currents.pour(edit sand, x, floor, currents.to_drops(shortfall * wave_speed))
}

// The water table follows the tide. Under it the beach fills with water, even in a hole that's far
// from the sea, and just over it any water that the sand can't hold drains away.
pub fn seep(edit sand: Grid, turn: Turn, tide: F32) {
  claim sand.total.grains == old sand.total.grains

  water_table = tide.to_int_clamped(0, grid.height)
  for x in turn..sand.width by moisture.turns {
    for y in 0..water_table {
      if sand.at(x, y).room_for_water() > 0 and sand.at(x, y - 1).water > 0 {
        sand.add_water(x, y, seep_rate)
      }
    }

    over = sand.at(x, water_table + 1)
    sand.add_water(x, water_table + 1, -min(moisture.excess(over) + over.free_water(), seep_rate))
  }
}
