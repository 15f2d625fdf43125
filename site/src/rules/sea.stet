// What the sea does to the beach. It brings water and takes it away, but never any sand.
import math { pi }
import shading { fract, sin }
import ./cell
import ./currents { Stream }
import ./day { Weather }
import ./grid { Grid, Line }
import ./moisture { Turn }
import ./shore

const steps_per_wave = 255
const waves_per_set = 8

// How many drops seep in or out of a cell at the water table in a turn.
const seep_rate = 70

// How many drops run out of each cell of a moat in a turn.
const moat_rate = 2400

// How far the sea's edge is above the tide. Waves are sharp crests with calm water between them,
// and they come in sets that build and fade.
fn wave_height(weather: Weather, step: Size) -> F32 {
  waves = F32(step % (steps_per_wave * waves_per_set)) / steps_per_wave
  size = 0.7 + 0.45 * sin(waves / waves_per_set * pi).powi(2)
  weather.swell * size * (sin(fract(waves) * pi).powi(8) * 1.15 - 0.15)
}

// Sends a wave in from the far end of the beach. The flow also follows the level there, which lets
// returning waves leave without an echo.
pub fn surge(edit sand: Grid, weather: Weather, step: Size) {
  claim sand.total.grains == old sand.total.grains

  x = sand.width - 1
  floor = sand.floor_at(x, grid.height)
  wave_speed = (currents.gravity * max(weather.tide - F32(floor), 1)).sqrt()
  shortfall = weather.tide + 2 * wave_height(weather, step) - currents.level_over(sand, x, floor)
  currents.pour(edit sand, x, floor, currents.to_drops(shortfall * wave_speed))
}

// The water table follows the tide. Under it the beach fills with water, even in a hole that's far
// from the sea, and just over it any water that the sand can't hold drains away.
pub fn seep(edit sand: Grid, turn: Turn, tide: F32) {
  claim sand.total.grains == old sand.total.grains

  water_table = tide.to_int_clamped(0, grid.height)
  for x in turn..sand.width by moisture.turns {
    for y in 0..water_table {
      if sand.at(x, y).room_for_water() > 0 and sand.at(x, y - 1).water > 0 {
        sand.add_water(x, y, seep_rate)
      }
    }

    over = sand.at(x, water_table + 1)
    sand.add_water(x, water_table + 1, -min(moisture.excess(over) + over.free_water(), seep_rate))
  }
}

// A moat runs on around the castle, out of the slice that we see, and leads water back to the sea.
// So water soon leaves any place that has been dug out of the beach, down to the level of the tide.
pub fn drain_moats(edit sand: Grid, turn: Turn, tide: F32) {
  claim sand.total.grains == old sand.total.grains

  for x in turn..sand.width by moisture.turns {
    rim = shore.height_at(F32(x)).to_int_clamped(0, grid.height)
    for y in tide.to_int_clamped(0, grid.height)..rim {
      sand.add_water(x, y, -min(sand.at(x, y).free_water(), moat_rate))
    }
  }
}

// Waves drag any sand that stands above the old beach toward the sea, which clears the rubble from
// the foot of a wall and lets them bite again.
pub fn undertow(edit sand: Grid, streams: [Stream]) {
  claim sand.total == old sand.total

  for stream in streams {
    (x, to_y) = (stream.x, sand.floor_at(stream.x + 1, stream.y))
    y = sand.top_grains_row(x, stream.y)
    sand.move_sand(x, y, x + 1, to_y, dragged(sand, stream, y))
  }
}

fn dragged(sand: Grid, stream: Stream, y: Line) -> cell.Grains {
  bed = sand.bed_height(stream.x, stream.y)
  above_beach = bed - shore.grains_high(stream.x)
  downhill = (bed - sand.bed_height(stream.x + 1, stream.y)) / 2 + 3
  pull = stream.speed.abs() * min(stream.depth, 1)
    * (if sand.at(stream.x, y).packing() > 0 { 8 } else { 50 })
  min(above_beach, downhill).clamp(0, pull.to_int_clamped(0, cell.loose_grains))
}
