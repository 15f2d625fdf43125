// Puts the beach's cells into textures, which shaders can read smoothly between one cell and the
// next.
import gpu { Buffer }
import graphics { Frame, RenderPass, Texture }
import shading { Quad, Rgba, Vec2, direction, rgba, saturate, transparent, vec2 }
import ../rules/beach { Beach }
import ../rules/cell { Cell, Load }
import ../rules/grid { index }
import ../rules/shore
import ./edges { grid_mask, look_up_or_edge }
import ./light { Light }

// `sand` has each cell's fullness, and then its wetness, packing and strain, scaled by that.
// `water` has how full of sand and water together it is, its water alone, its froth and its depth.
// `bulk` has how much sand is near a cell, how much is around it, and how much light reaches it.
pub data Field { sand: Texture, water: Texture, bulk: Texture }

pub fn Field.new(edit frame: Frame, beach: Beach, light: Light) -> Field {
  sand = frame.render_to_texture(grid.max_width, grid.height, transparent, (edit pass) => {
    unpack(edit pass, Buffer.of(sand_bytes(beach)))
    add_chunks(edit pass, beach)
  })

  water = frame.render_to_texture(grid.max_width, grid.height, transparent, (edit pass) => {
    unpack(edit pass, Buffer.of(water_bytes(beach)))
  })

  bulk = frame.render_to_texture(grid.max_width, grid.height, transparent, (edit pass) => {
    pass.fill(pixel => {
      at = pixel.position_2d()
      shading.rgb(sand_around(sand, at, 1.4), sand_around(sand, at, 7), exposure(sand, at, light))
    })
  })

  Field { sand, water, bulk }
}

// A fraction is sent to the GPU as a byte, in which this stands for 1.
const whole = 200

fn pack(r: Int, g: Int, b: Int, a: Int) -> u32 {
  u32(u8(r)) | (u32(u8(g)) << 8) | (u32(u8(b)) << 16) | (u32(u8(a)) << 24)
}

fn unpack(edit pass: RenderPass, cells: Buffer<u32>) {
  pass.fill_with_alpha(:replace, pixel => {
    Rgba.from_bytes(cells.items()[pixel.column() * grid.height + pixel.row()]) * (255.0 / whole)
  })
}

fn fullness(here: Cell) -> Int { here.fill() * whole / cell.loose_grains }

fn sand_bytes(beach: Beach) -> List<u32> {
  var bytes = List.filled(beach.sand.cells.size, u32(0))
  for i, here in beach.sand.cells {
    if here.grains == 0 { continue }
    full = fullness(here)
    bytes[i] = pack(full, here.wetness() * full / 100, here.packing() * full / 100, 0)
  }

  // A neck shows its strain right across, since one column could fall between the hairlines. A cell
  // that's in several joints shows the worst.
  for joint in beach.joints {
    strain = pack(0, 0, 0, min(joint.strain, 100) * whole / 100)
    for x in joint.x - joint.more_on_left..=joint.x + joint.more_on_right {
      for y in joint.bottom..=joint.top {
        if not beach.sand.is_solid(x, y) { continue }
        i = index(x, y)
        bytes[i] = max(bytes[i], (bytes[i] & pack(255, 255, 255, 0)) | strain)
      }
    }
  }

  bytes
}

// The depth in `water` is 1 at this many cells under the surface.
pub const deepest = 25

fn water_bytes(beach: Beach) -> List<u32> {
  froth = froth_by_column(beach)
  var bytes = List.filled(beach.sand.cells.size, u32(0))
  for x in 0..beach.sand.width {
    var above = 0
    for y in reverse 0..grid.height {
      here = beach.sand.at(x, y)
      if here.water == 0 and here.grains == 0 { continue }
      free = here.free_water() * whole / cell.volume
      above += free
      bytes[index(x, y)] = pack(fullness(here) + free, free, froth[x], min(above / deepest, whole))
    }
  }

  bytes
}

// Water froths where it's fast for its depth.
fn froth_by_column(beach: Beach) -> List<Int> {
  var froth = List.filled(beach.sand.width, 0)
  for stream in beach.water.streams {
    churn = stream.speed.abs() * 9 / (stream.depth + 0.8).sqrt()
    froth[stream.x] = (churn * whole).to_int_clamped(froth[stream.x], whole)
  }

  froth
}

data Splat { at: Vec2, value: Rgba }

// Each lump of a falling chunk is shared among the cells around it, so that the chunk is shaded
// just as it was while it stood.
fn add_chunks(edit pass: RenderPass, beach: Beach) {
  var splats = List<Splat>()
  for chunk in beach.tumbling {
    turn = direction(chunk.body.angle)
    for lump in chunk.lumps {
      splats.push(Splat { at: chunk.body.at + lump.offset.rotate(turn), value: as_cell(lump.load) })
    }
  }

  pass.draw_quads(
    Buffer.of(splats),
    :sum,
    splat => Quad.square(splat.at, 1),
    (pixel, splat) => {
      offset = (pixel.position_2d() - splat.at).abs()
      splat.value * (saturate(1 - offset.x) * saturate(1 - offset.y))
    },
  )
}

fn as_cell(load: Load) -> Rgba {
  lifted = Cell { grains: load.grains, water: load.water }
  rgba(1, F32(lifted.wetness()) / 100, F32(lifted.packing()) / 100, 0)
}

// The ground is lit as if it went on beyond the grid, but what stands on it isn't.
fn solidity(sand: Texture, at: Vec2) -> F32 {
  share: F32 = if at.y < shore.height_at(at.x) { 1 } else { grid_mask(at) }
  saturate(look_up_or_edge(sand, at).r) * share
}

const samples = 32

// Turning by this much each time spreads samples evenly around a point.
const golden_angle: F32 = 2.4

fn sand_around(sand: Texture, at: Vec2, radius: F32) -> F32 {
  var sum: F32 = 0
  for k in 0..samples {
    offset = direction(F32(k) * golden_angle) * (radius * (F32(k) + 0.5) / samples)
    sum += solidity(sand, at + offset) + solidity(sand, at - offset)
  }

  sum / (2 * samples)
}

// A tower shades the sand on its far side from the sun, and a ledge shades what's under it.
fn exposure(sand: Texture, at: Vec2, light: Light) -> F32 {
  stride = light.toward.xy().normalize_or_zero() * 1.2
  var in_the_open: F32 = 0, blocked: F32 = 0
  for k in 0..samples {
    full = solidity(sand, at + stride * F32(k))
    in_the_open = max(in_the_open, (1 - full) * saturate(1.5 - F32(k) / 5))
    blocked += full * in_the_open
  }

  1 / (1 + blocked * 0.15)
}
