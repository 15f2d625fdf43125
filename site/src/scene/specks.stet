// Draws small round things in the air.
import gpu { Buffer }
import graphics { RenderPass }
import shading { Quad, Rgba, Vec2, noise, rgb, smoothstep }
import ../life/motes { Mote }
import ../rules/cell
import ../rules/clods { Clod }
import ./light { Light }
import ./sand

data Speck { at: Vec2, radius: F32, color: Rgba }

pub fn draw_clods(edit pass: RenderPass, clods: [Clod], light: Light) {
  specks = clods.map(speck_of_clod)
  pass.draw_quads(
    Buffer.of(specks),
    :alpha,
    speck => Quad.square(speck.at, speck.radius + light.pixel),
    (pixel, speck) => {
      offset = pixel.position_2d() - speck.at
      lumps = noise(offset * 2 + speck.at.x * 0.3)
      relief = 0.85 + lumps * 0.2 + offset.dot(light.toward.xy()) * 0.3
      coverage = light.coverage(offset.length() - speck.radius * (1 - lumps * 0.3))
      (light.flat(speck.color.rgb()) * relief).with_alpha(coverage * speck.color.a)
    },
  )
}

fn speck_of_clod(clod: Clod) -> Speck {
  radius = (F32(clod.load.grains) / cell.loose_grains).sqrt() * 0.7 + 0.08
  Speck { at: clod.at, radius, color: sand.tint(F32(clod.load.wetness()) / 100).opaque() }
}

pub fn draw_motes(edit pass: RenderPass, motes: [Mote], light: Light) {
  pass.draw_quads(
    Buffer.of(motes.map(speck_of_mote)),
    :alpha,
    speck => Quad.square(speck.at, speck.radius),
    (pixel, speck) => {
      softness = smoothstep(0.5, 0.1, (pixel.uv - 0.5).length())
      light.flat(speck.color.rgb()).with_alpha(softness * speck.color.a)
    },
  )
}

fn speck_of_mote(mote: Mote) -> Speck {
  age = F32(mote.age) / F32(mote.kind.lifetime)
  (radius, color) = match mote.kind {
    :mist => (0.35 + age * 0.2, rgb(0.7, 0.9, 1).with_alpha(0.75 * (1 - age)))
    :dust => (1.5 + age * 4, sand.tint(0.1).with_alpha(0.2 * (1 - age)))
    :spray => (0.65 - age * 0.45, rgb(0.95, 1, 1).with_alpha(1 - age * age))
  }

  Speck { at: mote.at, radius: radius * mote.size, color }
}
