// Draws small round things in the air.
import gpu { Buffer }
import graphics { RenderPass }
import shading { Quad, Rgba, Vec2, noise }
import ../rules/cell
import ../rules/clods { Clod }
import ./light { Light }
import ./sand

data Speck { at: Vec2, radius: F32, color: Rgba }

pub fn draw(edit pass: RenderPass, clods: [Clod], light: Light) {
  specks = clods.map(speck_of_clod)
  pass.draw_quads(
    Buffer.of(specks),
    :alpha,
    speck => Quad.square(speck.at, speck.radius + light.pixel),
    (pixel, speck) => {
      offset = pixel.position_2d() - speck.at
      lumps = noise(offset * 2 + speck.at.x * 0.3)
      relief = 0.85 + lumps * 0.2 + offset.dot(light.toward.xy()) * 0.3
      coverage = light.coverage(offset.length() - speck.radius * (1 - lumps * 0.3))
      (light.flat(speck.color.rgb()) * relief).with_alpha(coverage * speck.color.a)
    },
  )
}

fn speck_of_clod(clod: Clod) -> Speck {
  radius = (F32(clod.load.grains) / cell.loose_grains).sqrt() * 0.7 + 0.08
  Speck { at: clod.at, radius, color: sand.tint(F32(clod.load.wetness()) / 100).opaque() }
}
