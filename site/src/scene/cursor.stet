// Shows where the tool in hand will act.
import gpu { Buffer }
import graphics { RenderPass }
import shading { Quad, abs, rgb, white }
import ../play/molds { Mold }
import ../play/tools { Hand }
import ../rules/beach { Beach }
import ../rules/places { center }
import ./light { Light }

pub fn draw(edit pass: RenderPass, hand: Hand, beach: Beach, light: Light) {
  if hand.tool.radius > 0 { draw_ring(edit pass, hand, light) }
  if hand.tool.mold is some(mold) and not hand.is_pressed {
    draw_preview(edit pass, mold, hand, beach)
  }
}

// A mold's preview is red if there's too little sand in the pail to fill it.
fn draw_preview(edit pass: RenderPass, mold: Mold, hand: Hand, beach: Beach) {
  spots = mold.spots(beach.sand, hand.at)
  color = if tools.can_fill(beach, spots) { rgb(1, 0.92, 0.75) } else { rgb(0.9, 0.06, 0.03) }
  places = Buffer.of(spots.map(spot => center(spot.x, spot.y)))
  pass.draw_quads(places, :alpha, at => Quad.square(at, 0.5), (_, _) => color.with_alpha(0.4))
}

fn draw_ring(edit pass: RenderPass, hand: Hand, light: Light) {
  radius = hand.tool.radius
  pass.draw_quads(
    Buffer.of([hand.at]),
    :alpha,
    at => Quad.square(at, radius + 1),
    (pixel, at) => {
      outside = (pixel.position_2d() - at).length() - radius
      white.with_alpha(light.coverage(abs(outside) - 0.15) * 0.75 + light.coverage(outside) * 0.05)
    },
  )
}
