// Sketches of the things that a builder brings to the beach.
import shading { Vec2, sin, vec2 }
import ../life/flags { Flag }
import ../life/motes { nozzle }
import ../play/tools { Hand }
import ./shapes { Sketch, blue, cream, red, wood, yellow }

const flag_colors = [red, yellow, blue]

pub fn flag(edit sketch: Sketch, flag: Flag, time: F32) {
  sketch.move_to(flag.foot, angle: flag.tilt)

  // The pennant is a row of upright lines, which shorten and flutter more toward its tip.
  for line in 0..24 {
    along = F32(line) / 24
    flutter = along * 6 - time * 7 + F32(flag.number)
    middle = vec2(-0.2 - along * 6, 6.3 + sin(flutter) * along * 0.7)
    half = vec2(0, 1.5 * (1 - along))
    sketch.line(
      middle - half,
      middle + half,
      0.22,
      flag_colors[flag.number % 3] * (0.9 + 0.2 * flutter.cos()),
    )
  }

  sketch.line(vec2(0, -0.4), vec2(0, 8.3), 0.17, wood)
}

pub fn tool(edit sketch: Sketch, hand: Hand, time: F32) {
  jiggle: F32 = if hand.is_pressed { sin(time * 22) } else { 0 }
  match hand.tool {
    :scoop => spade(edit sketch, hand.at, jiggle)
    :pack => paddle(edit sketch, hand.at, jiggle)
    :carve => knife(edit sketch, hand.at)
    :spray => bottle(edit sketch, hand.at + nozzle, jiggle)
    :heap => pail(edit sketch, hand.at, hand.is_pressed)
    :tower | :wall | :spire | :flag => {}
  }
}

fn spade(edit sketch: Sketch, at: Vec2, jiggle: F32) {
  sketch.move_to(at, angle: 0.9 + jiggle * 0.12)
  sketch.line(vec2(2, 0), vec2(11, 0), 0.45, red)
  sketch.line(vec2(11, -1.3), vec2(11, 1.3), 0.5, red)
  sketch.taper(vec2(-1.5, 0), vec2(1.5, 0), 1.5, 2.2, red)
}

fn paddle(edit sketch: Sketch, at: Vec2, jiggle: F32) {
  sketch.move_to(at + vec2(0, 1 + jiggle))
  sketch.line(vec2(0, 0), vec2(0, 6), 0.45, wood)
  sketch.dot(vec2(0, 6), 0.9, wood)
  sketch.line(vec2(-3, 0), vec2(3, 0), 0.8, blue)
}

fn knife(edit sketch: Sketch, at: Vec2) {
  sketch.move_to(at, angle: 0.7)
  sketch.taper(vec2(0, 0), vec2(6, 0), 0.1, 0.8, cream)
  sketch.line(vec2(6.5, 0), vec2(11, 0), 0.7, wood)
}

fn bottle(edit sketch: Sketch, at: Vec2, jiggle: F32) {
  sketch.move_to(at, angle: 0.2)
  sketch.taper(vec2(2.6, -1), vec2(2.6, -6), 0.5, 2, yellow)
  sketch.line(vec2(2.6, -6), vec2(2.6, -9), 2, yellow)
  sketch.taper(vec2(1.2, 0), vec2(0.6 + jiggle * 0.3, -2.8), 0.4, 0.2, red)
  sketch.taper(vec2(0, 0), vec2(3.4, 0), 0.5, 0.95, cream)
}

fn pail(edit sketch: Sketch, at: Vec2, is_tipped: Bool) {
  sketch.move_to(at + vec2(4, 5), angle: if is_tipped { 2.1 } else { 0.7 })
  for stave in -4..=4 {
    sketch.line(vec2(F32(stave) * 0.65, 0), vec2(F32(stave) * 0.45, -5), 0.5, red)
  }

  sketch.line(vec2(-3.1, 0.2), vec2(3.1, 0.2), 0.45, yellow)
}
