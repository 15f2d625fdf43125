// Sketches of the life around the castle. The time alone says where most of it is.
import shading { Vec2, abs, direction, modulo, random, rgb, sin, vec2 }
import ../life/crab { Crab }
import ../rules/grid { Grid }
import ../rules/places { ground_under, line }
import ../rules/shore
import ./light { Light }
import ./shapes { Sketch, blue, cream, ink, red, wood, yellow }
import ./view { horizon }

// Everything here goes behind the sand.
pub fn scenery(sand: Grid, light: Light) -> Sketch {
  var sketch = Sketch()
  sailboat(edit sketch, light.time)
  for number in 0..4 { gull(edit sketch, number, light) }
  parasol(edit sketch)
  for x in [2, 7, 11, 27] { dune_grass(edit sketch, sand, x, light.time) }
  sketch
}

fn sailboat(edit sketch: Sketch, time: F32) {
  sketch.move_to(vec2(205 + sin(time * 0.012) * 25, horizon - 3), angle: sin(time * 1.2) * 0.05)
  for batten in 0..12 {
    across = F32(batten) / 12
    sketch.taper(vec2(-0.4 - across * 3.4, 1.5), vec2(-0.3, 8.5), 0.22, 0.1, cream)
    sketch.taper(vec2(0.5 + across * 2.6, 1.4), vec2(0.3, 7.5), 0.2, 0.08, red)
  }

  sketch.line(vec2(0, 0), vec2(0, 9), 0.1, wood)
  sketch.taper(vec2(-3, 0.3), vec2(3.6, 0.5), 0.6, 0.3, blue * 0.4)
}

// A gull flaps for a while and then glides. At night they all climb out of sight.
fn gull(edit sketch: Sketch, number: Int, light: Light) {
  (luck, time) = (random(number + 7), light.time)
  x = modulo(F32(number) * 61 + 235 - time * (4 + luck * 4), 400) - 80
  y = 82 + F32(number) * 9 + sin(time * 0.3 + luck * 9) * 6 + light.night.powi(2) * 160
  beat = sin(time * 7 + luck * 20) * max(sin(time * 0.5 + luck * 30), 0)
  sketch.move_to(vec2(x, y), angle: sin(time * 0.4 + luck * 5) * 0.25, scale: 0.6 + luck * 0.5)
  for side in [F32(-1), 1] {
    (elbow, tip) = (vec2(side * 2.2, 1 + beat), vec2(side * 5.2, 0.4 + beat * 2.6))
    sketch.taper(vec2(0, 0), elbow, 0.45, 0.38, cream)
    sketch.taper(elbow, tip, 0.38, 0.08, cream * 0.8)
    sketch.taper(elbow.mix(tip, 0.7), tip, 0.2, 0.08, ink)
  }

  sketch.taper(vec2(-0.4, -0.1), vec2(0.9, -0.4), 0.6, 0.25, cream)
  sketch.taper(vec2(-0.9, -0.15), vec2(-1.5, -0.3), 0.18, 0.06, yellow)
}

fn parasol(edit sketch: Sketch) {
  sketch.move_to(vec2(21, 43))
  sketch.line(vec2(-7, 0), vec2(2, 0), 0.45, rgb(0.45, 0.38, 0.3))
  sketch.move_to(vec2(21, 43), angle: 0.2)
  sketch.line(vec2(0, 0), vec2(0, 12.2), 0.16, wood)
  for panel in [0, 6, 1, 5, 2, 4, 3] {
    (across, color) = (F32(panel - 3), if panel % 2 == 0 { red } else { cream })
    shoulder = vec2(across * 1.15, 10.4)
    sketch.taper(vec2(0, 11.4), shoulder, 0.2, 0.65, color)
    sketch.taper(shoulder, vec2(across * 1.75, 8.8), 0.65, 0.92, color)
  }
}

// Grass sinks with the sand if that's dug away, and is buried if more is heaped on it.
fn dune_grass(edit sketch: Sketch, sand: Grid, x: Int, time: F32) {
  root = vec2(F32(x), shore.height_at(F32(x)))
  sketch.move_to(vec2(root.x, min(root.y, ground_under(sand, root)) - 0.6))
  for blade in 0..14 {
    (lean, luck) = (random(x * 40 + blade) - 0.5, random(x * 40 + blade + 20))
    bend = lean * 0.5 + 0.1 + sin(time * 1.7 + root.x * 0.2 + luck) * 0.07
    color = rgb(0.1, 0.2, 0.03).mix(rgb(0.42, 0.4, 0.1), luck)
    var from = vec2(-lean * 2, 0)
    for joint in 0..4 {
      to = from + direction(1.57 + lean * 0.6 + bend * F32(joint)) * (1.4 + luck * 1.3)
      sketch.taper(from, to, 0.2 - F32(joint) * 0.04, 0.16 - F32(joint) * 0.04, color)
      from = to
    }
  }
}

// Shells lie buried in the beach. They only show while there's sand around them.
pub fn shells(edit sketch: Sketch, sand: Grid) {
  for number in 0..11 {
    x = 8 + F32(number) * 16 + random(number + 50) * 10
    at = vec2(x, shore.height_at(x) - 9 - random(number + 70) * 14)
    if not sand.is_solid(line(at.x), line(at.y)) { continue }
    sketch.move_to(at, angle: random(number + 90) * 6, scale: 0.7 + random(number) * 0.4)
    if number % 2 == 0 { scallop(edit sketch) } else { whelk(edit sketch) }
  }
}

fn scallop(edit sketch: Sketch) {
  pink = rgb(0.72, 0.44, 0.34)
  sketch.line(vec2(0, -0.6), vec2(0, 0.6), 0.3, pink * 0.8)
  for rib in -3..=3 {
    shade: F32 = if rib % 2 == 0 { 1 } else { 0.82 }
    sketch.taper(vec2(0, 0), direction(F32(rib) * 0.26) * 2.5, 0.1, 0.42, pink * shade)
  }
}

fn whelk(edit sketch: Sketch) {
  for whorl in 1..=5 {
    size = F32(whorl) * 0.19
    middle = vec2(size * (1.6 + size * 2), 0)
    color = rgb(0.7, 0.6, 0.45) * (if whorl % 2 == 0 { 0.75 } else { 1 })
    sketch.line(middle - vec2(0.1, 0.3) * size, middle + vec2(0.1, 0.3) * size, size, color)
  }
}

// A few minnows dart about where the water is deep enough.
pub fn minnows(edit sketch: Sketch, sand: Grid, light: Light) {
  for number in 0..9 {
    phase = light.time * 0.45 + random(number + 30) * 1.3
    at = vec2(
      218 + sin(phase) * 13 + F32(number),
      light.tide - 4 - random(number + 40) * 6 + sin(phase * 3),
    )
    if sand.at(line(at.x), line(at.y)).free_water() == 0 { continue }
    (facing, silver) = (phase.cos(), rgb(0.3, 0.62, 0.68))
    sketch.move_to(at)
    sketch.taper(vec2(facing * 0.6, 0), vec2(-facing, 0), 0.36, 0.1, silver)
    sketch.taper(vec2(-facing, 0), vec2(-facing * 1.4, sin(phase * 25) * 0.15), 0.08, 0.28, silver)
  }
}

const crab_shell = rgb(0.85, 0.13, 0.03)

pub fn crab(edit sketch: Sketch, crab: Crab, time: F32) {
  sketch.move_to(crab.at, scale: 0.9)
  for side in [F32(-1), 1] {
    for leg in 0..3 {
      stride = sin(crab.at.x * 4 + F32(leg) * 2.1 + side)
      knee = vec2(side * (1.6 + F32(leg) * 0.45), 1 + F32(leg) * 0.3)
      toe = vec2(knee.x * 1.2 + stride * 0.3, abs(stride) * 0.3 - 0.2)
      sketch.line(vec2(side * 0.8, 1.3), knee, 0.18, crab_shell * 0.7)
      sketch.taper(knee, toe, 0.18, 0.08, crab_shell * 0.7)
    }

    claw = vec2(side * 2.3, 3 + sin(time * 2.5 + side) * 0.3)
    sketch.taper(vec2(side * 1.4, 1.8), claw, 0.2, 0.5, crab_shell)
    sketch.taper(claw, claw + vec2(side * 0.2, 1.1), 0.4, 0.08, crab_shell)
    sketch.taper(claw, claw + vec2(side * -0.8, 0.7), 0.3, 0.08, crab_shell)
    sketch.taper(vec2(side * 0.45, 2), vec2(side * 0.55, 3), 0.1, 0.3, cream)
    sketch.dot(vec2(side * 0.55 + crab.heading * 0.1, 3.05), 0.17, ink)
  }

  sketch.line(vec2(-0.7, 1.6), vec2(0.7, 1.6), 0.9, crab_shell)
}
