// How the tests use the tools, on a world or in a game. Every gesture ends with a step in which the
// tool is released, unless its name begins with `press`.
import shading { Vec2, vec2 }
import ./game { Game }
import ./play/tools { Hand, Tool }
import ./rules/day
import ./world { World }

pub trait Playable { play(edit self, hand: Hand?) }

pub World is Playable {
  fn play(edit self, hand: Hand?) { @step(hand) }
}

pub Game is Playable {
  fn play(edit self, hand: Hand?) { @step(hand) }
}

pub fn Playable.leave(edit self, seconds: Int) {
  for _ in 0..seconds * day.steps_per_second { @play(none) }
}

pub fn Playable.release(edit self) { @play(none) }

pub fn Playable.press(edit self, tool: Tool, at: Vec2) {
  @play(Hand { tool, at, is_pressed: true })
}

// It's pressed at `from` for one step, and then takes `steps` more to reach `to`.
pub fn Playable.press_along(edit self, tool: Tool, from: Vec2, to: Vec2, steps: Int = 30) {
  for step in 0..=steps { @press(tool, from.mix(to, F32(step) / F32(max(steps, 1)))) }
}

pub fn Playable.drag(edit self, tool: Tool, from: Vec2, to: Vec2, steps: Int = 30) {
  @press_along(tool, from, to, steps)
  @release()
}

pub fn Playable.click(edit self, tool: Tool, x: F32, y: F32) {
  @press(tool, vec2(x, y))
  @release()
}

// One drag of the knife, which lasts for half a second.
pub fn Playable.carve(edit self, from: Vec2, to: Vec2) { @drag(:carve, from, to) }

// One flick of the knife from end to end, which cuts off all that's above it.
pub fn Playable.slash(edit self, left_y: Int, right_y: Int) {
  @drag(:carve, vec2(-5, F32(left_y)), vec2(245, F32(right_y)), steps: 1)
}

// ## Drawn gestures

// A window of an odd shape shows far more than the grid.
type Across = Int where -300 <= it <= 245
pub type Up = Int where -100 <= it <= 400

pub data Gesture { tool: Tool, x: Across, y: Up, to_x: Across, to_y: Up }

pub fn Gesture.from(self) -> Vec2 { vec2(F32(@x), F32(@y)) }
pub fn Gesture.to(self) -> Vec2 { vec2(F32(@to_x), F32(@to_y)) }

// Most gestures would miss the sand, so this wraps the ends of one around into a smaller area,
// which is given by its first and last column and row.
pub fn Gesture.within(self, across: (Int, Int), up: (Int, Int)) -> Gesture {
  Gesture {
    tool: @tool,
    x: wrap(@x, across),
    y: wrap(@y, up),
    to_x: wrap(@to_x, across),
    to_y: wrap(@to_y, up),
  }
}

fn wrap(line: Int, bounds: (Int, Int)) -> Int {
  (first, last) = bounds
  first + (line - first).floor_mod(last + 1 - first)
}

pub fn Playable.perform(edit self, gesture: Gesture, steps: Int) {
  @drag(gesture.tool, gesture.from(), gesture.to(), steps)
}
