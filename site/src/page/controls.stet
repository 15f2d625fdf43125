// What the person is doing: the tool that they hold, and where they're pointing.
import shading { Camera2d, Vec2, vec2 }
import ../play/tools { Hand, Tool }
import ../scene/view

pub var tool = Tool.tower

// This runs from (0, 0) to (1, 1) across the window.
var pointer = Vec2.zero()
var has_left = true

// Only one finger works at a time, or the knife would slash from one to the other.
var pressed_by: Int? = none

// A click can begin and end between two steps, and it still has to count.
var has_new_press = false

pub fn choose(chosen: Tool) { @tool = chosen }

fn is_second_finger(event: PointerEvent) -> Bool { @pressed_by is some(id) and id != event.id }

pub fn point(event: PointerEvent) {
  if is_second_finger(event) { return }
  across = (event.x / max(event.width, 1.0)).clamp(0.0, 1.0)
  down = (event.y / max(event.height, 1.0)).clamp(0.0, 1.0)
  (@pointer, @has_left) = (vec2(F32(across), F32(down)), false)
}

pub fn press(event: PointerEvent) {
  if event.button != 0 or is_second_finger(event) { return }
  point(event)
  (@pressed_by, @has_new_press) = (event.id, true)
}

pub fn release(event: PointerEvent) {
  if not is_second_finger(event) { @pressed_by = none }
}

pub fn leave() { @has_left = @pressed_by is none }

// Returns the hand for the next step, which uses up any new press.
pub fn next_hand(camera: Camera2d) -> Hand? {
  was_clicked = replace(edit @has_new_press, false)
  if @has_left and not was_clicked { return none }
  Hand {
    tool: @tool,
    at: view.place_under(camera, @pointer),
    is_pressed: @pressed_by is not none or was_clicked,
  }
}
