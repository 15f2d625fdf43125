// Follows the mouse or a finger, for a world that only looks at it once in each step.
import shading { Vec2 }

// `at` runs from (0, 0) to (1, 1) across the window.
pub data Touch { at: Vec2, is_pressed: Bool }

pub type Pointer {
  at: Vec2 = Vec2.zero(),
  has_left: Bool = true,
  // Only one finger works at a time, or the knife would slash from one to the other.
  pressed_by: Int? = none,
  // A click can begin and end between two steps, and it still has to count.
  has_new_press: Bool = false,
}

pub fn Pointer.new() -> Pointer { Pointer {} }

fn Pointer.is_second(self, finger: Int) -> Bool { @pressed_by is some(first) and first != finger }

pub fn Pointer.move(edit self, finger: Int, to: Vec2) {
  if not @is_second(finger) { (@at, @has_left) = (to, false) }
}

pub fn Pointer.press(edit self, finger: Int, at: Vec2) {
  if @is_second(finger) { return }
  @move(finger, at)
  (@pressed_by, @has_new_press) = (finger, true)
}

pub fn Pointer.release(edit self, finger: Int) {
  if not @is_second(finger) { @pressed_by = none }
}

pub fn Pointer.leave(edit self) { @has_left = @pressed_by is none }

// What the next step sees, unless the pointer is off the beach.
pub fn Pointer.next_touch(edit self) -> Touch? {
  was_clicked = replace(edit @has_new_press, false)
  if @has_left and not was_clicked { return none }
  Touch { at: @at, is_pressed: @pressed_by is not none or was_clicked }
}
