// Follows the mouse or a finger, for a world that only looks at it once in each step.
import shading { Vec2 }

// `at` runs from (0, 0) to (1, 1) across the window.
pub data Touch { at: Vec2, is_pressed: Bool }

pub type Pointer {
  at: Vec2 = Vec2.zero(),
  has_left: Bool = true,
  // Only one finger works at a time, or the knife would slash from one to the other.
  pressed_by: Int? = none,
  // A drag can begin or end between two steps, so its ends wait here until a step has seen each.
  unseen: Deque<Touch> = Deque(),
}

pub fn Pointer.new() -> Pointer { Pointer {} }

fn Pointer.is_second(self, finger: Int) -> Bool { @pressed_by is some(first) and first != finger }

pub fn Pointer.move(edit self, finger: Int, to: Vec2) {
  if not @is_second(finger) { (@at, @has_left) = (to, false) }
}

pub fn Pointer.press(edit self, finger: Int, at: Vec2) {
  if @is_second(finger) { return }
  @move(finger, at)
  @pressed_by = finger
  @unseen.push_back(Touch { at, is_pressed: true })
}

pub fn Pointer.release(edit self, finger: Int) {
  if @pressed_by != finger { return }
  @pressed_by = none
  @unseen.push_back(Touch { at: @at, is_pressed: true })
  @unseen.push_back(Touch { at: @at, is_pressed: false })
}

// Ends any drag where the last step saw it, and forgets what no step has seen.
pub fn Pointer.let_go(edit self) {
  @pressed_by = none
  @unseen.clear()
  @unseen.push_back(Touch { at: @at, is_pressed: false })
}

// Whether a drag has begun or ended since the last that a step saw of it.
pub fn Pointer.is_ahead(self) -> Bool { not @unseen.is_empty() }

pub fn Pointer.leave(edit self) { @has_left = @pressed_by is none }

// What the next step sees, unless the pointer is off the beach.
pub fn Pointer.next_touch(edit self) -> Touch? {
  touch = @unseen.pop_front() else Touch { at: @at, is_pressed: @pressed_by is not none }
  if @has_left and not touch.is_pressed { none } else { touch }
}
