// How many steps each frame takes, so that the beach keeps its pace at any frame rate.
import ../rules/day

const step_ms = 1000.0 / day.steps_per_second

// Frames come a step or half a step apart, give or take a little. With no time to spare, that
// little would give one frame no step and the next one two, which would be seen as a stutter.
const spare_steps = 0.25

// A hidden tab gets no frames, and a slow machine can't catch up, so the rest of a gap is dropped.
const most_steps = 3.0

pub type Pace { last_frame: F64, unspent: F64 = spare_steps * step_ms }

pub fn Pace.new(now: F64) -> Pace { Pace { last_frame: now } }

pub fn Pace.begin_frame(edit self, now: F64) {
  @unspent = min(@unspent + now - @last_frame, (most_steps + spare_steps) * step_ms)
  @last_frame = now
}

// Returns whether this frame has time for another step, which is then spent.
pub fn Pace.take_step(edit self) -> Bool {
  if @unspent < step_ms { return false }
  @unspent -= step_ms
  true
}
