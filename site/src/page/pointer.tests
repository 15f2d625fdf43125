import shading { vec2 }
import ../play/tools { Hand, Stroke }

type Eighth = Int where 0 <= it <= 8
type Finger = Int where 1 <= it <= 2
type Steps = Int where 0 <= it <= 2

// Where a finger is, and how many steps the world takes before it does anything else.
data Stop { x: Eighth, y: Eighth, steps: Steps }

fn Stop.place(self) -> Vec2 { vec2(F32(@x), F32(@y)) / 8 }

// `stray` is where a finger that came down too late brushes the screen, in the middle of the drag.
data Drag { finger: Finger, from: Stop, via: Stop, stray: Stop?, to: Stop, afterward: Stop }

// What the world has been told: where each drag began, and where it had got to.
data Witness { hand: Hand? = none, drags: List<(Vec2, Vec2)> = [] }

fn Witness.watch(edit self, edit pointer: Pointer, steps: Int) {
  for _ in 0..steps {
    hand =
      pointer.next_touch().map(it => Hand { tool: :carve, at: it.at, is_pressed: it.is_pressed })
    stroke = Stroke.between(replace(edit @hand, hand), hand) else continue
    if stroke.is_new { @drags.push((stroke.from, stroke.to)) }
    @drags[@drags.size - 1].1 = stroke.to
  }
}

fn Witness.watch_drag(edit self, edit pointer: Pointer, drag: Drag) {
  pointer.press(drag.finger, drag.from.place())
  @watch(edit pointer, drag.from.steps)
  pointer.move(drag.finger, drag.via.place())
  @watch(edit pointer, drag.via.steps)
  pointer.move(drag.finger, drag.to.place())
  if drag.stray is some(stray) {
    pointer.press(3, stray.place())
    pointer.move(3, stray.place())
    pointer.release(3)
    @watch(edit pointer, stray.steps)
  }

  pointer.release(drag.finger)
  @watch(edit pointer, drag.to.steps)
  pointer.move(drag.finger, drag.afterward.place())
  @watch(edit pointer, drag.afterward.steps)
}

test "each drag reaches the world, from its press to its release, however the steps fall" (
  drags: [Drag; 3],
) {
  var pointer = Pointer(), witness = Witness {}
  for drag in drags { witness.watch_drag(edit pointer, drag) }

  pointer.leave()
  witness.watch(edit pointer, 10)
  expect witness.drags == drags.map(drag => (drag.from.place(), drag.to.place()))
  expect witness.hand is none
}

test "a drag that's let go of goes no farther, and isn't joined to the next" (
  from: Stop,
  to: Stop,
  next: Drag,
) {
  var pointer = Pointer(), witness = Witness {}
  pointer.press(1, from.place())
  witness.watch(edit pointer, 1)
  pointer.move(1, to.place())
  pointer.let_go()
  witness.watch(edit pointer, to.steps)
  witness.watch_drag(edit pointer, next)
  witness.watch(edit pointer, 10)
  expect witness.drags == [(from.place(), from.place()), (next.from.place(), next.to.place())]
}
