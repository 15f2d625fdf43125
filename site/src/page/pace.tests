// How many steps are taken in frames that come at these times, after one at 0.
fn steps_at(frames: [F64]) -> List<Int> {
  var pace = Pace(0), taken = List<Int>()
  for now in frames {
    pace.begin_frame(now)
    var steps = 0
    while pace.take_step() { steps += 1 }
    taken.push(steps)
  }

  taken
}

test "frames that are a little early or late take their steps evenly, at 60 or 120 to a second" {
  expect steps_at([16.0, 34.0, 49.5, 67.0]) == [1, 1, 1, 1]
  expect steps_at([8.0, 16.0, 25.5, 34.0, 41.0, 49.5]) == [0, 1, 0, 1, 0, 1]
}

test "a long gap is only worth three steps, and the rest of it is never made up" {
  expect steps_at([5000.0, 5016.0, 5034.0]) == [3, 1, 1]
}
