import ../rules/sandbox { sandbox }

test "the clock and the tide are told through a whole day" {
  steps = [0, 75, 150, 238, 265, 340].map(second => second * day.steps_per_second)
  expect steps.map(step => "{describe_time(step)}. {describe_tide(step)}") == [
    "Day 1, 12:00 pm. Tide rising",
    "Day 1, 2:30 pm. Tide rising",
    "Day 1, 5:00 pm. High tide",
    "Day 1, 12:20 am. Tide falling",
    "Day 2, 6:00 am. Low tide",
    "Day 2, 12:00 pm. Tide rising",
  ]
}

test "a held day keeps its hour, and says that its tide is held" {
  var beach = Beach(sandbox(2, []), clock: 136 * day.steps_per_second)
  running = Status.of(beach, none)
  beach.toggle_hold()
  for _ in 0..30 * day.steps_per_second { beach.step() }
  held = Status.of(beach, none)
  expect (running.time, running.tide) == ("Day 1, 4:30 pm", "High tide")
  expect (held.time, held.tide) == ("Day 1, 4:30 pm", "Tide held")
}

expect describe_pail(Load {}) == "Your pail is empty"
expect describe_pail(Load { grains: 1200, water: 100 }) == "1,200 grains, dry"
expect describe_cell(Cell.sand(45, 100)) == "Firm and soaked (100%)"
