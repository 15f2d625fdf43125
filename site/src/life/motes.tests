import ../rules/shore

test "a calm sea has no spray, a breaking wave throws some, and mist soon fades" {
  var beach = Beach(shore.untouched(32.0), clock: 9000), motes = Motes()
  motes.stir_up(Stroke { tool: :spray, from: vec2(9, 90), to: vec2(9, 90), is_new: true }, false)
  motes.step(beach)
  expect motes.all.size == 24 and motes.all.all(mote => mote.kind == :mist)

  for _ in 0..400 {
    beach.step()
    motes.step(beach)
  }

  expect motes.all.size > 10 and motes.all.all(mote => mote.kind == :spray)
}
