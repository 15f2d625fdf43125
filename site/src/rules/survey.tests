import ./sandbox { block, packed, sandbox }

test "sand is reached upward, sideways and downward, but not across a corner" {
  firm = packed(40)
  sand = sandbox(5, [
    block(0, 0, 1, 6, firm),
    block(1, 5, 1, 1, firm),
    block(2, 3, 1, 3, firm),
    block(3, 6, 1, 1, firm),
  ])
  survey = Survey(sand)
  expect survey.stacks.map(stack => (stack.x, stack.bottom, stack.top))
    == [(0, 0, 5), (1, 5, 5), (2, 3, 5)]
  expect survey.owner(2, 3) == 2
  expect survey.owner(3, 6) is none
}

// Overhangs pass their loads to earlier stacks, so this order is what sends a load the short way.
test "stacks are reached in order of how few stacks lie between them and the bedrock" (
  rows: [u16; 12],
) {
  survey = Survey(Grid(16, (x, y) => {
    if y < 12 and (rows[y] >> x) & 1 == 0 { packed(40) } else { sandbox.air }
  }))

  var distances = List<Int>()
  for stack in survey.stacks {
    distances.push(if stack.bottom == 0 { 0 } else { distances[stack.parent] + 1 })
  }

  expect distances == distances.sorted()
  for position, distance in distances {
    expect survey.neighbors(position).all(other => distance <= distances[other] + 1)
  }
}
