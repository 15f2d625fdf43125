import ./sandbox { block, packed, sandbox }

test "sand is reached upward, sideways and downward, but not across a corner" {
  firm = packed(40)
  sand = sandbox(5, [
    block(0, 0, 1, 6, firm),
    block(1, 5, 1, 1, firm),
    block(2, 3, 1, 3, firm),
    block(3, 6, 1, 1, firm),
  ])
  survey = Survey(sand)
  expect survey.stacks.map(stack => (stack.x, stack.bottom, stack.top))
    == [(0, 0, 5), (1, 5, 5), (2, 3, 5)]
  expect survey.owner(2, 3) == 2
  expect survey.owner(3, 6) is none
}
