// Which stacks would still be joined to each other if those in `cut` were taken out. This file is
// only for proofs.
import ../survey { Survey }
import ./connection { Steps }

pub spec fn is_left(ground: Survey, cut: [Size], position: Size) -> Bool {
  position < ground.stacks.size and not cut.has(position)
}

pub spec fn are_linked(ground: Survey, cut: [Size], one: Size, other: Size) -> Bool {
  is_left(ground, cut, one) and is_left(ground, cut, other) and ground.are_touching(one, other)
}

spec fn leads(ground: Survey, cut: [Size], from: Size, to: Size, steps: Int) -> Bool {
  decreases steps

  if from == to { return is_left(ground, cut, from) }
  steps > 0 and any via: Size {
    are_linked(ground, cut, via, to) and leads(ground, cut, from, via, steps - 1)
  }
}

pub spec fn are_joined(ground: Survey, cut: [Size], from: Size, to: Size) -> Bool {
  opaque

  any steps: Steps { leads(ground, cut, from, to, steps.count) }
}

// Whether a stack has a way to the bedrock that doesn't need the cut ones.
pub spec fn has_another_way(ground: Survey, cut: [Size], position: Size) -> Bool {
  any foot: Size {
    are_joined(ground, cut, position, foot) and ground.is_on_bedrock(foot)
  }
}

proof fn path_joins(ground: Survey, cut: [Size], from: Size, to: Size, steps: Steps) {
  claim if leads(ground, cut, from, to, steps.count) { are_joined(ground, cut, from, to) }
}

pub proof fn joins_itself(ground: Survey, cut: [Size], position: Size) {
  claim if is_left(ground, cut, position) { are_joined(ground, cut, position, position) }
}

pub proof fn link_joins(ground: Survey, cut: [Size], from: Size, via: Size, to: Size) {
  claim if are_joined(ground, cut, from, via) and are_linked(ground, cut, via, to) {
    are_joined(ground, cut, from, to)
  }

  joins_itself(ground, cut, to)
  prove every steps: Steps {
    if leads(ground, cut, from, via, steps.count) and are_linked(ground, cut, via, to) {
      are_joined(ground, cut, from, to)
    }
  } by {
    more_steps(ground, cut, from, via, steps.count, max(steps.count, 0))
    path_joins(ground, cut, from, to, Steps { count: max(steps.count, 0) + 1 })
  }
}

proof fn more_steps(ground: Survey, cut: [Size], from: Size, to: Size, steps: Int, more: Int) {
  require more == max(steps, 0)
  claim if leads(ground, cut, from, to, steps) { leads(ground, cut, from, to, more) }
}

// Two stacks that are joined to each other are joined to the same stacks.
pub proof fn joined_alike(ground: Survey, cut: [Size], one: Size, other: Size) {
  require are_joined(ground, cut, one, other)
  claim is_left(ground, cut, one) and is_left(ground, cut, other)
  claim are_joined(ground, cut, other, one)
  claim every third: Size {
    are_joined(ground, cut, one, third) == are_joined(ground, cut, other, third)
  }

  joins_both_ways(ground, cut, one, other)
  prove every third: Size {
    are_joined(ground, cut, one, third) == are_joined(ground, cut, other, third)
  } by {
    joins_on(ground, cut, one, other, third)
  }
}

proof fn joins_on(ground: Survey, cut: [Size], from: Size, via: Size, to: Size) {
  require are_joined(ground, cut, from, via)
  claim if are_joined(ground, cut, via, to) { are_joined(ground, cut, from, to) }

  prove every steps: Steps {
    if leads(ground, cut, via, to, steps.count) { are_joined(ground, cut, from, to) }
  } by {
    path_joins_on(ground, cut, from, via, to, steps.count)
  }
}

proof fn path_joins_on(ground: Survey, cut: [Size], from: Size, via: Size, to: Size, steps: Int) {
  require are_joined(ground, cut, from, via) and leads(ground, cut, via, to, steps)
  decreases steps
  claim are_joined(ground, cut, from, to)

  if via == to { return }
  prove every last: Size {
    if are_linked(ground, cut, last, to) and leads(ground, cut, via, last, steps - 1) {
      are_joined(ground, cut, from, to)
    }
  } by {
    path_joins_on(ground, cut, from, via, last, steps - 1)
    link_joins(ground, cut, from, last, to)
  }
}

proof fn joins_both_ways(ground: Survey, cut: [Size], from: Size, to: Size) {
  require are_joined(ground, cut, from, to)
  claim are_joined(ground, cut, to, from)
    and is_left(ground, cut, from)
    and is_left(ground, cut, to)

  prove every steps: Steps {
    if leads(ground, cut, from, to, steps.count) {
      are_joined(ground, cut, to, from) and is_left(ground, cut, from) and is_left(ground, cut, to)
    }
  } by {
    path_joins_back(ground, cut, from, to, steps.count)
  }
}

proof fn path_joins_back(ground: Survey, cut: [Size], from: Size, to: Size, steps: Int) {
  require leads(ground, cut, from, to, steps)
  decreases steps
  claim are_joined(ground, cut, to, from)
    and is_left(ground, cut, from)
    and is_left(ground, cut, to)

  if from == to { return }
  prove every last: Size {
    if are_linked(ground, cut, last, to) and leads(ground, cut, from, last, steps - 1) {
      are_joined(ground, cut, to, from) and is_left(ground, cut, from)
    }
  } by {
    path_joins_back(ground, cut, from, last, steps - 1)
    joins_on(ground, cut, to, last, from)
  }
}

// Whether no link leads out of some stacks.
pub spec fn is_closed(ground: Survey, cut: [Size], stacks: [Size]) -> Bool {
  every inside: Size {
    every next: Size {
      if stacks.has(inside) and are_linked(ground, cut, inside, next) { stacks.has(next) }
    }
  }
}

pub proof fn no_path_leaves(ground: Survey, cut: [Size], stacks: [Size], from: Size) {
  require is_closed(ground, cut, stacks) and stacks.has(from)
  claim every to: Size {
    if are_joined(ground, cut, from, to) { stacks.has(to) }
  }

  prove every to: Size {
    every steps: Steps {
      if leads(ground, cut, from, to, steps.count) { stacks.has(to) }
    }
  } by {
    path_stays(ground, cut, stacks, from, to, steps.count)
  }
}

proof fn path_stays(ground: Survey, cut: [Size], stacks: [Size], from: Size, to: Size, steps: Int) {
  require is_closed(ground, cut, stacks)
    and stacks.has(from)
    and leads(ground, cut, from, to, steps)
  decreases steps
  claim stacks.has(to)

  if from == to { return }
  prove every last: Size {
    if are_linked(ground, cut, last, to) and leads(ground, cut, from, last, steps - 1) {
      stacks.has(to)
    }
  } by {
    path_stays(ground, cut, stacks, from, last, steps - 1)
  }
}

// The survey can't have come through the cut stacks to one that it reached before them.
pub proof fn earlier_stacks_have_another_way(ground: Survey, cut: [Size], position: Size) {
  require position < ground.stacks.size and every each in cut { position < each }
  decreases position
  claim has_another_way(ground, cut, position)

  if ground.stacks[position].bottom == 0 { return }
  parent = ground.stacks[position].parent
  earlier_stacks_have_another_way(ground, cut, parent)
  link_joins(ground, cut, position, position, parent)
  joined_alike(ground, cut, position, parent)
}
