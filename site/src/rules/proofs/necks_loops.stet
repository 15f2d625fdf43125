// What the loops in necks.stet have done so far, and why that's enough when they end.
part of necks

// Whether one of these necks starts at this cell, if a thin row does.
spec fn covers(ground: Survey, necks: [Neck], x: Line, y: Line) -> Bool {
  if 0 <= x < grid.max_width
      and ground.owner(x, y) is not none
      and thin_width(ground, x, y) is not none {
    any neck in necks {
      neck.rise == 0 and neck.left == x and neck.bottom <= y <= neck.top
    }
  }
}

// Whether no neck runs up into this row of a stack from the row under it.
spec fn is_first_row(ground: Survey, stack: Stack, y: Line) -> Bool {
  if 0 <= stack.x < grid.max_width and y > stack.bottom {
    thin_width(ground, stack.x, y) is none
      or thin_width(ground, stack.x, y - 1) != thin_width(ground, stack.x, y)
  }
}

spec fn Neck.is_slanted_from(self, ground: Survey, left: Int, y: Int) -> Bool {
  is_neck(ground, self) and @rise > 0 and @left == left and @bottom == y
}

// Whether these are necks, and have each slanted one that starts in a stack before `end`, or in
// that stack below `end_y`.
spec fn has_slanted_before(ground: Survey, necks: [Neck], end: Int, end_y: Int) -> Bool {
  (every neck in necks { is_neck(ground, neck) }) and every neck: Neck {
    if is_neck(ground, neck)
        and neck.rise > 0
        and (neck.columns[0] < end or (neck.columns[0] == end and neck.bottom < end_y)) {
      necks.has(neck)
    }
  }
}

spec fn Neck.is_among_before(
  self,
  sand: Grid,
  ground: Survey,
  found: [Joint],
  end_x: Int,
  end_y: Int,
) -> Bool {
  every x: Line {
    every y: Line {
      if @has(x, y)
          and (x < end_x or (x == end_x and y < end_y))
          and necks_spec.strain(sand, ground, self, x, y) > 0 {
        any joint in found { joint.x == x and joint.bottom == y }
      }
    }
  }
}

proof fn Neck.is_covered(self, ground: Survey, necks: [Neck]) {
  require is_neck(ground, self) and @rise == 0
  require every neck in necks { is_neck(ground, neck) }
  require every stack in ground.stacks {
    every y in stack.bottom..=stack.top { covers(ground, necks, stack.x, y) }
  }

  claim any neck in necks { identical(neck, self) }

  prove necks_spec.is_row_of(ground, @left, @columns, @bottom)
  prove ground.stacks[@columns[0]].has(@left, @bottom)

  if necks.first_where(
    neck => neck.rise == 0 and neck.left == @left and neck.bottom <= @bottom <= neck.top
  ) is some(neck) {
    necks_spec.level_necks_never_overlap(ground, self, neck, @bottom)
  }
}

spec fn Neck.has_branch(self, ground: Survey, branch: Branch) -> Bool {
  is_branch(ground, self, branch.position, branch.x - @left)
    and branch.is_above == (ground.stacks[branch.position].bottom > @top)
}

spec fn are_left_to_right(branches: [Branch]) -> Bool {
  every later in 0..branches.size {
    every earlier in 0..later { branches[earlier].x <= branches[later].x }
  }
}

spec fn Neck.has_just(self, ground: Survey, branches: [Branch]) -> Bool {
  are_left_to_right(branches)
    and (every branch in branches { @has_branch(ground, branch) })
    and every across in 0..@columns.size {
      every position: Size {
        if is_branch(ground, self, position, across) {
          any branch in branches { branch.position == position and branch.x == @left + across }
        }
      }
    }
}

// Whether `met` has all the roots, and `counted` has just those of its stacks that hang,
// along with all that's joined to them.
spec fn Neck.has_met(self, ground: Survey, met: Set<Size>, counted: [Size]) -> Bool {
  (every each: Size {
    if is_root(ground, self, each) { met.has(each) }
  })
    and (every each: Size {
      counted.has(each) == (met.has(each) and hangs(ground, self, each))
    })
    and every each: Size {
      every other: Size {
        if counted.has(each) and are_joined(ground, @columns, each, other) { counted.has(other) }
      }
    }
}

proof fn Neck.meets_piece(self, ground: Survey, met: Set<Size>, counted: [Size], start: Size) {
  require @has_met(ground, met, counted) and not met.has(start)
  claim every each: Size {
    if are_joined(ground, @columns, start, each) {
      hangs(ground, self, each) == hangs(ground, self, start)
        and not counted.has(each)
        and (every other: Size {
          are_joined(ground, @columns, start, other) == are_joined(ground, @columns, each, other)
        })
    }
  }

  prove every each: Size {
    if are_joined(ground, @columns, start, each) {
      hangs(ground, self, each) == hangs(ground, self, start)
        and not counted.has(each)
        and (every other: Size {
          are_joined(ground, @columns, start, other) == are_joined(ground, @columns, each, other)
        })
    }
  } by {
    paths.joined_alike(ground, @columns, start, each)
  }
}

proof fn Neck.misses_nothing(
  self,
  ground: Survey,
  branches: [Branch],
  met: Set<Size>,
  counted: [Size],
  position: Size,
  across: Int,
) {
  require @has_just(ground, branches) and @has_met(ground, met, counted)
  require every branch in branches { met.has(branch.position) }
  require hangs(ground, self, position) and is_held_at(ground, self, position, across)
  claim counted.has(position)

  prove every other: Size {
    if are_joined(ground, @columns, position, other) and is_branch(ground, self, other, across) {
      counted.has(position)
    }
  } by {
    paths.joined_alike(ground, @columns, position, other)
  }
}

// Whether a stack hangs, and these are the outermost columns that hold it.
spec fn Neck.is_held_between(self, ground: Survey, position: Size, first: Int, last: Int) -> Bool {
  position < ground.stacks.size
    and hangs(ground, self, position)
    and is_held_at(ground, self, position, first)
    and is_held_at(ground, self, position, last)
    and every across in 0..@columns.size {
      if is_held_at(ground, self, position, across) { first <= across <= last }
    }
}
