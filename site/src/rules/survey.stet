// Finds the sand that's connected to the ground.
import ./grid { Grid, Line, index }
import ./proofs/connection { Steps, is_grounded, nothing_floats, reaches_bedrock }

// An unbroken run of solid cells in one column, from `bottom` to `top`, including both. Unless it
// stands on the bedrock, `parent` is the position of the stack from which it was reached.
pub data Stack { x: Line, bottom: Line, top: Line, parent: Size }
  where 0 <= bottom <= top < grid.height

pub spec fn Stack.has(self, x: Int, y: Int) -> Bool { x == @x and @bottom <= y <= @top }

spec fn Stack.touches(self, other: Stack) -> Bool {
  (@x - other.x).abs() == 1 and @bottom <= other.top and other.bottom <= @top
}

const unreached: i32 = -1

// `owners` has each cell's position in `stacks`.
pub type Survey { pub readonly stacks: List<Stack>, owners: List<i32>, width: grid.Width }
  where owners.size == width * grid.height
  // Every stack stands on the bedrock, or touches an earlier one.
  claim every position, stack in @stacks {
    stack.bottom == 0 or (stack.parent < position and stack.touches(@stacks[stack.parent]))
  }
  // The cells that have owners are exactly those of the stacks.
  claim every position, stack in @stacks {
    0 <= stack.x < @width
      and every y in stack.bottom..=stack.top { @owners[index(stack.x, y)] == position }
  }
  claim every i, owner in @owners {
    owner == unreached
      or (0 <= owner < @stacks.size and @stacks[owner].has(i / grid.height, i % grid.height))
  }

pub fn Survey.new(sand: Grid) -> Survey {
  claim result.is_true_of(sand) and result.is_complete(sand)

  owners = List.filled(sand.cells.size, unreached)
  var survey = Survey { stacks: [], owners, width: sand.width }
  for x in 0..sand.width {
    invariant every done in 0..x { survey.accounts_for(sand, done, 0) }

    survey.reach(sand, x, 0, 0)
  }

  var next: Size = 0
  while next < survey.stacks.size {
    invariant every done in 0..next { survey.has_spread_from(sand, survey.stacks[done]) }

    survey.spread_from(sand, next)
    next += 1
  }

  survey
}

// The position of the stack that a cell is in, if the cell is connected to the ground.
pub fn Survey.owner(self, x: Line, y: Line) -> Size? {
  if 0 <= x < @width and 0 <= y < grid.height { Size.of(@owners[index(x, y)]) } else { none }
}

pub fn Survey.is_on_bedrock(self, position: Size) -> Bool {
  position < @stacks.size and @stacks[position].bottom == 0
}

pub spec fn Survey.are_touching(self, one: Size, other: Size) -> Bool {
  one < @stacks.size and other < @stacks.size and @stacks[one].touches(@stacks[other])
}

// The positions of the stacks that touch the one at `position`.
pub fn Survey.neighbors(self, position: Size) -> List<Size> {
  claim every other: Size { result.has(other) == @are_touching(position, other) }

  stack = @stacks[position]
  var found = List<Size>()
  for side in [stack.x - 1, stack.x + 1] {
    var y = stack.bottom
    while y <= stack.top {
      invariant every other: Size {
        found.has(other)
          == (@are_touching(position, other)
            and (@stacks[other].x < side
              or (@stacks[other].x == side and y > stack.bottom and @stacks[other].bottom < y)))
      }

      if @owner(side, y) is some(neighbor) {
        found.push(neighbor)
        y = @stacks[neighbor].top
      }

      y += 1
    }
  }

  found
}

// The lowest of them in the column that's `step` to its right.
pub fn Survey.lowest_neighbor(self, position: Size, step: Int) -> Size? {
  require position < @stacks.size and step.abs() == 1
  claim if result is some(other) {
    @are_touching(position, other) and @stacks[other].x == @stacks[position].x + step
  } else {
    every other: Size {
      if @are_touching(position, other) { @stacks[other].x != @stacks[position].x + step }
    }
  }

  stack = @stacks[position]
  for y in stack.bottom..=stack.top {
    if @owner(stack.x + step, y) is some(neighbor) { return neighbor }
  }

  none
}

fn Survey.spread_from(edit self, sand: Grid, parent: Size) {
  proved require @is_true_of(sand) and @has_whole_stacks(sand) and parent < @stacks.size
  claim @is_true_of(sand) and @has_whole_stacks(sand) and @extends(old self)
  claim @has_spread_from(sand, (old @stacks)[parent])

  stack = copy @stacks[parent]
  for y in stack.bottom..=stack.top {
    invariant every done in stack.bottom..y {
      @accounts_for(sand, stack.x - 1, done) and @accounts_for(sand, stack.x + 1, done)
    }

    @reach(sand, stack.x - 1, y, parent)
    @reach(sand, stack.x + 1, y, parent)
  }
}

fn Survey.reach(edit self, sand: Grid, x: Line, y: Line, parent: Size) {
  proved require @is_true_of(sand) and @has_whole_stacks(sand)
  proved require y == 0
    or (parent < @stacks.size and (@stacks[parent].has(x - 1, y) or @stacks[parent].has(x + 1, y)))
  claim @is_true_of(sand) and @has_whole_stacks(sand) and @extends(old self)
  claim @accounts_for(sand, x, y)

  if not sand.has(x, y) or @owners[index(x, y)] != unreached or not sand.is_solid(x, y) { return }
  stack = stack_through(sand, x, y, parent)
  @owners[index(x, stack.bottom)..index(x, stack.top) + 1].fill(i32(@stacks.size))
  @stacks.push(stack)
}

fn stack_through(sand: Grid, x: Line, y: Line, parent: Size) -> Stack {
  proved require sand.has(x, y) and sand.is_solid(x, y)
  claim result.has(x, y) and result.parent == parent and result.is_whole(sand)
  claim every i in index(x, result.bottom)..=index(x, result.top) { sand.cells[i].is_solid() }

  var bottom = y, top = y
  while bottom > 0 and sand.is_solid(x, bottom - 1) { bottom -= 1 }

  while sand.is_solid(x, top + 1) { top += 1 }

  Stack { x, bottom, top, parent }
}

// ## Why what it reaches is connected to the ground

// Whether every cell that the survey reached is solid.
pub spec fn Survey.is_true_of(self, sand: Grid) -> Bool {
  @width == sand.width and every i, owner in @owners { owner < 0 or sand.cells[i].is_solid() }
}

// Whether the survey reached all of the solid cells among the grid's first `count`.
pub spec fn Survey.covers(self, sand: Grid, count: Int) -> Bool {
  every i in 0..count {
    if sand.cells[i].is_solid() { @owners[i] >= 0 }
  }
}

pub proof fn nothing_floats_if_covered(survey: Survey, sand: Grid) {
  require survey.is_true_of(sand) and survey.covers(sand, sand.cells.size)
  claim nothing_floats(sand)

  prove every x in 0..sand.width {
    every y in 0..grid.height {
      if sand.is_solid(x, y) { is_grounded(sand, x, y) }
    }
  } by {
    stack_is_grounded(survey, sand, Size(survey.owners[index(x, y)]), y)
  }
}

proof fn stack_is_grounded(survey: Survey, sand: Grid, position: Size, y: Line) {
  require survey.is_true_of(sand) and position < survey.stacks.size
  require survey.stacks[position].bottom <= y <= survey.stacks[position].top
  decreases position
  claim is_grounded(sand, survey.stacks[position].x, y)

  stack = survey.stacks[position]
  if stack.bottom == 0 {
    connection.bedrock_grounds(sand, stack.x)
    connection.column_grounds(sand, stack.x, 0, y)
  } else {
    parent = survey.stacks[stack.parent]
    shared_row = max(stack.bottom, parent.bottom)
    stack_is_grounded(survey, sand, stack.parent, shared_row)
    connection.neighbor_grounds(sand, parent.x, shared_row, stack.x, shared_row)

    // The path crosses from the parent on that row, and then runs along this stack.
    connection.column_grounds(sand, stack.x, shared_row, y)
  }
}

// ## Why it reaches all that's connected to the ground

// Whether there's no more solid sand just over a stack, or just under it.
pub spec fn Stack.is_whole(self, sand: Grid) -> Bool {
  0 <= @x < sand.width
    and not sand.is_solid(@x, @top + 1)
    and (@bottom == 0 or not sand.is_solid(@x, @bottom - 1))
}

pub spec fn Survey.has_whole_stacks(self, sand: Grid) -> Bool {
  every stack in @stacks { stack.is_whole(sand) }
}

// Whether the survey reached this cell, if it's solid.
spec fn Survey.accounts_for(self, sand: Grid, x: Line, y: Line) -> Bool {
  if @width == sand.width and sand.has(x, y) and sand.is_solid(x, y) { @owners[index(x, y)] >= 0 }
}

spec fn Survey.has_spread_from(self, sand: Grid, stack: Stack) -> Bool {
  0 <= stack.x < sand.width and every y in stack.bottom..=stack.top {
    @accounts_for(sand, stack.x - 1, y) and @accounts_for(sand, stack.x + 1, y)
  }
}

spec fn Survey.extends(self, earlier: Survey) -> Bool {
  @width == earlier.width
    and @stacks.size >= earlier.stacks.size
    and (every position, stack in earlier.stacks { @stacks[position] == stack })
    and every i, owner in earlier.owners { owner < 0 or @owners[i] == owner }
}

// Whether it reached the sand on the bedrock, and all that touches any sand that it reached.
pub spec fn Survey.is_complete(self, sand: Grid) -> Bool {
  @has_whole_stacks(sand)
    and (every x in 0..sand.width { @accounts_for(sand, x, 0) })
    and every stack in @stacks { @has_spread_from(sand, stack) }
}

pub proof fn finds_exactly_the_grounded(survey: Survey, sand: Grid, x: Line, y: Line) {
  require survey.is_true_of(sand) and survey.is_complete(sand)
  claim (survey.owner(x, y) is not none) == is_grounded(sand, x, y)

  if survey.owner(x, y) is some(position) { stack_is_grounded(survey, sand, position, y) }
  prove every steps: Steps {
    if reaches_bedrock(sand, x, y, steps.count) { survey.owner(x, y) is not none }
  } by {
    follows_path(survey, sand, x, y, steps.count)
  }
}

proof fn follows_path(survey: Survey, sand: Grid, x: Line, y: Line, steps: Int) {
  require survey.is_true_of(sand) and survey.is_complete(sand)
  decreases steps
  claim if reaches_bedrock(sand, x, y, steps) { survey.owner(x, y) is not none }

  if steps <= 0 or not sand.has(x, y) { return }
  follows_path(survey, sand, x - 1, y, steps - 1)
  follows_path(survey, sand, x + 1, y, steps - 1)
  follows_path(survey, sand, x, y - 1, steps - 1)
  follows_path(survey, sand, x, y + 1, steps - 1)
}
