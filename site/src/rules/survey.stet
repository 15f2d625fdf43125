// Finds the sand that's connected to the ground.
import ./grid { Grid, Line, index }

// Whether at most this many steps up, down or sideways lead from a cell to the bedrock, through
// nothing but solid sand.
spec fn reaches_bedrock(sand: Grid, x: Line, y: Line, steps: Int) -> Bool {
  decreases steps

  if steps <= 0 or not sand.has(x, y) or not sand.is_solid(x, y) { return false }
  y == 0
    or reaches_bedrock(sand, x - 1, y, steps - 1)
    or reaches_bedrock(sand, x + 1, y, steps - 1)
    or reaches_bedrock(sand, x, y - 1, steps - 1)
    or reaches_bedrock(sand, x, y + 1, steps - 1)
}

spec data Steps { count: Int }

pub spec fn is_grounded(sand: Grid, x: Line, y: Line) -> Bool {
  any steps: Steps { reaches_bedrock(sand, x, y, steps.count) }
}

proof fn bedrock_grounds(sand: Grid, x: Line) {
  claim if sand.has(x, 0) and sand.is_solid(x, 0) { is_grounded(sand, x, 0) }

  path_grounds(sand, x, 0, Steps { count: 1 })
}

proof fn path_grounds(sand: Grid, x: Line, y: Line, steps: Steps) {
  claim if reaches_bedrock(sand, x, y, steps.count) { is_grounded(sand, x, y) }
}

proof fn neighbor_grounds(sand: Grid, x: Line, y: Line, next_x: Line, next_y: Line) {
  require is_grounded(sand, x, y) and (x - next_x).abs() + (y - next_y).abs() == 1
  claim if sand.has(next_x, next_y) and sand.is_solid(next_x, next_y) {
    is_grounded(sand, next_x, next_y)
  }

  prove every steps: Steps {
    if reaches_bedrock(sand, x, y, steps.count)
        and sand.has(next_x, next_y)
        and sand.is_solid(next_x, next_y) {
      is_grounded(sand, next_x, next_y)
    }
  } by {
    path_grounds(sand, next_x, next_y, Steps { count: steps.count + 1 })
  }
}

// An unbroken run of solid cells in one column, from `bottom` to `top`, including both.
pub data Stack { x: Line, bottom: Line, top: Line }

const unreached: i32 = -1

// `stacks` starts with those that stand on the bedrock, and every later one touches an earlier one.
// `owners` has each cell's position in that list.
pub type Survey { pub readonly stacks: List<Stack>, owners: List<i32>, width: grid.Width }

pub fn Survey.new(sand: Grid) -> Survey {
  claim result.is_true_of(sand)

  var survey = Survey {
    stacks: [],
    owners: List.filled(sand.cells.size, unreached),
    width: sand.width,
  }

  for x in 0..sand.width {
    invariant survey.is_true_of(sand)

    proof bedrock_grounds(sand, x)
    survey.reach(sand, x, 0)
  }

  var next: Size = 0
  while next < survey.stacks.size {
    invariant survey.is_true_of(sand)

    survey.spread_from(sand, copy survey.stacks[next])
    next += 1
  }

  survey
}

// The position of the stack that a cell is in, if the cell is connected to the ground.
pub fn Survey.owner(self, x: Line, y: Line) -> Size? {
  if 0 <= x < @width and 0 <= y < grid.height { Size.of(@owners[index(x, y)]) } else { none }
}

pub spec fn Survey.is_true_of(self, sand: Grid) -> Bool {
  @width == sand.width
    and @owners.size == sand.cells.size
    and (every stack in @stacks { stack.is_all_grounded(sand) })
    and every x in 0..sand.width {
      every y in 0..grid.height { @owners[index(x, y)] == unreached or is_grounded(sand, x, y) }
    }
}

// Whether the survey reached all of the solid cells among the grid's first `count`.
pub spec fn Survey.covers(self, sand: Grid, count: Int) -> Bool {
  every i in 0..count {
    if sand.cells[i].is_solid() { @owners[i] >= 0 }
  }
}

spec fn Stack.is_all_grounded(self, sand: Grid) -> Bool {
  sand.has(@x, @bottom)
    and sand.has(@x, @top)
    and every y in @bottom..=@top { is_grounded(sand, @x, y) }
}

fn Survey.spread_from(edit self, sand: Grid, stack: Stack) {
  proved require @is_true_of(sand) and stack.is_all_grounded(sand)
  claim @is_true_of(sand)

  for y in stack.bottom..=stack.top {
    invariant @is_true_of(sand)

    proof neighbor_grounds(sand, stack.x, y, stack.x - 1, y)
    @reach(sand, stack.x - 1, y)
    proof neighbor_grounds(sand, stack.x, y, stack.x + 1, y)
    @reach(sand, stack.x + 1, y)
  }
}

fn Survey.reach(edit self, sand: Grid, x: Line, y: Line) {
  proved require @is_true_of(sand)
  proved require if sand.has(x, y) and sand.is_solid(x, y) { is_grounded(sand, x, y) }
  claim @is_true_of(sand)

  if not sand.has(x, y) or @owners[index(x, y)] != unreached or not sand.is_solid(x, y) { return }
  stack = stack_through(sand, x, y)
  @owners[index(x, stack.bottom)..index(x, stack.top) + 1].fill(i32(@stacks.size))
  @stacks.push(stack)
}

fn stack_through(sand: Grid, x: Line, y: Line) -> Stack {
  proved require sand.has(x, y) and is_grounded(sand, x, y)
  claim result.x == x and result.is_all_grounded(sand)

  var stack = Stack { x, bottom: y, top: y }
  while stack.bottom > 0 and sand.is_solid(x, stack.bottom - 1) {
    invariant stack.x == x and stack.bottom <= stack.top and stack.is_all_grounded(sand)

    proof neighbor_grounds(sand, x, stack.bottom, x, stack.bottom - 1)
    stack.bottom -= 1
  }

  while sand.is_solid(x, stack.top + 1) {
    invariant stack.x == x and stack.bottom <= stack.top and stack.is_all_grounded(sand)

    proof neighbor_grounds(sand, x, stack.top, x, stack.top + 1)
    stack.top += 1
  }

  stack
}
