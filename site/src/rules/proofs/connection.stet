// What it means for sand to be connected to the ground. This file is only for proofs.
import ../grid { Grid, Line }

// Whether at most this many steps up, down or sideways lead from a cell to the bedrock, through
// nothing but solid sand.
pub spec fn reaches_bedrock(sand: Grid, x: Line, y: Line, steps: Int) -> Bool {
  decreases steps

  if steps <= 0 or not sand.has(x, y) or not sand.is_solid(x, y) { return false }
  y == 0
    or reaches_bedrock(sand, x - 1, y, steps - 1)
    or reaches_bedrock(sand, x + 1, y, steps - 1)
    or reaches_bedrock(sand, x, y - 1, steps - 1)
    or reaches_bedrock(sand, x, y + 1, steps - 1)
}

pub spec data Steps { count: Int }

pub spec fn is_grounded(sand: Grid, x: Line, y: Line) -> Bool {
  any steps: Steps { reaches_bedrock(sand, x, y, steps.count) }
}

pub spec fn nothing_floats(sand: Grid) -> Bool {
  every x in 0..sand.width {
    every y in 0..grid.height {
      if sand.is_solid(x, y) { is_grounded(sand, x, y) }
    }
  }
}

pub proof fn bedrock_grounds(sand: Grid, x: Line) {
  claim if sand.has(x, 0) and sand.is_solid(x, 0) { is_grounded(sand, x, 0) }

  path_grounds(sand, x, 0, Steps { count: 1 })
}

proof fn path_grounds(sand: Grid, x: Line, y: Line, steps: Steps) {
  claim if reaches_bedrock(sand, x, y, steps.count) { is_grounded(sand, x, y) }
}

pub proof fn neighbor_grounds(sand: Grid, x: Line, y: Line, next_x: Line, next_y: Line) {
  require is_grounded(sand, x, y) and (x - next_x).abs() + (y - next_y).abs() == 1
  claim if sand.has(next_x, next_y) and sand.is_solid(next_x, next_y) {
    is_grounded(sand, next_x, next_y)
  }

  prove every steps: Steps {
    if reaches_bedrock(sand, x, y, steps.count)
        and sand.has(next_x, next_y)
        and sand.is_solid(next_x, next_y) {
      is_grounded(sand, next_x, next_y)
    }
  } by {
    path_grounds(sand, next_x, next_y, Steps { count: steps.count + 1 })
  }
}

// A grounded cell grounds any other that's joined to it by solid sand in the same column.
pub proof fn column_grounds(sand: Grid, x: Line, from: Line, to: Line) {
  require is_grounded(sand, x, from)
  require every y in min(from, to)..=max(from, to) { sand.has(x, y) and sand.is_solid(x, y) }
  decreases (to - from).abs()
  claim is_grounded(sand, x, to)

  if from == to { return }
  nearer = if to > from { to - 1 } else { to + 1 }
  column_grounds(sand, x, from, nearer)
  neighbor_grounds(sand, x, nearer, x, to)
}
