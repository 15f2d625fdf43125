// Defines the strain on a neck, which necks.stet is proved to work out, and shows what follows from
// that. This file is only for proofs. A neck's columns are counted `across` it, from the left.
import ../grid { Grid, Line }
import ../mechanics { strength }
import ../necks { Neck }
import ../pieces { Side, Zone }
import ../survey { Survey }
import ./legs_spec
import ./overhangs_spec { weight }
import ./paths { are_joined, has_another_way }

// How many faces of cells would have to part to snap it: the tops of one of its rows, and the sides
// from there up to the higher gap.
pub spec fn width(neck: Neck) -> Int { neck.columns.size + max(neck.rise - 1, 0) }

// Whether it's under eight cells wide, from a gap on its left to a gap on its right. A level one
// has all of the rows that are just as wide.
pub spec fn is_neck(ground: Survey, neck: Neck) -> Bool {
  0 <= neck.left < grid.max_width
    and 0 <= neck.bottom <= neck.top < grid.height
    and 0 < neck.columns.size <= width(neck) < 8
    and if neck.rise == 0 {
      (every y in neck.bottom..=neck.top { is_row_of(ground, neck.left, neck.columns, y) })
        and not is_row_of(ground, neck.left, neck.columns, neck.bottom - 1)
        and not is_row_of(ground, neck.left, neck.columns, neck.top + 1)
    } else {
      neck.bottom == neck.top and is_slanted(ground, neck)
    }
}

spec fn is_slanted(ground: Survey, neck: Neck) -> Bool {
  require 0 <= neck.left < grid.max_width and 0 < neck.columns.size < 8

  (right, y) = (neck.left + neck.columns.size - 1, neck.bottom)
  (every across, column in neck.columns { ground.owner(neck.left + across, y) == column })
    and ((ground.owner(neck.left - 1, y) is none
        and has_gap(ground, right, right + 1, y, neck.rise))
      or (ground.owner(right + 1, y) is none
        and has_gap(ground, neck.left, neck.left - 1, y, neck.rise)))
}

// Whether the sand beside column x goes up from row y for just `rise` rows, and the column goes on.
pub spec fn has_gap(ground: Survey, x: Line, beside_x: Line, y: Line, rise: Int) -> Bool {
  ground.owner(x, y) is some(column)
    and ground.owner(beside_x, y) is some(beside)
    and ground.stacks[beside].top + 1 == y + rise <= ground.stacks[column].top
}

pub spec fn is_row_of(ground: Survey, left: Line, columns: [Size], y: Line) -> Bool {
  require 0 <= left < grid.max_width and columns.size < 8

  ground.owner(left - 1, y) is none
    and ground.owner(left + columns.size, y) is none
    and every across, column in columns { ground.owner(left + across, y) == column }
}

// Whether a stack touches one of the columns, and isn't one itself.
pub spec fn is_branch(ground: Survey, neck: Neck, position: Size, across: Int) -> Bool {
  0 <= across < neck.columns.size
    and ground.are_touching(neck.columns[across], position)
    and not neck.columns.has(position)
}

pub spec fn is_lower_branch(ground: Survey, neck: Neck, position: Size) -> Bool {
  (any across in 0..neck.columns.size { is_branch(ground, neck, position, across) })
    and ground.stacks[position].bottom <= neck.top
}

// Whether the sand under it has no way down to the bedrock, and the survey reached the sand over it
// first.
pub spec fn is_slung(ground: Survey, neck: Neck) -> Bool {
  column = neck.columns.first() else return false
  (under, over) = (Zone.below(neck.bottom), Zone.above(neck.top))
  (every lower: Size {
    if under.joins(ground, column, lower) { not ground.is_on_bedrock(lower) }
  })
    and any upper: Size {
      over.joins(ground, column, upper) and every lower: Size {
        if under.joins(ground, column, lower) { upper < lower }
      }
    }
}

// Whether it's held up from below, and doesn't just dangle.
pub spec fn is_standing(ground: Survey, neck: Neck) -> Bool {
  if any column in neck.columns { ground.is_on_bedrock(column) } { return true }
  if neck.rise == 0 and is_slung(ground, neck) { return false }
  any lower: Size {
    is_lower_branch(ground, neck, lower) and has_another_way(ground, neck.columns, lower)
  }
}

// Whether a branch is on the side that holds the neck up: below one that stands, or above one that
// dangles.
pub spec fn is_root(ground: Survey, neck: Neck, position: Size) -> Bool {
  (any across in 0..neck.columns.size { is_branch(ground, neck, position, across) })
    and is_lower_branch(ground, neck, position) == is_standing(ground, neck)
}

// Whether a stack would come away without the columns, and is only joined to them beyond the neck.
pub spec fn hangs(ground: Survey, neck: Neck, position: Size) -> Bool {
  not has_another_way(ground, neck.columns, position) and every other: Size {
    if are_joined(ground, neck.columns, position, other) { not is_root(ground, neck, other) }
  }
}

// Whether any of the sand beyond it is held up in another way too.
pub spec fn is_bypassed(ground: Survey, neck: Neck) -> Bool {
  any position: Size {
    (any across in 0..neck.columns.size { is_branch(ground, neck, position, across) })
      and not is_root(ground, neck, position)
      and not hangs(ground, neck, position)
  }
}

// A slanted neck is only strained where it's all that holds the sand beyond it. Otherwise the sand
// between each corner of a window and the nearest edge would count as one.
pub spec fn is_spared(ground: Survey, neck: Neck) -> Bool {
  neck.rise > 0 and is_bypassed(ground, neck)
}

// Whether the piece that a stack is part of touches this column.
pub spec fn is_held_at(ground: Survey, neck: Neck, position: Size, across: Int) -> Bool {
  any other: Size {
    are_joined(ground, neck.columns, position, other) and is_branch(ground, neck, other, across)
  }
}

// A hanging stack bends the outermost column that holds it, by how far it leans out beyond that.
pub spec fn lever(ground: Survey, neck: Neck, position: Size, across: Int) -> Int {
  require position < ground.stacks.size
  claim result >= 0

  if not hangs(ground, neck, position) or not is_held_at(ground, neck, position, across) {
    return 0
  }

  lean = ground.stacks[position].x - (neck.left + across)
  is_last_hold = every other in 0..neck.columns.size {
    if is_held_at(ground, neck, position, other) {
      if lean > 0 { other <= across } else { other >= across }
    }
  }

  if is_last_hold { max(lean, -lean) } else { 0 }
}

pub spec fn torque(sand: Grid, ground: Survey, neck: Neck, position: Int, across: Int) -> Int {
  claim result >= 0

  if not (0 <= position < ground.stacks.size) { return 0 }
  weight(sand, ground.stacks[position]) * lever(ground, neck, position, across)
}

pub spec fn bending(sand: Grid, ground: Survey, neck: Neck, across: Int) -> Int {
  claim result >= 0

  range_list(0, ground.stacks.size).sum(position => torque(sand, ground, neck, position, across))
}

// Whether a column touches any of the sand that's beyond the neck.
pub spec fn is_loaded(ground: Survey, neck: Neck, across: Int) -> Bool {
  any position: Size {
    is_branch(ground, neck, position, across) and not is_root(ground, neck, position)
  }
}

pub spec fn is_outermost(ground: Survey, neck: Neck, across: Int, side: Side) -> Bool {
  is_loaded(ground, neck, across) and every other in 0..neck.columns.size {
    if is_loaded(ground, neck, other) { (other - across) * side.step <= 0 }
  }
}

// All that leans out beyond a level neck on one side bends its outermost loaded column.
pub spec fn side_bending(sand: Grid, ground: Survey, neck: Neck, across: Int, side: Side) -> Int {
  claim result >= 0

  if not is_neck(ground, neck) or neck.rise > 0 { return 0 }
  if not is_outermost(ground, neck, across, side) { return 0 }
  legs_spec.bending(sand, ground, neck.corner(across, side, is_standing(ground, neck)))
}

pub spec fn leg_bending(sand: Grid, ground: Survey, neck: Neck, across: Int) -> Int {
  side_bending(sand, ground, neck, across, :left) + side_bending(sand, ground, neck, across, :right)
}

// The bending on one cell's column, as a percentage of what that cell can bear in a neck so wide.
pub spec fn strain(sand: Grid, ground: Survey, neck: Neck, x: Line, y: Line) -> Int {
  if is_spared(ground, neck) { return 0 }
  limit = strength(sand.at(x, y).bond(), Size(width(neck)), false)
  across = x - neck.left
  worst = max(bending(sand, ground, neck, across), leg_bending(sand, ground, neck, across))
  worst * 100 / max(limit, 1)
}

// ## What follows

// Whatever leans out beyond a neck bends some column of it, by at least its weight times how far
// out it is. If that column has dried out or is soaked, it's past its limit.
pub proof fn nothing_leans_for_free(sand: Grid, ground: Survey, neck: Neck, position: Size) {
  require ground.is_true_of(sand) and is_neck(ground, neck) and not is_spared(ground, neck)
  require paths.is_left(ground, neck.columns, position) and hangs(ground, neck, position)

  spec stack = ground.stacks[position]
  spec beyond = max(neck.left - stack.x, stack.x - (neck.left + neck.columns.size - 1))

  require beyond > 0

  claim any x in neck.left..neck.left + neck.columns.size {
    bending(sand, ground, neck, x - neck.left) >= weight(sand, stack) * beyond
      and every y in neck.bottom..=neck.top {
        if sand.at(x, y).bond() == 0 { strain(sand, ground, neck, x, y) > 100 }
      }
  }

  is_held_somewhere(ground, neck, position)
  overhangs_spec.full_cells_are_heavy(sand, ground, position)
  spec columns = range_list(0, neck.columns.size)
  spec outermost = if stack.x < neck.left {
    columns.first_where(across => is_held_at(ground, neck, position, across))
  } else {
    columns.last_where(across => is_held_at(ground, neck, position, across))
  }

  if outermost is some(across) {
    // That column takes this stack's whole torque, and its lever is no shorter than from the edge.
    prove lever(ground, neck, position, across) >= beyond
    prove bending(sand, ground, neck, across) >= torque(sand, ground, neck, position, across)
  }
}

// Sand with no other way to the ground must be joined to the columns.
proof fn is_held_somewhere(ground: Survey, neck: Neck, position: Size) {
  require paths.is_left(ground, neck.columns, position)
  decreases position
  claim has_another_way(ground, neck.columns, position)
    or any across in 0..neck.columns.size { is_held_at(ground, neck, position, across) }

  paths.joins_itself(ground, neck.columns, position)
  if ground.stacks[position].bottom == 0 { return }
  parent = ground.stacks[position].parent
  if neck.columns.find(parent) is none {
    is_held_somewhere(ground, neck, parent)
    paths.link_joins(ground, neck.columns, position, position, parent)
    paths.joined_alike(ground, neck.columns, position, parent)
  }
}

// In a castle of the same shape, neither weaker sand nor heavier sand ever eases a neck.
pub proof fn worse_sand_never_helps(
  worse: Grid,
  better: Grid,
  ground: Survey,
  neck: Neck,
  x: Line,
  y: Line,
) {
  require overhangs_spec.is_no_better(worse, better)
  claim strain(worse, ground, neck, x, y) >= strain(better, ground, neck, x, y)

  across = x - neck.left

  sum_le(
    range_list(0, ground.stacks.size),
    position => torque(better, ground, neck, position, across),
    position => torque(worse, ground, neck, position, across),
  )
  if is_neck(ground, neck) and 0 <= across < neck.columns.size {
    is_up = is_standing(ground, neck)
    legs_spec.heavier_sand_bends_more(worse, better, ground, neck.corner(across, :left, is_up))
    legs_spec.heavier_sand_bends_more(worse, better, ground, neck.corner(across, :right, is_up))
  }

  prove leg_bending(worse, ground, neck, across) >= leg_bending(better, ground, neck, across)
  prove strength(worse.at(x, y).bond(), Size(width(neck)), false)
    <= strength(better.at(x, y).bond(), Size(width(neck)), false)
}

// ## Adding it up a piece at a time

pub proof fn adds_up(sand: Grid, ground: Survey, neck: Neck, counted: [Size], across: Int) {
  require counted.all_distinct(each => each)
  require every position in 0..ground.stacks.size {
    counted.has(position) or torque(sand, ground, neck, position, across) == 0
  }

  claim counted.sum(each => torque(sand, ground, neck, each, across))
    == bending(sand, ground, neck, across)

  sum_in_any_order(sand, ground, neck, counted, across)
}

proof fn sum_in_any_order(sand: Grid, ground: Survey, neck: Neck, counted: [Size], across: Int) {
  require counted.all_distinct(each => each)
  decreases counted.size
  claim counted.sum(each => torque(sand, ground, neck, each, across))
    == range_list(0, ground.stacks.size)
      .sum(each => if counted.has(each) { torque(sand, ground, neck, each, across) } else { 0 })

  last = counted.last() else return
  earlier = counted[..counted.size - 1]
  sum_in_any_order(sand, ground, neck, earlier, across)
  if last < ground.stacks.size {
    sum_differs_at(
      range_list(0, ground.stacks.size),
      last,
      each => if counted.has(each) { torque(sand, ground, neck, each, across) } else { 0 },
      each => if earlier.has(each) { torque(sand, ground, neck, each, across) } else { 0 },
    )
  }
}

// ## Each thin row is in just one neck

pub proof fn level_necks_never_overlap(ground: Survey, one: Neck, other: Neck, y: Line) {
  require is_neck(ground, one) and is_neck(ground, other) and one.left == other.left
  require one.rise == 0 and other.rise == 0
  require one.bottom <= y <= one.top and other.bottom <= y <= other.top
  claim identical(one, other)

  prove is_row_of(ground, one.left, one.columns, y)
    and is_row_of(ground, one.left, other.columns, y)
  prove identical(one.columns, other.columns)
}
