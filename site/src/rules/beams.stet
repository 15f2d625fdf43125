// What the strain on a ledge or an arch is, and what follows from that. This file is only for
// proofs. Stacks are named by their positions in the survey, where those that are nearer the ground
// come first.
import ./cell { Cell }
import ./grid { Grid, Line }
import ./overhangs { Grip, strength }
import ./survey { Stack, Survey }

// ## Weight

// It's counted in grains, each of which weighs as much as 150 drops.
pub spec fn cell_weight(here: Cell) -> Int { here.grains + here.water / 150 }

pub spec fn weight(sand: Grid, stack: Stack) -> Int {
  claim result >= 0

  range_list(stack.bottom, stack.top + 1).sum(y => cell_weight(sand.at(stack.x, y)))
}

// ## How a stack hangs

pub spec fn is_overhang(ground: Survey, position: Int) -> Bool {
  0 <= position < ground.stacks.size and ground.stacks[position].bottom > 0
}

// A stack grips each cell beside it that's in an earlier stack.
spec fn grip_at(ground: Survey, position: Int, x: Line, y: Line) -> [Grip] {
  if ground.owner(x, y) is some(support) and support < position {
    [Grip { x, y, support }]
  } else {
    []
  }
}

pub spec fn grips_below(ground: Survey, position: Int, end: Line) -> [Grip] {
  require is_overhang(ground, position)
  decreases end - ground.stacks[position].bottom
  claim result.size <= 2 * max(end - ground.stacks[position].bottom, 0)
  claim every grip in result {
    ground.stacks[position].bottom <= result[0].y <= grip.y < end
      and (grip.x - ground.stacks[position].x).abs() == 1
      and ground.owner(grip.x, grip.y) == grip.support
      and grip.support < position
  }

  (stack, y) = (ground.stacks[position], end - 1)
  if y < stack.bottom { return [] }
  grips_below(ground, position, y)
    + grip_at(ground, position, stack.x - 1, y)
    + grip_at(ground, position, stack.x + 1, y)
}

pub spec fn grips(ground: Survey, position: Int) -> [Grip] {
  if not is_overhang(ground, position) { return [] }
  grips_below(ground, position, ground.stacks[position].top + 1)
}

pub spec fn grips_on(ground: Survey, position: Int, support: Int) -> Int {
  grips(ground, position).count(grip => grip.support == support)
}

// A grip is as good as the worse of its two cells.
pub spec fn total_bond(sand: Grid, ground: Survey, position: Int) -> Int {
  require is_overhang(ground, position)
  claim 0 <= result <= cell.best_bond * grips(ground, position).size

  x = ground.stacks[position].x
  grips(ground, position)
    .sum(grip => min(sand.at(x, grip.y).bond(), sand.at(grip.x, grip.y).bond()))
}

pub spec fn is_keystone(ground: Survey, position: Int) -> Bool {
  require is_overhang(ground, position)

  x = ground.stacks[position].x
  (any grip in grips(ground, position) { grip.x < x })
    and any grip in grips(ground, position) { grip.x > x }
}

// An arch is a keystone, and all that it hangs from.
pub spec fn is_in_arch(ground: Survey, position: Int) -> Bool {
  decreases ground.stacks.size - position

  is_overhang(ground, position)
    and (is_keystone(ground, position) or any outer in position + 1..ground.stacks.size {
      grips_on(ground, outer, position) > 0 and is_in_arch(ground, outer)
    })
}

// ## What it carries

// What a stack passes on is shared equally among its grips.
pub spec fn share(ground: Survey, position: Int, support: Int, amount: Int) -> Int {
  grips_on(ground, position, support) * (amount / max(grips(ground, position).size, 1))
}

// A stack's own weight, and its share of the load of each stack that hangs from it.
pub spec fn load(sand: Grid, ground: Survey, position: Int) -> Int {
  require 0 <= position < ground.stacks.size
  decreases (ground.stacks.size - position, 0)

  weight(sand, ground.stacks[position]) + load_from(sand, ground, position, position + 1)
}

// The load that the stacks from `first` onward pass to the one at `support`.
pub spec fn load_from(sand: Grid, ground: Survey, support: Int, first: Int) -> Int {
  require 0 <= first <= ground.stacks.size
  decreases (ground.stacks.size - first, 1)

  if first == ground.stacks.size { return 0 }
  share(ground, first, support, load(sand, ground, first))
    + load_from(sand, ground, support, first + 1)
}

// A load counts once more for each column that it's passed across.
pub spec fn bending(sand: Grid, ground: Survey, position: Int) -> Int {
  require 0 <= position < ground.stacks.size
  decreases (ground.stacks.size - position, 0)

  load(sand, ground, position) + bending_from(sand, ground, position, position + 1)
}

pub spec fn bending_from(sand: Grid, ground: Survey, support: Int, first: Int) -> Int {
  require 0 <= first <= ground.stacks.size
  decreases (ground.stacks.size - first, 1)

  if first == ground.stacks.size { return 0 }
  share(ground, first, support, bending(sand, ground, first))
    + bending_from(sand, ground, support, first + 1)
}

pub spec fn limit(sand: Grid, ground: Survey, position: Int) -> Int {
  require is_overhang(ground, position)

  depth = grips(ground, position).size
  strength(total_bond(sand, ground, position) / max(depth, 1), depth, is_in_arch(ground, position))
}

// The bending, as a percentage of what the stack's grips can bear.
pub spec fn strain(sand: Grid, ground: Survey, position: Int) -> Int {
  require is_overhang(ground, position)

  bending(sand, ground, position) * 100 / max(limit(sand, ground, position), 1)
}
