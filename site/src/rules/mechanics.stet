// What ledges, arches and necks have in common: how much sand weighs, how that bends a joint, and
// how much bending a joint can bear.
import ./cell
import ./grid { Grid, Line }
import ./proofs/overhangs_spec
import ./survey { Stack, Survey }

// Only this many cells of a beam's depth add to its strength. The rest is just weight.
pub const deepest_beam = 8

// The halves of an arch lean on each other, so it carries this many times what a ledge does.
const arch_advantage = 3

// The bending that a joint of this many cells can bear.
pub fn strength(bond: cell.Bond, depth: Size, is_in_arch: Bool) -> Int {
  beam = min(depth, deepest_beam)
  bond * beam * beam * (if is_in_arch { arch_advantage } else { 1 })
}

pub proof fn better_sand_bears_more(
  weaker: cell.Bond,
  stronger: cell.Bond,
  depth: Size,
  is_in_arch: Bool,
) {
  claim strength(0, depth, is_in_arch) == 0
  claim if weaker < stronger and depth > 0 {
    strength(weaker, depth, is_in_arch) < strength(stronger, depth, is_in_arch)
  }
}

pub proof fn a_better_shape_bears_more(bond: cell.Bond, thinner: Size, thicker: Size) {
  require bond > 0 and thinner < thicker
  claim strength(bond, thinner, false) <= strength(bond, thicker, false)
  claim (strength(bond, thinner, false) < strength(bond, thicker, false)) == (thinner < 8)
  claim strength(bond, thicker, false) < strength(bond, thicker, true)
}

// Quartz is two and a half times as dense as water.
const drops_per_grain = cell.grain_volume * 5 / 2

pub fn weight_of(sand: Grid, stack: Stack) -> Int {
  claim result == overhangs_spec.weight(sand, stack)

  var weight = 0
  for y in stack.bottom..=stack.top {
    weight += sand.at(stack.x, y).grains + sand.at(stack.x, y).water / drops_per_grain
  }

  weight
}

// How much these stacks bend column x, by their weights and how far out they are.
pub fn leverage(sand: Grid, ground: Survey, stacks: Set<Size>, x: Line) -> Int {
  claim result == range_list(0, ground.stacks.size).sum(each => if stacks.has(Size(each)) {
    overhangs_spec.torque(sand, ground, each, x)
  } else {
    0
  })

  if stacks.is_empty() { return 0 }
  var total = 0
  for position, stack in ground.stacks {
    if stacks.has(position) { total += weight_of(sand, stack) * (stack.x - x).abs() }
  }

  total
}
