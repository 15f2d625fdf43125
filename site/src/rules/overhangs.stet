// Works out whether each overhang can carry its weight. An overhang is treated as a beam that's
// made of stacks, each of which hangs by its side from the stacks that are nearer the ground.
import shading { vec2 }
import ./cell
import ./clods { Clod, grains_in }
import ./dice { Dice }
import ./grid { Grid, Line }
import ./necks
import ./survey { Stack, Survey }

// Only this many cells of a beam's depth add to its strength. The rest is just weight.
pub const deepest_beam = 8

// The halves of an arch lean on each other, so it carries this many times what a ledge does.
const arch_advantage = 3

// Where a stack hangs from its neighbors, or one cell of a neck. `strain` is the bending that it
// bears, as a percentage of what would crack it. A neck goes on for more cells to each side.
pub data Joint {
  x: Line,
  bottom: Line,
  top: Line,
  strain: Int,
  more_on_left: Size = 0,
  more_on_right: Size = 0,
}

// What a stack has to pass on toward the ground. `weight` is in grains, and `bending` is the sum of
// each grain's distance from the joint.
data Burden { weight: Int = 0, bending: Int = 0, is_in_arch: Bool = false }

// One cell's hold on the cell beside it, which is part of the stack `support`.
data Grip { y: Line, is_on_left: Bool, support: Size, bond: cell.Bond }

// The bending that a joint of this many cells can bear.
pub fn strength(bond: cell.Bond, depth: Size, is_in_arch: Bool) -> Int {
  beam = min(depth, deepest_beam)
  bond * beam * beam * (if is_in_arch { arch_advantage } else { 1 })
}

pub proof fn better_sand_bears_more(
  weaker: cell.Bond,
  stronger: cell.Bond,
  depth: Size,
  is_in_arch: Bool,
) {
  claim strength(0, depth, is_in_arch) == 0
  claim if weaker < stronger and depth > 0 {
    strength(weaker, depth, is_in_arch) < strength(stronger, depth, is_in_arch)
  }
}

pub fn joints(sand: Grid, ground: Survey) -> List<Joint> {
  var burdens = List.filled(ground.stacks.size, Burden {}), found = List<Joint>()
  for position, stack in reverse ground.stacks {
    if stack.bottom == 0 { continue }
    grips = grips_of(sand, ground, position)
    weight = burdens[position].weight + weight_of(sand, stack)
    bending = burdens[position].bending + weight
    is_in_arch = burdens[position].is_in_arch or is_keystone(grips)
    for grip in grips {
      edit passed = burdens[grip.support]
      passed.weight += weight / grips.size
      passed.bending += bending / grips.size
      passed.is_in_arch = passed.is_in_arch or is_in_arch
    }

    limit = strength(grips.sum(grip => grip.bond) / grips.size, grips.size, is_in_arch)
    strain = bending * 100 / max(limit, 1)
    found.push(Joint { x: stack.x, bottom: grips[0].y, top: grips[grips.size - 1].y, strain })
  }

  found + necks.joints(sand, ground)
}

// A stack's holds on the stacks that the survey reached before it, from the bottom up.
fn grips_of(sand: Grid, ground: Survey, position: Size) -> List<Grip> {
  stack = ground.stacks[position]
  var grips = List<Grip>()
  for y in stack.bottom..=stack.top {
    for side in [stack.x - 1, stack.x + 1] {
      if ground.owner(side, y) is some(support) and support < position {
        bond = min(sand.at(stack.x, y).bond(), sand.at(side, y).bond())
        grips.push(Grip { y, is_on_left: side < stack.x, support, bond })
      }
    }
  }

  grips
}

fn is_keystone(grips: [Grip]) -> Bool {
  grips.any(grip => grip.is_on_left) and grips.any(grip => not grip.is_on_left)
}

// Quartz is two and a half times as dense as water.
const drops_per_grain = cell.grain_volume * 5 / 2

pub fn weight_of(sand: Grid, stack: Stack) -> Int {
  var weight = 0
  for y in stack.bottom..=stack.top {
    weight += sand.at(stack.x, y).grains + sand.at(stack.x, y).water / drops_per_grain
  }

  weight
}

// The joint that gives way first, if any is strained past its strength.
pub fn failing(all: [Joint]) -> Joint? {
  claim (result is none) == (every joint in all { joint.strain <= 100 })

  worst = try all.max_by(joint => joint.strain)
  if worst.strain > 100 { worst } else { none }
}

// Opens a ragged crack up a joint. The sand that was in the crack falls out of it.
pub fn crack(edit sand: Grid, edit falling: List<Clod>, edit dice: Dice, joint: Joint) {
  claim grains_in(sand, falling) == old grains_in(sand, falling)

  var x = joint.x
  for y in joint.bottom..=joint.top {
    drift = vec2(dice.between(-0.1, 0.1), dice.between(-0.1, 0.1))
    clods.knock_loose(edit sand, edit falling, x, y, cell.packed_grains, drift)
    if dice.one_in(2) {
      x = (x + Int(dice.below(3)) - 1).clamp(joint.x - 2, joint.x + 2)
    }
  }
}
