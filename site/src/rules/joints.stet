// The places where sand is strained, and how the worst one cracks. overhangs.stet finds those in
// ledges and arches, and necks.stet those in necks.
import shading { vec2 }
import ./cell
import ./clods { Clod, grains_in }
import ./dice { Dice }
import ./grid { Grid, Line }
import ./necks { Neck }
import ./overhangs
import ./proofs/necks_spec
import ./proofs/overhangs_spec
import ./survey { Survey }

// Where a stack hangs from its neighbors, or one cell of a neck. `strain` is the bending that it
// bears, as a percentage of what would crack it. A neck goes on for more cells to each side.
pub data Joint {
  x: Line,
  bottom: Line,
  top: Line,
  strain: Int,
  more_on_left: Size = 0,
  more_on_right: Size = 0,
}

// Whether no ledge, arch or neck is strained past its strength.
pub spec fn all_hold(sand: Grid, ground: Survey) -> Bool {
  (every position in 0..ground.stacks.size {
    if overhangs_spec.is_overhang(ground, position) {
      overhangs_spec.strain(sand, ground, position) <= 100
    }
  })
    and every neck: Neck {
      every x: Line {
        every y: Line {
          if necks_spec.is_neck(ground, neck) and neck.has(x, y) {
            necks_spec.strain(sand, ground, neck, x, y) <= 100
          }
        }
      }
    }
}

// Whether a joint is in a ledge, an arch or a neck, and has the strain that's due there.
pub spec fn Joint.is_true_of(self, sand: Grid, ground: Survey) -> Bool {
  (any position in 0..ground.stacks.size { @is_of_beam(sand, ground, position) })
    or any neck: Neck { neck.has_joint(sand, ground, self) }
}

pub fn find(sand: Grid, ground: Survey) -> List<Joint> {
  proved require ground.is_true_of(sand) and ground.has_whole_stacks(sand)
  claim (every joint in result { joint.strain <= 100 }) == all_hold(sand, ground)
  claim every joint in result { joint.is_true_of(sand, ground) }

  overhangs.joints(sand, ground) + necks.joints(sand, ground)
}

pub proof fn Joint.starts_in_solid_sand(self, sand: Grid, ground: Survey) {
  require ground.is_true_of(sand) and @is_true_of(sand, ground)
  claim @bottom <= @top and sand.has(@x, @bottom) and sand.is_solid(@x, @bottom)

  prove every neck: Neck {
    if neck.has_joint(sand, ground, self) { ground.owner(@x, @bottom) is not none }
  } by {
    prove necks_spec.is_row_of(ground, neck.left, neck.columns, @bottom)
  }
}

// Whether this joint is where the stack at `position` hangs, and has that stack's strain.
pub spec fn Joint.is_of_beam(self, sand: Grid, ground: Survey, position: Int) -> Bool {
  overhangs_spec.is_overhang(ground, position)
    and ground.stacks[position].has(@x, @bottom)
    and ground.stacks[position].has(@x, @top)
    and @bottom <= @top
    and @strain == overhangs_spec.strain(sand, ground, position)
}

// The joint that gives way first, if any is strained past its strength.
pub fn failing(all: [Joint]) -> Joint? {
  claim (result is none) == (every joint in all { joint.strain <= 100 })
  claim if result is some(worst) {
    all.has(worst) and every joint in all { joint.strain <= worst.strain }
  }

  worst = try all.max_by(joint => joint.strain)
  if worst.strain > 100 { worst } else { none }
}

// Whether the only cells to have changed are in a joint's rows, and within two columns of it.
pub spec fn Joint.is_all_that_differs(self, after: Grid, before: Grid) -> Bool {
  after.width == before.width and every i, each in after.cells {
    each == before.cells[i]
      or ((i / grid.height - @x).abs() <= 2 and @bottom <= i % grid.height <= @top)
  }
}

// Opens a ragged crack up a joint. The sand that was in the crack falls out of it.
pub fn crack(edit sand: Grid, edit falling: List<Clod>, edit dice: Dice, joint: Joint) {
  claim grains_in(sand, falling) == old grains_in(sand, falling)
  claim sand.width == old sand.width
  claim if joint.bottom <= joint.top and sand.has(joint.x, joint.bottom) {
    sand.at(joint.x, joint.bottom).grains == 0
  }

  claim joint.is_all_that_differs(sand, old sand)

  var x = joint.x
  for y in joint.bottom..=joint.top {
    invariant grains_in(sand, falling) == old grains_in(sand, falling)
    invariant (x - joint.x).abs() <= 2 and joint.is_all_that_differs(sand, old sand)
    invariant if y == joint.bottom {
      x == joint.x
    } else if sand.has(joint.x, joint.bottom) {
      sand.at(joint.x, joint.bottom).grains == 0
    }

    drift = vec2(dice.between(-0.1, 0.1), dice.between(-0.1, 0.1))
    clods.knock_loose(edit sand, edit falling, x, y, cell.packed_grains, drift)
    if dice.one_in(2) {
      x = (x + Int(dice.below(3)) - 1).clamp(joint.x - 2, joint.x + 2)
    }
  }
}
