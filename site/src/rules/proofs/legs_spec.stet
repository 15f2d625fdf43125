// Defines the sand that reaches out beyond a leg, which legs.stet is proved to find, and shows what
// follows from that. This file is only for proofs.
import ../grid { Grid, Line }
import ../legs { Corner }
import ../necks { Neck }
import ../survey { Survey }
import ./necks_spec
import ./overhangs_spec
import ./paths

pub spec fn is_corner(ground: Survey, corner: Corner) -> Bool {
  ground.owner(corner.x, corner.y) == corner.column
}

// Whether a stack is just beyond the corner, clear of the leg, and part of what the leg carries.
pub spec fn juts_out(ground: Survey, corner: Corner, position: Size) -> Bool {
  position < ground.stacks.size
    and ground.stacks[position].x == corner.outer_x()
    and corner.clearance(ground.stacks[position]) > 0
    and corner.load_side().joins(ground, position, corner.column)
}

// Whether a stack is on the bedrock, or comes back past the corner on the side that holds the leg.
pub spec fn is_footing(ground: Survey, corner: Corner, position: Size) -> Bool {
  ground.is_on_bedrock(position) or any other: Size {
    ground.are_touching(position, other)
      and ground.stacks[other].x == corner.x
      and ground.stacks[position].x == corner.outer_x()
      and corner.clearance(ground.stacks[position]) <= 0
  }
}

// Whether a stack juts out, and leads to a support that's farther out than the leg.
pub spec fn is_span(ground: Survey, corner: Corner, position: Size) -> Bool {
  juts_out(ground, corner, position) and any foot: Size {
    corner.beyond().joins(ground, position, foot) and is_footing(ground, corner, foot)
  }
}

// Whether a stack juts out nearer to the leg than any span does.
pub spec fn is_unspanned(ground: Survey, corner: Corner, position: Size) -> Bool {
  juts_out(ground, corner, position) and every span in 0..ground.stacks.size {
    if is_span(ground, corner, span) {
      corner.clearance(ground.stacks[span]) > corner.clearance(ground.stacks[position])
    }
  }
}

// Whether the leg is the outermost support that holds a stack, and the stack is beyond it.
pub spec fn leans_beyond(ground: Survey, corner: Corner, position: Size) -> Bool {
  any root: Size {
    is_unspanned(ground, corner, root) and corner.beyond().joins(ground, root, position)
  }
}

pub proof fn heavier_sand_bends_more(worse: Grid, better: Grid, ground: Survey, corner: Corner) {
  require overhangs_spec.is_no_better(worse, better)
  claim bending(worse, ground, corner) >= bending(better, ground, corner)

  sum_le(
    range_list(0, ground.stacks.size),
    each => if leans_beyond(ground, corner, Size(each)) {
      overhangs_spec.torque(better, ground, each, corner.x)
    } else {
      0
    },
    each => if leans_beyond(ground, corner, Size(each)) {
      overhangs_spec.torque(worse, ground, each, corner.x)
    } else {
      0
    },
  )
}

pub spec fn bending(sand: Grid, ground: Survey, corner: Corner) -> Int {
  claim result >= 0

  range_list(0, ground.stacks.size).sum(each => if leans_beyond(ground, corner, Size(each)) {
    overhangs_spec.torque(sand, ground, each, corner.x)
  } else {
    0
  })
}

// ## No hole spares a leg

// Whether a corner is the outermost loaded one of a level neck, and nothing that the neck carries
// has a support farther out.
spec fn is_last_support(ground: Survey, neck: Neck, corner: Corner) -> Bool {
  necks_spec.is_neck(ground, neck)
    and neck.rise == 0
    and necks_spec.is_outermost(ground, neck, corner.x - neck.left, corner.side)
    and corner.column == neck.columns[corner.x - neck.left]
    and corner.is_standing == necks_spec.is_standing(ground, neck)
    and corner.y == (if corner.is_standing { neck.top } else { neck.bottom })
    and every position: Size { not is_span(ground, corner, position) }
}

// Any path on the side of the load will do, round any hole and across any other leg.
spec fn is_carried_beyond(ground: Survey, neck: Neck, corner: Corner, position: Size) -> Bool {
  position < ground.stacks.size
    and corner.load_side().joins(ground, corner.column, position)
    and corner.beyond().has(ground, position)
    and not neck.columns.has(position)
}

// The outermost leg is strained by the weight of all that it carries beyond it, times how far out
// that is.
pub proof fn no_hole_spares_a_leg(sand: Grid, ground: Survey, neck: Neck, corner: Corner, y: Line) {
  require is_last_support(ground, neck, corner)

  spec leverage = range_list(0, ground.stacks.size).sum(each => {
    if is_carried_beyond(ground, neck, corner, Size(each)) {
      overhangs_spec.torque(sand, ground, each, corner.x)
    } else {
      0
    }
  })

  spec limit = sand.at(corner.x, y).bond() * neck.columns.size * neck.columns.size
  claim necks_spec.strain(sand, ground, neck, corner.x, y) >= leverage * 100 / max(limit, 1)

  all_that_is_carried_leans(ground, neck, corner)
  sum_le(
    range_list(0, ground.stacks.size),
    each => if is_carried_beyond(ground, neck, corner, Size(each)) {
      overhangs_spec.torque(sand, ground, each, corner.x)
    } else {
      0
    },
    each => if leans_beyond(ground, corner, Size(each)) {
      overhangs_spec.torque(sand, ground, each, corner.x)
    } else {
      0
    },
  )

  across = corner.x - neck.left
  prove necks_spec.side_bending(sand, ground, neck, across, corner.side)
    == bending(sand, ground, corner)
  prove necks_spec.leg_bending(sand, ground, neck, across) >= leverage
}

spec fn is_accounted_for(ground: Survey, neck: Neck, corner: Corner, position: Size) -> Bool {
  position < ground.stacks.size
    and corner.load_side().joins(ground, corner.column, position)
    and if is_carried_beyond(ground, neck, corner, position) {
      leans_beyond(ground, corner, position)
    }
}

spec fn accounted_for(ground: Survey, neck: Neck, corner: Corner) -> [Size] {
  claim every each: Size {
    result.has(each) == is_accounted_for(ground, neck, corner, each)
  }

  range_list(0, ground.stacks.size)
    .filter(each => is_accounted_for(ground, neck, corner, Size(each)))
    .map(each => Size(each))
}

proof fn all_that_is_carried_leans(ground: Survey, neck: Neck, corner: Corner) {
  require is_last_support(ground, neck, corner)
  claim every each: Size {
    if is_carried_beyond(ground, neck, corner, each) { leans_beyond(ground, corner, each) }
  }

  cut = corner.load_side().cut(ground)
  prove every inside: Size {
    every next: Size {
      if is_accounted_for(ground, neck, corner, inside)
          and paths.are_linked(ground, cut, inside, next) {
        is_accounted_for(ground, neck, corner, next)
      }
    }
  } by {
    link_is_accounted_for(ground, neck, corner, inside, next)
  }

  prove necks_spec.is_row_of(ground, neck.left, neck.columns, corner.y)
  paths.joins_itself(ground, cut, corner.column)
  paths.no_path_leaves(ground, cut, accounted_for(ground, neck, corner), corner.column)
}

// A path from the leg can only get beyond it by way of a stack that juts out.
proof fn link_is_accounted_for(
  ground: Survey,
  neck: Neck,
  corner: Corner,
  inside: Size,
  next: Size,
) {
  require is_last_support(ground, neck, corner) and is_accounted_for(ground, neck, corner, inside)
  require paths.are_linked(ground, corner.load_side().cut(ground), inside, next)
  claim is_accounted_for(ground, neck, corner, next)

  cut = corner.load_side().cut(ground)
  paths.joined_alike(ground, cut, corner.column, next)
  if not is_carried_beyond(ground, neck, corner, next) { return }
  behind = corner.beyond().cut(ground)
  prove necks_spec.is_row_of(ground, neck.left, neck.columns, corner.y)
  row_has_only_columns(ground, neck, corner.y, next)
  if not corner.beyond().has(ground, inside) {
    prove is_unspanned(ground, corner, next)
    paths.joins_itself(ground, behind, next)
  } else if neck.columns.find(inside) is some(outer) {
    prove ground.stacks[inside].x == neck.left + outer
    prove necks_spec.is_branch(ground, neck, next, outer)
      and not necks_spec.is_root(ground, neck, next)

    // That column is farther out than the corner, so this case can't arise.
    prove necks_spec.is_loaded(ground, neck, outer)
  } else {
    prove every root: Size {
      if corner.beyond().joins(ground, root, inside) { corner.beyond().joins(ground, root, next) }
    } by {
      paths.link_joins(ground, behind, root, inside, next)
    }
  }
}

proof fn row_has_only_columns(ground: Survey, neck: Neck, y: Line, position: Size) {
  require necks_spec.is_neck(ground, neck)
    and necks_spec.is_row_of(ground, neck.left, neck.columns, y)
  require position < ground.stacks.size

  spec stack = ground.stacks[position]
  claim if neck.left - 1 <= stack.x <= neck.left + neck.columns.size and stack.has(stack.x, y) {
    neck.columns.has(position)
  }
}
