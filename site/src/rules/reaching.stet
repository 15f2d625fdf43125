// What it means for sand to reach out beyond a leg. This file is only for proofs.
import ./beams
import ./grid { Grid }
import ./legs { Corner }
import ./survey { Survey }

pub spec fn is_corner(ground: Survey, corner: Corner) -> Bool {
  ground.owner(corner.x, corner.y) == corner.column
}

// Whether a stack is just beyond the corner, clear of the leg, and part of what the leg carries.
pub spec fn juts_out(ground: Survey, corner: Corner, position: Size) -> Bool {
  position < ground.stacks.size
    and ground.stacks[position].x == corner.outer_x()
    and corner.clearance(ground.stacks[position]) > 0
    and corner.load_side().joins(ground, position, corner.column)
}

// Whether a stack is on the bedrock, or comes back past the corner on the side that holds the leg.
pub spec fn is_footing(ground: Survey, corner: Corner, position: Size) -> Bool {
  ground.is_on_bedrock(position) or any other: Size {
    ground.are_touching(position, other)
      and ground.stacks[other].x == corner.x
      and ground.stacks[position].x == corner.outer_x()
      and corner.clearance(ground.stacks[position]) <= 0
  }
}

// Whether a stack juts out, and leads to a support that's farther out than the leg.
pub spec fn is_span(ground: Survey, corner: Corner, position: Size) -> Bool {
  juts_out(ground, corner, position) and any foot: Size {
    corner.beyond().joins(ground, position, foot) and is_footing(ground, corner, foot)
  }
}

// Whether a stack juts out nearer to the leg than any span does.
pub spec fn is_unspanned(ground: Survey, corner: Corner, position: Size) -> Bool {
  juts_out(ground, corner, position) and every span in 0..ground.stacks.size {
    if is_span(ground, corner, span) {
      corner.clearance(ground.stacks[span]) > corner.clearance(ground.stacks[position])
    }
  }
}

// Whether the leg is the outermost support that holds a stack, and the stack is beyond it.
pub spec fn leans_beyond(ground: Survey, corner: Corner, position: Size) -> Bool {
  any root: Size {
    is_unspanned(ground, corner, root) and corner.beyond().joins(ground, root, position)
  }
}

pub proof fn heavier_sand_bends_more(worse: Grid, better: Grid, ground: Survey, corner: Corner) {
  require beams.is_no_better(worse, better)
  claim bending(worse, ground, corner) >= bending(better, ground, corner)

  sum_le(
    range_list(0, ground.stacks.size),
    each => if leans_beyond(ground, corner, Size(each)) {
      beams.moment(better, ground, each, corner.x)
    } else {
      0
    },
    each => if leans_beyond(ground, corner, Size(each)) {
      beams.moment(worse, ground, each, corner.x)
    } else {
      0
    },
  )
}

pub spec fn bending(sand: Grid, ground: Survey, corner: Corner) -> Int {
  claim result >= 0

  range_list(0, ground.stacks.size).sum(each => if leans_beyond(ground, corner, Size(each)) {
    beams.moment(sand, ground, each, corner.x)
  } else {
    0
  })
}
