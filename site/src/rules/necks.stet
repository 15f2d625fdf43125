// Works out whether each neck can carry what leans from it. A neck is any thin place in an upright
// piece of sand. What's under it only decides whether it stands on anything, so that it's strained
// alike on the beach, over a window or on a bridge.
import ./grid { Grid, Line }
import ./overhangs { Joint, deepest_beam, strength, weight_of }
import ./survey { Stack, Survey }

// Rows of sand that have open air at both ends, and are narrower than the deepest beam. `columns`
// has the positions of the stacks that run through them, from left to right.
data Neck { left: Line, bottom: Line, top: Line, columns: List<Size> }

// Where the stack at `position` touches one of a neck's columns, either above the neck or below it.
data Branch { position: Size, x: Line, is_above: Bool }

// The positions of stacks that are joined to each other without a neck's columns. If something else
// holds them up, it lists only those that were met in finding that out.
data Piece { stacks: Set<Size>, is_held: Bool }

// Each strained cell of a neck is a joint. An overloaded neck loses one of them at a time, and so
// grows thinner still, until it snaps.
pub fn joints(sand: Grid, ground: Survey) -> List<Joint> {
  var found = List<Joint>()
  for neck in all_necks(ground) {
    branches = neck.branches(ground)
    if not branches.any(branch => branch.is_above) { continue }
    bendings = neck.bendings(sand, ground, branches)
    if bendings.all(bending => bending == 0) or not neck.is_standing(ground, branches) { continue }
    for across, bending in bendings {
      x = neck.left + across
      (more_on_left, more_on_right) = (across, neck.columns.size - 1 - across)
      for y in neck.bottom..=neck.top {
        strain = bending * 100 / max(strength(sand.at(x, y).bond(), neck.columns.size, false), 1)
        if strain > 0 {
          found.push(Joint { x, bottom: y, top: y, strain, more_on_left, more_on_right })
        }
      }
    }
  }

  found
}

fn all_necks(ground: Survey) -> List<Neck> {
  var necks = List<Neck>()
  for stack in ground.stacks {
    var y = stack.bottom
    while y <= stack.top {
      // Most of the beach is skipped here, a stack at a time.
      if ground.owner(stack.x - 1, y) is some(beside) {
        y = ground.stacks[beside].top
      } else if thin_width(ground, stack.x, y) is some(width) {
        columns = List.filled_by(width, across => {
          ground.owner(stack.x + across, y) else panic("sand beside a stack is in a stack")
        })

        var neck = Neck { left: stack.x, bottom: y, top: y, columns }
        while neck.top < stack.top and thin_width(ground, stack.x, neck.top + 1) == width {
          neck.top += 1
        }

        y = neck.top
        necks.push(neck)
      }

      y += 1
    }
  }

  necks
}

// How wide the sand is, if this solid cell is at the left end of a row that's thin enough to snap.
// The ends of the beach hold nothing up, so they count as open air.
fn thin_width(ground: Survey, x: Line, y: Line) -> Size? {
  if ground.owner(x - 1, y) is not none { return none }
  for width in 1..deepest_beam {
    if ground.owner(x + width, y) is none { return width }
  }

  none
}

// These are in order from left to right.
fn Neck.branches(self, ground: Survey) -> List<Branch> {
  var branches = List<Branch>()
  for across, column in @columns {
    for position in ground.neighbors(column) {
      if @columns.has(position) { continue }
      is_above = ground.stacks[position].bottom > @top
      branches.push(Branch { position, x: @left + across, is_above })
    }
  }

  branches
}

// Whether it's held up from below. One that only dangles from a ledge doesn't carry that ledge.
fn Neck.is_standing(self, ground: Survey, branches: [Branch]) -> Bool {
  @columns.any(column => ground.stacks[column].bottom == 0)
    or branches.any(branch => not branch.is_above and @piece_from(ground, branch, Set()).is_held)
}

// How much each column is bent by the pieces that hang from the neck and from nothing else. So an
// arch doesn't bend its piers. Each stack of a piece bends the nearest place where that's held.
fn Neck.bendings(self, sand: Grid, ground: Survey, branches: [Branch]) -> List<Int> {
  var bendings = List.filled(@columns.size, 0)

  // A piece that's also joined on below the neck doesn't hang from it. Nor does one that runs into
  // an earlier piece, since the search of that one can only have stopped short because it's held.
  var met = Set.of(branches.filter(each => not each.is_above).map(each => each.position))
  for branch in branches {
    if met.has(branch.position) { continue }
    piece = @piece_from(ground, branch, met)
    met.add_all(piece.stacks)
    if piece.is_held { continue }
    holds = branches.filter(other => piece.stacks.has(other.position))
    for position in piece.stacks {
      stack = ground.stacks[position]
      held_at = stack.x.clamp(holds[0].x, holds[holds.size - 1].x)
      bendings[held_at - @left] += weight_of(sand, stack) * (stack.x - held_at).abs()
    }
  }

  bendings
}

// It's held if it leads to the bedrock, or to one of `supports`.
fn Neck.piece_from(self, ground: Survey, branch: Branch, supports: Set<Size>) -> Piece {
  var stacks = Set.of([branch.position]), next: Size = 0
  while next < stacks.size {
    position = stacks.key_at(next)

    // The survey can't have come through the columns to a stack that it reached before them.
    is_grounded = ground.stacks[position].bottom == 0 or @columns.all(column => position < column)
    if is_grounded or supports.has(position) { return Piece { stacks, is_held: true } }
    for neighbor in ground.neighbors(position) {
      if not @columns.has(neighbor) { stacks.add(neighbor) }
    }

    next += 1
  }

  Piece { stacks, is_held: false }
}
