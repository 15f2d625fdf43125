// Works out whether each neck can carry what leans from it. A neck is any thin place in an upright
// piece of sand. What's under it only decides whether it stands or dangles, so that it's strained
// alike on the beach, over a window or on a bridge.
import ./grid { Grid, Line }
import ./joints { Joint }
import ./legs { Corner }
import ./mechanics { deepest_beam, strength, weight_of }
import ./pieces { Piece, Side, Zone }
import ./proofs/necks_spec { hangs, is_branch, is_held_at, is_neck, is_root, torque }
import ./proofs/paths { are_joined, has_another_way }
import ./survey { Stack, Survey }

part proofs/necks_loops

// Rows of sand that have open air at both ends, and are narrower than the deepest beam. `columns`
// has the positions of the stacks that run through them, from left to right. A slanted neck is one
// row, at one end of which the open air is `rise` rows higher, as between cuts that aren't level.
pub data Neck { left: Line, bottom: Line, top: Line, columns: List<Size>, rise: Rise = 0 }

pub type Rise = Int where 0 <= it < deepest_beam

fn Neck.width(self) -> Size { @columns.size + max(@rise - 1, 0) }

// Where the stack at `position` touches one of a neck's columns, either above the neck or below it.
data Branch { position: Size, x: Line, is_above: Bool }

pub spec fn Neck.has(self, x: Int, y: Int) -> Bool {
  @left <= x < @left + @columns.size and @bottom <= y <= @top
}

// Whether a joint is one cell of this neck, and has that cell's strain.
pub spec fn Neck.has_joint(self, sand: Grid, ground: Survey, joint: Joint) -> Bool {
  is_neck(ground, self)
    and @has(joint.x, joint.bottom)
    and joint.top == joint.bottom
    and joint.strain == necks_spec.strain(sand, ground, self, joint.x, joint.bottom)
}

// Whether each of its cells is among these joints, unless that has no strain.
pub spec fn Neck.is_among(self, sand: Grid, ground: Survey, found: [Joint]) -> Bool {
  every x: Line {
    every y: Line {
      if @has(x, y) and necks_spec.strain(sand, ground, self, x, y) > 0 {
        any joint in found {
          joint.x == x and joint.bottom == y and @has_joint(sand, ground, joint)
        }
      }
    }
  }
}

// Each strained cell of a neck is a joint. An overloaded neck loses one of them at a time, and so
// grows thinner still, until it snaps.
pub fn joints(sand: Grid, ground: Survey) -> List<Joint> {
  proved require ground.is_true_of(sand) and ground.has_whole_stacks(sand)
  claim every neck: Neck {
    if is_neck(ground, neck) { neck.is_among(sand, ground, result) }
  }

  claim every joint in result {
    any neck: Neck { neck.has_joint(sand, ground, joint) }
  }

  var found = List<Joint>()
  necks = level_necks(sand, ground) + slanted_necks(ground)
  for at, neck in necks {
    invariant every done in necks[..at] { done.is_among(sand, ground, found) }

    found.append(neck.joints(sand, ground))
  }

  prove every neck: Neck {
    if is_neck(ground, neck) { neck.is_among(sand, ground, found) }
  } by {
    if neck.rise == 0 { neck.is_covered(ground, necks) }
  }

  found
}

fn Neck.joints(self, sand: Grid, ground: Survey) -> List<Joint> {
  proved require is_neck(ground, self)
  claim @is_among(sand, ground, result)
  claim every joint in result { @has_joint(sand, ground, joint) }

  var found = List<Joint>()
  branches = @branches(ground)
  is_standing = @is_standing(ground, branches)
  roots = @roots(ground, branches, is_standing)
  if @rise > 0 and @is_bypassed(ground, branches, roots) { return found }
  alone = @bendings(sand, ground, branches, roots)
  as_leg = @leg_bendings(sand, ground, branches, is_standing)
  bendings = List.filled_by(@columns.size, across => max(alone[across], as_leg[across]))
  if bendings.all(bending => bending == 0) { return found }
  for across, bending in bendings {
    invariant every joint in found { @has_joint(sand, ground, joint) }
    invariant @is_among_before(sand, ground, found, @left + across, @bottom)

    x = @left + across
    (more_on_left, more_on_right) = (across, @columns.size - 1 - across)
    for y in @bottom..=@top {
      invariant @is_among_before(sand, ground, found, x, y)

      strain = bending * 100 / max(strength(sand.at(x, y).bond(), @width(), false), 1)
      if strain > 0 {
        found.push(Joint { x, bottom: y, top: y, strain, more_on_left, more_on_right })
      }
    }
  }

  found
}

fn level_necks(sand: Grid, ground: Survey) -> List<Neck> {
  proved require ground.is_true_of(sand) and ground.has_whole_stacks(sand)
  claim every neck in result { is_neck(ground, neck) and neck.rise == 0 }
  claim every stack in ground.stacks {
    every y in stack.bottom..=stack.top { covers(ground, result, stack.x, y) }
  }

  var necks = List<Neck>()
  for at, stack in ground.stacks {
    var y = stack.bottom
    while y <= stack.top {
      invariant y >= stack.bottom
      invariant y > stack.top or is_first_row(ground, stack, y)
      invariant every done in ground.stacks[..at] {
        every row in done.bottom..=done.top { covers(ground, necks, done.x, row) }
      }

      invariant every row in stack.bottom..y { covers(ground, necks, stack.x, row) }

      // Most of the beach is skipped here, a stack at a time.
      if ground.owner(stack.x - 1, y) is some(beside) {
        y = ground.stacks[beside].top
      } else if thin_width(ground, stack.x, y) is some(width) {
        neck = neck_from(sand, ground, stack, y, width)
        y = neck.top
        necks.push(neck)
      }

      y += 1
    }
  }

  necks
}

// A thin row, and those over it that are just as wide.
fn neck_from(sand: Grid, ground: Survey, stack: Stack, y: Line, width: Size) -> Neck {
  proved require ground.is_true_of(sand) and ground.has_whole_stacks(sand)
  proved require ground.stacks.has(stack) and stack.bottom <= y <= stack.top
  proved require thin_width(ground, stack.x, y) == width and is_first_row(ground, stack, y)
  claim is_neck(ground, result) and result.left == stack.x and result.bottom == y
  claim result.rise == 0
  claim result.top >= stack.top or is_first_row(ground, stack, result.top + 1)

  columns = List.filled_by(width, across => {
    ground.owner(stack.x + across, y) else panic("sand beside a stack is in a stack")
  })

  var neck = Neck { left: stack.x, bottom: y, top: y, columns }
  while neck.top < stack.top and thin_width(ground, stack.x, neck.top + 1) == width {
    neck.top += 1
  }

  neck
}

// How wide the sand is, if this solid cell is at the left end of a row that's thin enough to snap.
// The ends of the beach hold nothing up, so they count as open air.
fn thin_width(ground: Survey, x: Line, y: Line) -> Size? {
  require 0 <= x < grid.max_width
  claim never panics

  if ground.owner(x - 1, y) is not none { return none }
  for width in 1..deepest_beam {
    if ground.owner(x + width, y) is none { return width }
  }

  none
}

fn slanted_necks(ground: Survey) -> List<Neck> {
  claim every neck in result { is_neck(ground, neck) }
  claim every neck: Neck {
    if is_neck(ground, neck) and neck.rise > 0 { result.has(neck) }
  }

  var necks = List<Neck>()
  for at, stack in ground.stacks {
    invariant has_slanted_before(ground, necks, at, 0)

    for y in stack.bottom..=stack.top {
      invariant has_slanted_before(ground, necks, at, y)

      if gap_beside(ground, stack, stack.x - 1, y) is some(rise) {
        necks.append(slanted_necks_from(ground, stack.x, y, rise))
      }
    }
  }

  necks
}

// Those that start at this cell, which has open air `left_rise` rows up on its left.
fn slanted_necks_from(ground: Survey, left: Line, y: Line, left_rise: Rise) -> List<Neck> {
  proved require 0 <= left < grid.max_width
  proved require ground.owner(left, y) is some(first)
    and gap_beside(ground, ground.stacks[first], left - 1, y) == left_rise
  claim every neck in result { is_neck(ground, neck) }
  claim every neck: Neck {
    if neck.is_slanted_from(ground, left, y) { result.has(neck) }
  }

  var necks = List<Neck>(), columns = List<Size>()
  for x in left..left + deepest_beam - 1 {
    invariant columns.size == x - left
    invariant every across, column in columns { ground.owner(left + across, y) == column }
    invariant every neck: Neck {
      if neck.is_slanted_from(ground, left, y) and neck.columns.size <= columns.size {
        necks.has(neck)
      }
    }

    column = ground.owner(x, y) else break
    columns.push(column)
    right_rise = gap_beside(ground, ground.stacks[column], x + 1, y) else continue
    neck = Neck { left, bottom: y, top: y, columns, rise: max(left_rise, right_rise) }
    if (left_rise == 0) != (right_rise == 0) and neck.width() < deepest_beam { necks.push(neck) }
  }

  necks
}

// How many rows up from y the stack has open air beside it in column x, if that's only a few.
fn gap_beside(ground: Survey, stack: Stack, x: Line, y: Line) -> Rise? {
  beside = ground.owner(x, y) else return 0
  top = ground.stacks[beside].top
  if top < stack.top { Rise.of(top + 1 - y) } else { none }
}

fn Neck.branches(self, ground: Survey) -> List<Branch> {
  claim @has_just(ground, result)

  var branches = List<Branch>()
  for across, column in @columns {
    invariant every done in 0..across {
      every position: Size {
        if is_branch(ground, self, position, done) {
          any branch in branches { branch.position == position and branch.x == @left + done }
        }
      }
    }

    neighbors = ground.neighbors(column)
    for at, position in neighbors {
      invariant every branch in branches {
        @has_branch(ground, branch) and branch.x <= @left + across
      }

      invariant every done in 0..=across {
        every other: Size {
          if is_branch(ground, self, other, done)
              and (done < across or neighbors[..at].has(other)) {
            any branch in branches { branch.position == other and branch.x == @left + done }
          }
        }
      }

      if @columns.has(position) { continue }
      is_above = ground.stacks[position].bottom > @top
      branches.push(Branch { position, x: @left + across, is_above })
    }
  }

  branches
}

// Whether it's held up from below. One that only dangles from a ledge doesn't carry that ledge.
fn Neck.is_standing(self, ground: Survey, branches: [Branch]) -> Bool {
  proved require is_neck(ground, self) and @has_just(ground, branches)
  claim result == necks_spec.is_standing(ground, self)

  if @columns.any(column => ground.stacks[column].bottom == 0) { return true }
  if @rise == 0 and @is_slung(ground) { return false }
  for at, branch in branches {
    invariant every done in branches[..at] {
      done.is_above or not has_another_way(ground, @columns, done.position)
    }

    if not branch.is_above and @piece_from(ground, branch, Set()).is_held { return true }
  }

  false
}

// Whether the sand under it hangs from the sand over it, however many necks there are between them.
fn Neck.is_slung(self, ground: Survey) -> Bool {
  proved require is_neck(ground, self)
  claim result == necks_spec.is_slung(ground, self)

  under = Zone.below(@bottom).piece(ground, @columns[0], each => ground.is_on_bedrock(each))
  if under.is_held { return false }
  Zone.above(@top)
    .piece(ground, @columns[0], each => under.stacks.all(lower => each < lower)).is_held
}

// The branches on the side that holds it up.
fn Neck.roots(self, ground: Survey, branches: [Branch], is_standing: Bool) -> Set<Size> {
  proved require @has_just(ground, branches) and is_standing == necks_spec.is_standing(ground, self)
  claim every each: Size { result.has(each) == is_root(ground, self, each) }

  Set.of(branches.filter(each => each.is_above != is_standing).map(each => each.position))
}

fn Neck.is_bypassed(self, ground: Survey, branches: [Branch], roots: Set<Size>) -> Bool {
  proved require @has_just(ground, branches)
  proved require every each: Size { roots.has(each) == is_root(ground, self, each) }
  claim result == necks_spec.is_bypassed(ground, self)

  branches.any(each => not roots.has(each.position) and @piece_from(ground, each, roots).is_held)
}

// How much each column is bent by what leans out beyond a level neck, whatever holds that up from
// behind. On each side, that bends the outermost column that has any load on it.
fn Neck.leg_bendings(
  self,
  sand: Grid,
  ground: Survey,
  branches: [Branch],
  is_standing: Bool,
) -> List<Int> {
  proved require is_neck(ground, self) and @has_just(ground, branches)
  proved require is_standing == necks_spec.is_standing(ground, self)
  claim result.size == @columns.size
  claim every across, bending in result {
    bending == necks_spec.leg_bending(sand, ground, self, across)
  }

  var bendings = List.filled(@columns.size, 0)
  loads = branches.filter(each => each.is_above == is_standing)
  if @rise > 0 or loads.is_empty() { return bendings }
  (first, last) = (loads[0].x - @left, loads[loads.size - 1].x - @left)
  prove every load in loads { first <= load.x - @left <= last }
  prove necks_spec.is_loaded(ground, self, first) and necks_spec.is_loaded(ground, self, last)
  prove every across in 0..@columns.size {
    if necks_spec.is_loaded(ground, self, across) { first <= across <= last }
  }

  bendings[first] += @corner(first, :left, is_standing).bending(sand, ground)
  bendings[last] += @corner(last, :right, is_standing).bending(sand, ground)
  bendings
}

pub fn Neck.corner(self, across: Int, side: Side, is_standing: Bool) -> Corner {
  require 0 <= across < @columns.size

  y = if is_standing { @top } else { @bottom }
  Corner { x: @left + across, y, column: @columns[across], side, is_standing }
}

// How much each column is bent by the pieces that hang from the neck and from nothing else. So an
// arch doesn't bend its piers. Each stack of a piece bends the nearest place where that's held.
fn Neck.bendings(
  self,
  sand: Grid,
  ground: Survey,
  branches: [Branch],
  roots: Set<Size>,
) -> List<Int> {
  proved require @has_just(ground, branches)
  proved require every each: Size { roots.has(each) == is_root(ground, self, each) }
  claim result.size == @columns.size
  claim every across, bending in result {
    bending == necks_spec.bending(sand, ground, self, across)
  }

  var bendings = List.filled(@columns.size, 0)

  // A piece that's also joined to a root doesn't hang from the neck. Nor does one that runs into an
  // earlier piece, since the search of that one can only have stopped short because it's held.
  var met = copy roots

  // The stacks whose weight has been added so far.
  spec var counted = List<Size>()
  for at, branch in branches {
    invariant bendings.size == @columns.size
    invariant every across, bending in bendings {
      bending == counted.sum(each => torque(sand, ground, self, each, across))
    }

    invariant every done in branches[..at] { met.has(done.position) }
    invariant counted.all_distinct(each => each)
    invariant @has_met(ground, met, counted)

    if met.has(branch.position) { continue }
    piece = @piece_from(ground, branch, met)
    proof @meets_piece(ground, met, counted, branch.position)
    met.add_all(piece.stacks)
    if piece.is_held {
      prove @has_met(ground, met, counted)
      continue
    }

    holds = branches.filter(other => piece.stacks.has(other.position))
    (first, last) = (holds[0].x, holds[holds.size - 1].x)
    prove every hold in holds { first <= hold.x <= last }
    prove @is_held_between(ground, branch.position, first - @left, last - @left)
    @bend(edit bendings, sand, ground, piece.stacks, first, last)
    spec counted = counted + piece.stacks.keys()
  }

  prove every across in 0..@columns.size {
    counted.sum(each => torque(sand, ground, self, each, across))
      == necks_spec.bending(sand, ground, self, across)
  } by {
    prove every position in 0..ground.stacks.size {
      if hangs(ground, self, position) and is_held_at(ground, self, position, across) {
        counted.has(position)
      }
    } by {
      @misses_nothing(ground, branches, met, counted, position, across)
    }

    necks_spec.adds_up(sand, ground, self, counted, across)
  }

  bendings
}

fn Neck.bend(
  self,
  edit bendings: List<Int>,
  sand: Grid,
  ground: Survey,
  piece: Set<Size>,
  first: Line,
  last: Line,
) {
  proved require every position in piece {
    @is_held_between(ground, position, first - @left, last - @left)
  }

  proved require bendings.size == @columns.size
  claim bendings.size == old bendings.size
  claim every across, bending in bendings {
    bending
      == (old bendings)[across] + piece.keys().sum(each => torque(sand, ground, self, each, across))
  }

  for at in 0..piece.size {
    invariant every across, bending in bendings {
      bending
        == (old bendings)[across]
          + piece.keys()[..at].sum(each => torque(sand, ground, self, each, across))
    }

    position = piece.key_at(at)
    stack = ground.stacks[position]
    held_at = stack.x.clamp(first, last)
    prove every across in 0..@columns.size {
      necks_spec.lever(ground, self, position, across)
        == if across == held_at - @left { (stack.x - held_at).abs() } else { 0 }
    }

    bendings[held_at - @left] += weight_of(sand, stack) * (stack.x - held_at).abs()
  }
}

// What's joined to a branch without the columns. It's held if it leads to the bedrock, or to one of
// `supports`.
fn Neck.piece_from(self, ground: Survey, branch: Branch, supports: Set<Size>) -> Piece {
  proved require paths.is_left(ground, @columns, branch.position)
  claim result.stacks.has(branch.position)
  claim every each: Size {
    if result.stacks.has(each) { are_joined(ground, @columns, branch.position, each) }
  }

  claim result.is_held
    == (has_another_way(ground, @columns, branch.position) or any each: Size {
      supports.has(each) and are_joined(ground, @columns, branch.position, each)
    })

  claim result.is_held or every each: Size {
    result.stacks.has(each) == are_joined(ground, @columns, branch.position, each)
  }

  prove every each: Size {
    if are_joined(ground, @columns, branch.position, each)
        and @columns.all(column => each < column) {
      has_another_way(ground, @columns, branch.position)
    }
  } by {
    paths.joined_alike(ground, @columns, branch.position, each)
    paths.earlier_stacks_have_another_way(ground, @columns, each)
  }

  // The survey can't have come through the columns to a stack that it reached before them.
  Zone.all_but(@columns).piece(ground, branch.position, each => {
    ground.is_on_bedrock(each) or @columns.all(column => each < column) or supports.has(each)
  })
}
