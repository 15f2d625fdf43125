// Finds the sand that reaches out beyond a leg, which is a level neck that may share its load with
// others. It goes by which way the sand can get to the ground, so holes make no difference.
import ./grid { Grid, Line }
import ./mechanics { leverage }
import ./pieces { Side, Zone }
import ./proofs/legs_spec
import ./survey { Stack, Survey }

// The outermost cell of a leg on one side, at the end where its load is. That's the top of a leg
// that stands, and the bottom of one that hangs. `column` is the position of the cell's stack.
pub data Corner { x: Line, y: Line, column: Size, side: Side, is_standing: Bool }
  where 0 <= x < grid.max_width and 0 <= y < grid.height

// The first column that's beyond it.
pub fn Corner.outer_x(self) -> Line { @x + @side.step }

pub fn Corner.beyond(self) -> Zone { :from_column(@outer_x(), @side) }

pub fn Corner.load_side(self) -> Zone {
  if @is_standing { :above(@y) } else { :below(@y) }
}

// How many rows a stack is over the corner, or under it if the leg hangs.
pub fn Corner.clearance(self, stack: Stack) -> Int {
  if @is_standing { stack.bottom - @y } else { @y - stack.top }
}

// How much the leg is bent by the sand that it carries beyond this corner.
pub fn Corner.bending(self, sand: Grid, ground: Survey) -> Int {
  proved require legs_spec.is_corner(ground, self)
  claim result == legs_spec.bending(sand, ground, self)

  leverage(sand, ground, @overhang(ground), @x)
}

// Takes the pieces that jut out past the corner in turn, until one spans across to another support.
// That one, and all that's over it, is between two supports.
fn Corner.overhang(self, ground: Survey) -> Set<Size> {
  proved require legs_spec.is_corner(ground, self)
  claim every each: Size {
    result.has(each) == legs_spec.leans_beyond(ground, self, each)
  }

  var stacks = Set<Size>()
  for rows in 1..(if @is_standing { grid.height - @y } else { @y + 1 }) {
    invariant every span: Size {
      if legs_spec.is_span(ground, self, span) { @clearance(ground.stacks[span]) >= rows }
    }

    invariant every each: Size {
      stacks.has(each) == any near: Size {
        legs_spec.is_unspanned(ground, self, near)
          and @clearance(ground.stacks[near]) < rows
          and @beyond().joins(ground, near, each)
      }
    }

    root = ground.owner(@outer_x(), if @is_standing { @y + rows } else { @y - rows }) else continue
    if @clearance(ground.stacks[root]) != rows or not @carries(ground, root) { continue }
    piece = @beyond().piece(ground, root, each => @is_footing(ground, each))
    prove piece.is_held == legs_spec.is_span(ground, self, root)
    if piece.is_held { break }
    prove legs_spec.is_unspanned(ground, self, root)
    stacks.add_all(piece.stacks)
  }

  stacks
}

// Whether a stack is joined to the leg on the side of its load.
fn Corner.carries(self, ground: Survey, position: Size) -> Bool {
  proved require position < ground.stacks.size and @load_side().has(ground, position)
  claim result == @load_side().joins(ground, position, @column)

  @load_side().piece(ground, position, each => each == @column).is_held
}

// Whether a stack that's beyond the corner is on the bedrock, or is part of what the leg is held
// by.
fn Corner.is_footing(self, ground: Survey, position: Size) -> Bool {
  claim result == legs_spec.is_footing(ground, self, position)
  claim never panics

  stack = ground.stacks.get(position) else return false
  stack.bottom == 0
    or (stack.x == @outer_x()
      and @clearance(stack) <= 0
      and ground.lowest_neighbor(position, -@side.step) is not none)
}
