// Finds the stacks that are joined to each other within one part of the castle.
import ./grid { Line }
import ./proofs/paths { are_joined, are_linked }
import ./survey { Stack, Survey }

pub table Side | step: Int {
  left         | -1
  right        | 1
}

// All but some stacks, or those that reach as far as a column or a row, or any farther.
pub type Zone = all_but(List<Size>) | from_column(x: Line, toward: Side) | above(Line) | below(Line)

pub fn Zone.has(self, ground: Survey, position: Size) -> Bool {
  require position < ground.stacks.size

  match self {
    :all_but(positions) => not positions.has(position)
    :from_column(x, toward) => (ground.stacks[position].x - x) * toward.step >= 0
    :above(y) => ground.stacks[position].top >= y
    :below(y) => ground.stacks[position].bottom <= y
  }
}

// The stacks that it leaves out.
pub spec fn Zone.cut(self, ground: Survey) -> [Size] {
  claim every each in 0..ground.stacks.size { result.has(each) == not @has(ground, each) }

  if self is :all_but(positions) { return positions }
  range_list(0, ground.stacks.size).filter(each => not @has(ground, each)).map(each => Size(each))
}

pub spec fn Zone.joins(self, ground: Survey, one: Size, other: Size) -> Bool {
  are_joined(ground, @cut(ground), one, other)
}

// The positions of stacks that are joined to each other. If one of them is a support, it lists only
// those that were met in finding that out.
pub data Piece { stacks: Set<Size>, is_held: Bool }

pub fn Zone.piece(self, ground: Survey, start: Size, is_support: fn(Size) -> Bool) -> Piece {
  proved require start < ground.stacks.size and @has(ground, start)
  claim result.stacks.has(start)
  claim every each: Size {
    if result.stacks.has(each) { @joins(ground, start, each) }
  }

  claim result.is_held == any each: Size { @joins(ground, start, each) and is_support(each) }
  claim result.is_held
    or every each: Size { result.stacks.has(each) == @joins(ground, start, each) }

  spec cut = @cut(ground)
  var stacks = Set.of([start]), next: Size = 0
  while next < stacks.size {
    invariant every each: Size {
      if stacks.has(each) { are_joined(ground, cut, start, each) }
    }

    invariant every done in 0..next {
      not is_support(stacks.key_at(done)) and every each: Size {
        if are_linked(ground, cut, stacks.key_at(done), each) { stacks.has(each) }
      }
    }

    position = stacks.key_at(next)
    proof paths.joined_alike(ground, cut, start, position)
    if is_support(position) { return Piece { stacks, is_held: true } }
    prove every each: Size {
      if are_linked(ground, cut, position, each) { are_joined(ground, cut, start, each) }
    } by {
      paths.link_joins(ground, cut, start, position, each)
    }

    @add_neighbors(ground, position, edit stacks)
    next += 1
  }

  proof paths.no_path_leaves(ground, cut, stacks.keys(), start)
  Piece { stacks, is_held: false }
}

fn Zone.add_neighbors(self, ground: Survey, position: Size, edit stacks: Set<Size>) {
  proved require paths.is_left(ground, @cut(ground), position)
  claim every each: Size {
    stacks.has(each) == ((old stacks).has(each) or are_linked(ground, @cut(ground), position, each))
  }

  claim stacks.size >= old stacks.size
  claim every at in 0..old stacks.size { stacks.key_at(at) == (old stacks).key_at(at) }

  for neighbor in ground.neighbors(position) {
    if @has(ground, neighbor) { stacks.add(neighbor) }
  }
}
