// Works out the strain on each ledge and arch. An overhang is treated as a beam that's made of
// stacks, each of which hangs by its side from the stacks that are nearer the ground.
import ./cell
import ./grid { Grid, Line }
import ./joints { Joint }
import ./mechanics { strength, weight_of, leverage }
import ./pieces { Piece, Side, Zone }
import ./proofs/overhangs_spec
import ./proofs/paths
import ./survey { Stack, Survey }

// What a stack has to pass on toward the ground. `weight` is in grains, and `bending` is the sum of
// each grain's distance from the joint.
data Burden { weight: Int = 0, bending: Int = 0, is_in_arch: Bool = false }

// A stack's hold on a cell beside it, which is part of the stack `support`.
pub data Grip { x: Line, y: Line, support: Size }

// What a joint can bear if its cells differ. All of them share the weakest one's bond, and what
// each has over that is shared only by those that are as good. So weak sand can't deepen a strong
// beam.
fn mixed_strength(bonds: [cell.Bond], is_in_arch: Bool) -> Int {
  claim result == overhangs_spec.bearing(bonds, cell.best_bond, is_in_arch)

  rising = bonds.sorted()
  var total = 0, shared: cell.Bond = 0
  for weaker, bond in rising {
    invariant total == overhangs_spec.bearing(bonds, shared, is_in_arch)
    invariant shared == if weaker == 0 { 0 } else { rising[weaker - 1] }

    // Just this cell and the stronger ones have more bond than has been shared so far.
    prove every level in shared + 1..=bond {
      bonds.count(each => each >= level) == rising.size - weaker
    } by {
      prove rising[weaker..].count(each => each >= level) == rising.size - weaker
    }

    proof overhangs_spec.bears_evenly(bonds, shared, bond, rising.size - weaker, is_in_arch)
    total += strength(bond - shared, rising.size - weaker, is_in_arch)
    shared = bond
  }

  proof overhangs_spec.bears_evenly(bonds, shared, cell.best_bond, 0, is_in_arch)
  total
}

pub fn joints(sand: Grid, ground: Survey) -> List<Joint> {
  proved require ground.is_true_of(sand)
  claim every position in 0..ground.stacks.size {
    if overhangs_spec.is_overhang(ground, position) {
      any joint in result { joint.is_of_beam(sand, ground, position) }
    }
  }

  claim every joint in result {
    any position in 0..ground.stacks.size { joint.is_of_beam(sand, ground, position) }
  }

  var burdens = List.filled(ground.stacks.size, Burden {}), found = List<Joint>()
  for position, stack in reverse ground.stacks {
    invariant burdens.size == ground.stacks.size
    invariant every support in 0..position {
      burdens[support].is_from(sand, ground, support, position)
    }

    invariant every done in position..ground.stacks.size {
      if overhangs_spec.is_overhang(ground, done) {
        any joint in found { joint.is_of_beam(sand, ground, done) }
      }
    }

    invariant every joint in found {
      any done in 0..ground.stacks.size { joint.is_of_beam(sand, ground, done) }
    }

    if stack.bottom == 0 { continue }
    grips = grips_of(ground, position)
    weight = burdens[position].weight + weight_of(sand, stack)
    bending = burdens[position].bending + weight
    is_in_arch = (burdens[position].is_in_arch or is_keystone(stack, grips))
      and is_between_supports(ground, position)
    prove weight == overhangs_spec.load(sand, ground, position)
    prove bending == overhangs_spec.bending(sand, ground, position)
    prove is_in_arch == overhangs_spec.is_in_arch(ground, position)
    pass_on(edit burdens, grips, Burden { weight, bending, is_in_arch })

    bonds: List<cell.Bond> =
      grips.map(grip => min(sand.at(stack.x, grip.y).bond(), sand.at(grip.x, grip.y).bond()))
    own_strain = bending * 100 / max(mixed_strength(bonds, is_in_arch), 1)
    leftward = shared_strain(sand, ground, position, grips, :left)
    rightward = shared_strain(sand, ground, position, grips, :right)
    strain = max(own_strain, max(leftward, rightward))
    prove strain == overhangs_spec.strain(sand, ground, position)
    found.push(Joint { x: stack.x, bottom: grips[0].y, top: grips[grips.size - 1].y, strain })

    prove found[found.size - 1].is_of_beam(sand, ground, position)
  }

  found
}

// Whether this is what the stacks from `first` onward have passed to the one at `support`.
spec fn Burden.is_from(self, sand: Grid, ground: Survey, support: Int, first: Size) -> Bool {
  @weight == overhangs_spec.load_from(sand, ground, support, first)
    and @bending == overhangs_spec.bending_from(sand, ground, support, first)
    and @is_in_arch == any each in first..ground.stacks.size {
      overhangs_spec.grips_on(ground, each, support) > 0 and overhangs_spec.is_in_arch(ground, each)
    }
}

// Shares a stack's burden equally among its grips.
fn pass_on(edit burdens: List<Burden>, grips: [Grip], burden: Burden) {
  claim burdens.size == old burdens.size
  claim every support, each in burdens {
    each.has_shares(
      (old burdens)[support],
      burden,
      grips.count(grip => grip.support == support),
      grips.size,
    )
  }

  for at, grip in grips {
    invariant every support, each in burdens {
      each.has_shares(
        (old burdens)[support],
        burden,
        grips[..at].count(done => done.support == support),
        grips.size,
      )
    }

    edit passed = burdens[grip.support]
    passed.weight += burden.weight / grips.size
    passed.bending += burden.bending / grips.size
    passed.is_in_arch = passed.is_in_arch or burden.is_in_arch
  }
}

spec fn Burden.has_shares(self, before: Burden, shared: Burden, shares: Int, out_of: Int) -> Bool {
  @weight == before.weight + shares * (shared.weight / max(out_of, 1))
    and @bending == before.bending + shares * (shared.bending / max(out_of, 1))
    and @is_in_arch == (before.is_in_arch or (shares > 0 and shared.is_in_arch))
}

// A stack's holds on the stacks that the survey reached before it, from the bottom up.
fn grips_of(ground: Survey, position: Size) -> List<Grip> {
  proved require overhangs_spec.is_overhang(ground, position)
  claim result == overhangs_spec.grips(ground, position)

  stack = ground.stacks[position]
  var grips = List<Grip>()
  for y in stack.bottom..=stack.top {
    for x in [stack.x - 1, stack.x + 1] {
      if ground.owner(x, y) is some(support) and support < position {
        grips.push(Grip { x, y, support })
      }
    }
  }

  grips
}

fn is_keystone(stack: Stack, grips: [Grip]) -> Bool {
  grips.any(grip => grip.x < stack.x) and grips.any(grip => grip.x > stack.x)
}

// A stack, and what's joined to it on one side. It's held if it leads down to the bedrock there.
fn reach_from(ground: Survey, position: Size, side: Side) -> Piece {
  proved require position < ground.stacks.size
  claim result.is_held == overhangs_spec.is_held_on(ground, position, side)
  claim result.is_held or every each: Size {
    result.stacks.has(each) == overhangs_spec.is_in_reach(ground, position, side, each)
  }

  if walks_to_bedrock(ground, position, side) { return Piece { stacks: Set(), is_held: true } }
  zone = Zone.from_column(ground.stacks[position].x, side)
  zone.piece(ground, position, each => ground.is_on_bedrock(each))
}

// Most lintels and bridges are found to be held just by following their undersides, with no search.
fn walks_to_bedrock(ground: Survey, start: Size, side: Side) -> Bool {
  proved require start < ground.stacks.size
  claim if result { overhangs_spec.is_held_on(ground, start, side) }

  proof paths.joins_itself(
    ground,
    Zone.from_column(ground.stacks[start].x, side).cut(ground),
    start,
  )
  var position = start
  while not ground.is_on_bedrock(position) {
    invariant overhangs_spec.is_in_reach(ground, start, side, position)

    next = ground.lowest_neighbor(position, side.step) else return false
    spec cut = Zone.from_column(ground.stacks[start].x, side).cut(ground)
    proof paths.link_joins(ground, cut, start, position, next)
    position = next
  }

  true
}

fn is_between_supports(ground: Survey, position: Size) -> Bool {
  proved require position < ground.stacks.size
  claim result == overhangs_spec.is_between_supports(ground, position)

  reach_from(ground, position, :left).is_held and reach_from(ground, position, :right).is_held
}

// The strain on a ledge that reaches out to one side, if holes split it into arms here. The arms
// bear it as one ledge, or two deep ones would be twice as strong as they were with no hole.
fn shared_strain(sand: Grid, ground: Survey, position: Size, grips: [Grip], side: Side) -> Int {
  proved require overhangs_spec.is_overhang(ground, position)
    and grips == overhangs_spec.grips(ground, position)
  claim result == overhangs_spec.shared_strain(sand, ground, position, side)

  stack = ground.stacks[position]
  behind = stack.x - side.step
  if not grips.any(grip => grip.x == behind) or not shares_column(ground, position) { return 0 }
  ledge = reach_from(ground, position, side)
  if ledge.is_held { return 0 }
  var bonds = List<cell.Bond>(), is_split = false
  for y in 0..grid.height {
    invariant bonds == overhangs_spec.root_bonds(sand, ground, position, side, y)
    invariant is_split == any done in 0..y {
      overhangs_spec.is_rooted(ground, position, side, done)
        and ground.owner(stack.x, done) != position
    }

    arm = ground.owner(stack.x, y) else continue
    if ground.owner(behind, y) is some(support) and support < arm and ledge.stacks.has(arm) {
      bonds.push(min(sand.at(stack.x, y).bond(), sand.at(behind, y).bond()))
      is_split = is_split or arm != position
    }
  }

  if not is_split { return 0 }
  prove overhangs_spec.is_arm(ground, position, side)
  bending = leverage(sand, ground, ledge.stacks, behind)
  prove bending == overhangs_spec.reach_bending(sand, ground, position, side)
  bending * 100 / max(mixed_strength(bonds, false), 1)
}

// Whether any other overhang is in a stack's column.
fn shares_column(ground: Survey, position: Size) -> Bool {
  for y in 1..grid.height {
    other = ground.owner(ground.stacks[position].x, y) else continue
    if other != position and not ground.is_on_bedrock(other) { return true }
  }

  false
}
