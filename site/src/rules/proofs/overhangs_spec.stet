// Defines the strain on a ledge or an arch, which overhangs.stet is proved to work out, and shows
// what follows from that. This file is only for proofs. Stacks are named by their positions in the
// survey, where those that are nearer the ground come first.
import ../cell { Bond, Cell }
import ../grid { Grid, Line }
import ../mechanics { deepest_beam, strength }
import ../overhangs { Grip }
import ../pieces { Side, Zone }
import ../survey { Stack, Survey }

// ## Weight

// It's counted in grains, each of which weighs as much as 150 drops.
pub spec fn cell_weight(here: Cell) -> Int { here.grains + here.water / 150 }

pub spec fn weight(sand: Grid, stack: Stack) -> Int {
  claim result >= 0

  range_list(stack.bottom, stack.top + 1).sum(y => cell_weight(sand.at(stack.x, y)))
}

// A stack's weight, times how far it is from column x.
pub spec fn torque(sand: Grid, ground: Survey, position: Int, x: Int) -> Int {
  claim result >= 0

  if not (0 <= position < ground.stacks.size) { return 0 }
  weight(sand, ground.stacks[position]) * (ground.stacks[position].x - x).abs()
}

// ## How a stack hangs

pub spec fn is_overhang(ground: Survey, position: Int) -> Bool {
  0 <= position < ground.stacks.size and ground.stacks[position].bottom > 0
}

// A stack grips each cell beside it that's in an earlier stack.
spec fn grip_at(ground: Survey, position: Int, x: Line, y: Line) -> [Grip] {
  if ground.owner(x, y) is some(support) and support < position {
    [Grip { x, y, support }]
  } else {
    []
  }
}

pub spec fn grips_below(ground: Survey, position: Int, end: Line) -> [Grip] {
  require is_overhang(ground, position)
  decreases end - ground.stacks[position].bottom
  claim result.size <= 2 * max(end - ground.stacks[position].bottom, 0)
  claim every grip in result {
    ground.stacks[position].bottom <= result[0].y <= grip.y < end
      and (grip.x - ground.stacks[position].x).abs() == 1
      and ground.owner(grip.x, grip.y) == grip.support
      and grip.support < position
  }

  (stack, y) = (ground.stacks[position], end - 1)
  if y < stack.bottom { return [] }
  grips_below(ground, position, y)
    + grip_at(ground, position, stack.x - 1, y)
    + grip_at(ground, position, stack.x + 1, y)
}

pub spec fn grips(ground: Survey, position: Int) -> [Grip] {
  if not is_overhang(ground, position) { return [] }
  grips_below(ground, position, ground.stacks[position].top + 1)
}

pub spec fn grips_on(ground: Survey, position: Int, support: Int) -> Int {
  grips(ground, position).count(grip => grip.support == support)
}

// A grip from column x is as good as the worse of its two cells.
spec fn grip_bond(sand: Grid, x: Line, grip: Grip) -> Bond {
  min(sand.at(x, grip.y).bond(), sand.at(grip.x, grip.y).bond())
}

spec fn bonds(sand: Grid, ground: Survey, position: Int) -> [Bond] {
  require is_overhang(ground, position)

  grips(ground, position).map(grip => grip_bond(sand, ground.stacks[position].x, grip))
}

pub spec fn is_keystone(ground: Survey, position: Int) -> Bool {
  require is_overhang(ground, position)

  x = ground.stacks[position].x
  (any grip in grips(ground, position) { grip.x < x })
    and any grip in grips(ground, position) { grip.x > x }
}

// Whether `other` is joined to a stack by sand that's all in its column, or to one side of that.
pub spec fn is_in_reach(ground: Survey, position: Size, side: Side, other: Size) -> Bool {
  position < ground.stacks.size
    and Zone.from_column(ground.stacks[position].x, side).joins(ground, position, other)
}

// Whether a stack has a support on that side. If not, it's beyond the outermost one that holds it.
pub spec fn is_held_on(ground: Survey, position: Size, side: Side) -> Bool {
  any foot: Size {
    is_in_reach(ground, position, side, foot) and ground.is_on_bedrock(foot)
  }
}

pub spec fn is_between_supports(ground: Survey, position: Size) -> Bool {
  is_held_on(ground, position, :left) and is_held_on(ground, position, :right)
}

// An arch is a keystone, and all that it hangs from, as far as that has a support on each side.
pub spec fn is_in_arch(ground: Survey, position: Int) -> Bool {
  decreases ground.stacks.size - position

  is_overhang(ground, position)
    and is_between_supports(ground, Size(position))
    and (is_keystone(ground, position) or any outer in position + 1..ground.stacks.size {
      grips_on(ground, outer, position) > 0 and is_in_arch(ground, outer)
    })
}

// ## What it carries

// What a stack passes on is shared equally among its grips.
pub spec fn share(ground: Survey, position: Int, support: Int, amount: Int) -> Int {
  claim if amount >= 0 { result >= 0 }

  grips_on(ground, position, support) * (amount / max(grips(ground, position).size, 1))
}

// A stack's own weight, and its share of the load of each stack that hangs from it.
pub spec fn load(sand: Grid, ground: Survey, position: Int) -> Int {
  require 0 <= position < ground.stacks.size
  decreases (ground.stacks.size - position, 0)
  claim result >= 0

  weight(sand, ground.stacks[position]) + load_from(sand, ground, position, position + 1)
}

// The load that the stacks from `first` onward pass to the one at `support`.
pub spec fn load_from(sand: Grid, ground: Survey, support: Int, first: Int) -> Int {
  require 0 <= first <= ground.stacks.size
  decreases (ground.stacks.size - first, 1)
  claim result >= 0

  if first == ground.stacks.size { return 0 }
  share(ground, first, support, load(sand, ground, first))
    + load_from(sand, ground, support, first + 1)
}

// A load counts once more for each column that it's passed across.
pub spec fn bending(sand: Grid, ground: Survey, position: Int) -> Int {
  require 0 <= position < ground.stacks.size
  decreases (ground.stacks.size - position, 0)
  claim result >= 0

  load(sand, ground, position) + bending_from(sand, ground, position, position + 1)
}

pub spec fn bending_from(sand: Grid, ground: Survey, support: Int, first: Int) -> Int {
  require 0 <= first <= ground.stacks.size
  decreases (ground.stacks.size - first, 1)
  claim result >= 0

  if first == ground.stacks.size { return 0 }
  share(ground, first, support, bending(sand, ground, first))
    + bending_from(sand, ground, support, first + 1)
}

// What grips with these bonds can bear. Each unit of bond, as far as `most`, counts as a beam
// that's as deep as the number of grips that have it.
pub spec fn bearing(all: [Bond], most: Bond, is_arch: Bool) -> Int {
  decreases most
  claim result >= 0

  if most == 0 { return 0 }
  depth = min(all.count(bond => bond >= most), deepest_beam)
  bearing(all, most - 1, is_arch) + strength(1, depth, is_arch)
}

pub spec fn limit(sand: Grid, ground: Survey, position: Int) -> Int {
  require is_overhang(ground, position)

  bearing(bonds(sand, ground, position), cell.best_bond, is_in_arch(ground, position))
}

// The bending, as a percentage of what the stack's grips can bear.
pub spec fn own_strain(sand: Grid, ground: Survey, position: Int) -> Int {
  require is_overhang(ground, position)

  bending(sand, ground, position) * 100 / max(limit(sand, ground, position), 1)
}

// ## A ledge with holes in it

// Whether the sand that reaches out from a stack's column grips the column behind, in row y.
pub spec fn is_rooted(ground: Survey, position: Size, side: Side, y: Line) -> Bool {
  require is_overhang(ground, position)

  x = ground.stacks[position].x
  ground.owner(x, y) is some(arm)
    and ground.owner(x - side.step, y) is some(support)
    and support < arm
    and is_in_reach(ground, position, side, arm)
}

// Whether a stack is one of several arms by which the same ledge grips the column behind it.
pub spec fn is_arm(ground: Survey, position: Size, side: Side) -> Bool {
  require is_overhang(ground, position)

  x = ground.stacks[position].x
  not is_held_on(ground, position, side)
    and (any grip in grips(ground, position) { grip.x == x - side.step })
    and any y in 0..grid.height {
      is_rooted(ground, position, side, y) and ground.owner(x, y) != position
    }
}

// The bonds of those grips, in the rows below `end`.
pub spec fn root_bonds(
  sand: Grid,
  ground: Survey,
  position: Size,
  side: Side,
  end: Line,
) -> [Bond] {
  require is_overhang(ground, position)
  decreases end

  if end <= 0 { return [] }
  (x, y) = (ground.stacks[position].x, end - 1)
  lower = root_bonds(sand, ground, position, side, y)
  if not is_rooted(ground, position, side, y) { return lower }
  lower + [min(sand.at(x, y).bond(), sand.at(x - side.step, y).bond())]
}

// The weight of all that reaches out from a stack's column, times how far out it is.
pub spec fn reach_bending(sand: Grid, ground: Survey, position: Size, side: Side) -> Int {
  require is_overhang(ground, position)
  claim result >= 0

  behind = ground.stacks[position].x - side.step
  range_list(0, ground.stacks.size).sum(each => {
    if is_in_reach(ground, position, side, Size(each)) {
      torque(sand, ground, each, behind)
    } else {
      0
    }
  })
}

// Arms have only one ledge's strength between them.
pub spec fn shared_strain(sand: Grid, ground: Survey, position: Size, side: Side) -> Int {
  require is_overhang(ground, position)

  if not is_arm(ground, position, side) { return 0 }
  all = root_bonds(sand, ground, position, side, grid.height)
  reach_bending(sand, ground, position, side) * 100 / max(bearing(all, cell.best_bond, false), 1)
}

pub spec fn strain(sand: Grid, ground: Survey, position: Int) -> Int {
  require is_overhang(ground, position)

  leftward = shared_strain(sand, ground, Size(position), :left)
  rightward = shared_strain(sand, ground, Size(position), :right)
  max(own_strain(sand, ground, position), max(leftward, rightward))
}

// ## What follows

// From one bond up to another, if the same number of grips have each, they bear as a plain beam.
pub proof fn bears_evenly(all: [Bond], least: Bond, most: Bond, depth: Size, is_arch: Bool) {
  require least <= most
  require every level in least + 1..=most { all.count(bond => bond >= level) == depth }
  decreases most
  claim bearing(all, most, is_arch)
    == bearing(all, least, is_arch) + strength(most - least, depth, is_arch)

  if least < most { bears_evenly(all, least, most - 1, depth, is_arch) }
}

// A joint of even sand has just the strength of its bond and its depth.
pub proof fn even_sand_bears_by_its_bond(all: [Bond], even: Bond, is_arch: Bool) {
  require every bond in all { bond == even }
  claim bearing(all, cell.best_bond, is_arch) == strength(even, all.size, is_arch)

  bears_evenly(all, 0, even, all.size, is_arch)
  bears_evenly(all, even, cell.best_bond, 0, is_arch)
}

// A joint would be just as strong without the grips that are dry or soaked.
pub proof fn unbound_sand_adds_no_strength(all: [Bond], most: Bond, is_arch: Bool) {
  decreases most
  claim bearing(all, most, is_arch) == bearing(all.filter(bond => bond > 0), most, is_arch)

  if most > 0 { unbound_sand_adds_no_strength(all, most - 1, is_arch) }
}

proof fn weaker_grips_bear_less(weaker: [Bond], stronger: [Bond], most: Bond, is_arch: Bool) {
  require weaker.size == stronger.size and every at, bond in weaker { bond <= stronger[at] }
  decreases most
  claim bearing(weaker, most, is_arch) <= bearing(stronger, most, is_arch)

  if most > 0 { weaker_grips_bear_less(weaker, stronger, most - 1, is_arch) }
}

// Dry sand and soaked sand can't hang from anything, even with nothing on them.
pub proof fn unbound_sand_never_hangs(sand: Grid, ground: Survey, position: Size) {
  require ground.is_true_of(sand) and is_overhang(ground, position)
  require every y in ground.stacks[position].bottom..=ground.stacks[position].top {
    sand.at(ground.stacks[position].x, y).wetness() is 0..=5 | 90..=100
  }

  claim strain(sand, ground, position) > 100

  even_sand_bears_by_its_bond(bonds(sand, ground, position), 0, is_in_arch(ground, position))
  full_cells_are_heavy(sand, ground, position)
}

// Whatever holes it has, sand that's beyond its outermost support has no arch's strength. If it's
// in several arms, they can't bear more between them than the deepest ledge of the best sand.
pub proof fn an_overhang_is_only_a_ledge(sand: Grid, ground: Survey, position: Size, side: Side) {
  require is_overhang(ground, position) and not is_held_on(ground, position, side)
  claim limit(sand, ground, position)
    == bearing(bonds(sand, ground, position), cell.best_bond, false)
  claim if is_arm(ground, position, side) {
    strain(sand, ground, position) >= reach_bending(sand, ground, position, side) * 100 / 64_000
  }

  no_ledge_bears_more(root_bonds(sand, ground, position, side, grid.height), cell.best_bond)
}

proof fn no_ledge_bears_more(all: [Bond], most: Bond) {
  decreases most
  claim bearing(all, most, false) <= 64 * most

  if most > 0 { no_ledge_bears_more(all, most - 1) }
}

pub proof fn full_cells_are_heavy(sand: Grid, ground: Survey, position: Size) {
  require ground.is_true_of(sand) and position < ground.stacks.size
  claim weight(sand, ground.stacks[position])
    >= cell.loose_grains * (ground.stacks[position].top + 1 - ground.stacks[position].bottom)
}

// Whether no cell of `worse` binds better than the same cell of `better`, or weighs less.
pub spec fn is_no_better(worse: Grid, better: Grid) -> Bool {
  every x: Line {
    every y: Line {
      worse.at(x, y).bond() <= better.at(x, y).bond()
        and cell_weight(worse.at(x, y)) >= cell_weight(better.at(x, y))
    }
  }
}

// In a castle of the same shape, neither weaker sand nor heavier sand ever eases any strain.
pub proof fn worse_sand_never_helps(worse: Grid, better: Grid, ground: Survey, position: Size) {
  require is_no_better(worse, better) and is_overhang(ground, position)
  claim strain(worse, ground, position) >= strain(better, ground, position)

  heavier_sand_passes_more(worse, better, ground, position, position + 1)
  weaker_grips_bear_less(
    bonds(worse, ground, position),
    bonds(better, ground, position),
    cell.best_bond,
    is_in_arch(ground, position),
  )
  prove limit(worse, ground, position) <= limit(better, ground, position)
  prove bending(worse, ground, position) >= bending(better, ground, position)
  worse_arms(worse, better, ground, position, :left)
  worse_arms(worse, better, ground, position, :right)
}

proof fn worse_arms(worse: Grid, better: Grid, ground: Survey, position: Size, side: Side) {
  require is_no_better(worse, better) and is_overhang(ground, position)
  claim shared_strain(worse, ground, position, side)
    >= shared_strain(better, ground, position, side)

  weaker_roots(worse, better, ground, position, side, grid.height)
  weaker_grips_bear_less(
    root_bonds(worse, ground, position, side, grid.height),
    root_bonds(better, ground, position, side, grid.height),
    cell.best_bond,
    false,
  )

  behind = ground.stacks[position].x - side.step
  sum_le(
    range_list(0, ground.stacks.size),
    each => if is_in_reach(ground, position, side, Size(each)) {
      torque(better, ground, each, behind)
    } else {
      0
    },
    each => if is_in_reach(ground, position, side, Size(each)) {
      torque(worse, ground, each, behind)
    } else {
      0
    },
  )
  prove reach_bending(worse, ground, position, side)
    >= reach_bending(better, ground, position, side)
}

proof fn weaker_roots(
  worse: Grid,
  better: Grid,
  ground: Survey,
  position: Size,
  side: Side,
  end: Line,
) {
  require is_no_better(worse, better) and is_overhang(ground, position)
  decreases end

  spec weaker = root_bonds(worse, ground, position, side, end)
  spec stronger = root_bonds(better, ground, position, side, end)
  claim weaker.size == stronger.size and every at, bond in weaker { bond <= stronger[at] }

  if end > 0 { weaker_roots(worse, better, ground, position, side, end - 1) }
}

pub proof fn heavier_stack(worse: Grid, better: Grid, stack: Stack) {
  require is_no_better(worse, better)
  claim weight(worse, stack) >= weight(better, stack)
}

proof fn heavier_sand_passes_more(
  worse: Grid,
  better: Grid,
  ground: Survey,
  support: Int,
  first: Int,
) {
  require is_no_better(worse, better) and 0 <= first <= ground.stacks.size
  decreases ground.stacks.size - first
  claim load_from(worse, ground, support, first) >= load_from(better, ground, support, first)
  claim bending_from(worse, ground, support, first) >= bending_from(better, ground, support, first)

  if first == ground.stacks.size { return }
  heavier_sand_passes_more(worse, better, ground, support, first + 1)
  heavier_sand_passes_more(worse, better, ground, first, first + 1)
  heavier_stack(worse, better, ground.stacks[first])
}

// Whether each of these stacks hangs from the one before it, and from nothing else.
spec fn is_ledge(ground: Survey, ledge: [Size]) -> Bool {
  ledge.size > 0 and every at, position in ledge {
    is_overhang(ground, position)
      and (at == 0 or every grip in grips(ground, position) { grip.support == ledge[at - 1] })
  }
}

// Whether nothing else hangs from them.
spec fn is_bare(ground: Survey, ledge: [Size]) -> Bool {
  every at, position in ledge {
    every outer in 0..ground.stacks.size {
      grips_on(ground, outer, position) == 0 or (at + 1 < ledge.size and outer == ledge[at + 1])
    }
  }
}

spec fn ledge_weight(sand: Grid, ground: Survey, ledge: [Size]) -> Int {
  ledge.sum(position => if position < ground.stacks.size {
    weight(sand, ground.stacks[position])
  } else {
    0
  })
}

// The first stack's weight, plus twice the second's, three times the third's, and so on.
spec fn leverage(sand: Grid, ground: Survey, ledge: [Size]) -> Int {
  if ledge.is_empty() { return 0 }
  ledge_weight(sand, ground, ledge) + leverage(sand, ground, ledge[1..])
}

// The law of the lever. Shares are rounded down, but that never loses more than a twentieth.
pub proof fn a_ledge_is_a_lever(sand: Grid, ground: Survey, ledge: [Size]) {
  require ground.is_true_of(sand) and is_ledge(ground, ledge)
  claim 20 * bending(sand, ground, ledge[0]) >= 19 * leverage(sand, ground, ledge)
  claim if is_bare(ground, ledge) {
    bending(sand, ground, ledge[0]) <= leverage(sand, ground, ledge)
  }

  lever_by_stacks(sand, ground, ledge)
}

proof fn lever_by_stacks(sand: Grid, ground: Survey, ledge: [Size]) {
  require ground.is_true_of(sand) and is_ledge(ground, ledge)
  decreases ledge.size
  claim 20 * load(sand, ground, ledge[0])
    >= 19 * ledge_weight(sand, ground, ledge) + weight(sand, ground.stacks[ledge[0]])
  claim 20 * bending(sand, ground, ledge[0])
    >= 19 * leverage(sand, ground, ledge) + weight(sand, ground.stacks[ledge[0]])
  claim if is_bare(ground, ledge) {
    load(sand, ground, ledge[0]) <= ledge_weight(sand, ground, ledge)
      and bending(sand, ground, ledge[0]) <= leverage(sand, ground, ledge)
  }

  root = ledge[0]
  if ledge.size == 1 {
    passed_by_one(sand, ground, root, root + 1, root)
    return
  }

  next = ledge[1]
  prove if is_bare(ground, ledge) { is_bare(ground, ledge[1..]) }
  lever_by_stacks(sand, ground, ledge[1..])
  overhang_has_grips(ground, next)
  full_cells_are_heavy(sand, ground, next)
  prove root < next and grips_on(ground, next, root) == grips(ground, next).size
  prove 20 * grips(ground, next).size <= weight(sand, ground.stacks[next])
  passed_by_one(sand, ground, root, root + 1, next)
}

// A stack gets at least its share from `outer`, and no more if nothing else hangs from it.
proof fn passed_by_one(sand: Grid, ground: Survey, support: Size, first: Int, outer: Size) {
  require 0 <= first <= ground.stacks.size and outer < ground.stacks.size
  decreases ground.stacks.size - first

  spec its_load = if outer < first {
    0
  } else {
    share(ground, outer, support, load(sand, ground, outer))
  }

  spec its_bending = if outer < first {
    0
  } else {
    share(ground, outer, support, bending(sand, ground, outer))
  }

  claim load_from(sand, ground, support, first) >= its_load
  claim bending_from(sand, ground, support, first) >= its_bending
  claim if every other in first..ground.stacks.size {
    other == outer or grips_on(ground, other, support) == 0
  } {
    load_from(sand, ground, support, first) == its_load
      and bending_from(sand, ground, support, first) == its_bending
  }

  if first < ground.stacks.size { passed_by_one(sand, ground, support, first + 1, outer) }
}

proof fn overhang_has_grips(ground: Survey, position: Size) {
  require is_overhang(ground, position)
  claim grips(ground, position).size > 0
}
