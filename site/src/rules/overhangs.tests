import ./cell { Cell }
import ./clods { Clod }
import ./dice { Dice }
import ./joints { Joint, crack, failing, find }
import ./sandbox { Block, air, block, loose, packed, sandbox }

fn weakest(blocks: [Block]) -> Joint? {
  sand = sandbox(70, blocks)
  failing(find(sand, Survey(sand)))
}

// It's too wide to be a neck.
const pier = block(0, 0, 8, 16, packed(40))

// The longest ledge of this sand, six cells deep, that can stand out from the pier.
fn longest_ledge(of: Cell) -> Int {
  var length = 0
  while weakest([pier, block(8, 10, length + 1, 6, of)]) is none { length += 1 }
  length
}

// A packed cell weighs 54 at this wetness, so a ledge of n bends its root by 324 n (n + 1) / 2.
// That passes the root's strength of 36,000 when n is 15.
test "a ledge reaches farthest when it's damp" {
  expect [0, 10, 40, 80, 100].map(wetness => longest_ledge(packed(wetness))) == [0, 8, 14, 8, 0]
}

test "a ledge reaches farther the harder it's packed" {
  expect [40, 45, 50].map(grains => longest_ledge(Cell.sand(grains, 40))) == [1, 7, 14]
}

test "a weight breaks a ledge at its root, unless it's put close to the wall" {
  ledge = block(8, 10, 12, 6, packed(40))
  expect weakest([pier, ledge, block(9, 16, 3, 8, loose(40))]) is none
  expect weakest([pier, ledge, block(17, 16, 3, 8, loose(40))])?.x == 8
}

test "an arch spans more than two ledges could, but not any distance" {
  expect weakest([pier, block(8, 10, 44, 6, packed(40)), block(52, 0, 4, 16, packed(40))]) is none
  expect weakest([pier, block(8, 10, 56, 6, packed(40)), block(64, 0, 4, 16, packed(40))])
    is not none
}

test "a ledge snaps a pillar that's been carved thin" {
  ledge = block(8, 10, 10, 6, packed(40))
  expect weakest([pier, ledge]) is none
  expect weakest([pier, ledge, block(0, 5, 6, 1, air)]).map(joint => (joint.x, joint.top)) == (7, 5)
}

test "a window above a neck doesn't save it" {
  (neck, head) = (block(20, 0, 2, 5, packed(40)), block(16, 5, 13, 14, packed(40)))
  expect weakest([neck, head])?.x == 21
  expect weakest([neck, head, block(20, 11, 2, 2, air)])?.x == 21
}

test "a ledge cracks where it has dried out" {
  expect weakest([pier, block(8, 10, 10, 6, packed(40)), block(13, 10, 1, 6, packed(6))])?.x == 13
}

test "a crack cuts a ledge off from the ground" (seed: u32) {
  var sand = sandbox(30, [pier, block(8, 10, 20, 6, packed(40))])
  var falling = List<Clod>(), dice = Dice(seed)
  crack(edit sand, edit falling, edit dice, Joint { x: 8, bottom: 10, top: 15, strain: 200 })
  expect sand.is_solid(24, 12) and Survey(sand).owner(24, 12) is none
}

type Packed = Int where 40 <= it <= 50
type Depth = Int where 1 <= it <= 10
type Pile = Int where 0 <= it <= 6

// One column of a ledge, which may have more of the same sand piled on it.
data Slice { grains: Packed, wetness: cell.Percent, pile: Pile }

// A slow model. Each cell bends the root by its weight times how far out it is. Every other column
// has a pile, so that all of the joints are equally deep.
test "a ledge's root is strained by its sand and by what it carries, to either side" (
  slices: [Slice; 9],
  depth: Depth,
  is_leftward: Bool,
) {
  var blocks: List<Block> = [block(30, 0, 10, 10 + depth, packed(40))], leverage = 0
  for out, slice in slices {
    (of, rows) = (Cell.sand(slice.grains, slice.wetness), depth + out % 2 * slice.pile)
    blocks.push(block(if is_leftward { 29 - out } else { 40 + out }, 10, 1, rows, of))
    leverage += (out + 1) * rows * (of.grains + of.water / 150)
  }

  sand = sandbox(70, blocks)
  root = find(sand, Survey(sand)).first_where(joint => joint.x == blocks[1].x)
  limit = max(blocks[1].of.bond() * min(depth, 8).pow(2), 1)

  // Each column rounds down the weight and the bending that it passes on, by less than its depth.
  rounding = (36 + 8) * (depth - 1)
  expect root.map(joint => (joint.bottom, joint.top)) == (10, 9 + depth)
  expect (leverage - rounding) * 100 / limit <= (root?.strain else 0) <= leverage * 100 / limit
}

// Even a damp cell that's loose has a fiftieth of the best bond. So it may add that much of what a
// good cell would, and dry or soaked sand may add nothing.
test "sand that's piled on a ledge adds no more strength than its own bond can give" (
  depth: Depth,
  piles: [Pile; 9],
  wetness: cell.Percent,
) {
  rubble = loose(wetness)
  var blocks: List<Block> = [block(0, 0, 10, 30, packed(40)), block(10, 10, 9, depth, packed(40))]
  for out, pile in piles { blocks.push(block(10 + out, 10 + depth, 1, pile, rubble)) }

  (bare, piled) = (sandbox(30, blocks[..2]), sandbox(30, blocks))
  before = find(bare, Survey(bare))
  own = cell.best_bond * min(depth, 8).pow(2)
  most = own + rubble.bond() * (64 - min(depth, 8).pow(2))
  for joint in find(piled, Survey(piled)) {
    was = before.first_where(each => each.x == joint.x)?.strain else 0
    expect joint.strain >= was * own / most
  }
}

// ## Holes

type Reach = Int where 1 <= it <= 14
type Rows = Int where 3 <= it <= 30
type Inward = Int where 1 <= it <= 24

// It's `back` columns in from the balcony's tip, and `up` rows over its underside.
data Hole { back: Inward, up: Rows, width: Inward, height: Depth }

// It reaches out from column 30 and row 10. Its holes may run back into the wall, but never break
// through its top, its tip or its underside.
data Balcony { reach: Reach, depth: Rows, holes: [Hole; 3], is_leftward: Bool }

fn Balcony.column(self, out: Int) -> Int {
  if @is_leftward { 29 - out } else { 30 + out }
}

fn Balcony.sand(self) -> Grid {
  var blocks: List<Block> = [
    block(2, 0, 28, 10 + @depth, packed(40)),
    block(30, 10, @reach, @depth, packed(40)),
  ]
  for hole in @holes {
    (end, bottom) = (30 + @reach - hole.back, 8 + hole.up)
    left = max(end - hole.width, 4)
    blocks.push(block(left, bottom, end - left, min(hole.height, 9 + @depth - bottom), air))
  }

  mirrored = blocks.map(each => Block { ..each, x: 60 - each.x - each.width })
  sandbox(60, if @is_leftward { mirrored } else { blocks })
}

// A slow model. A hole makes it lighter, but no column of it can bear more than a solid ledge
// could.
test "no hole in a balcony or behind it gives it more than a ledge's strength" (balcony: Balcony) {
  sand = balcony.sand()
  ground = Survey(sand)
  found = joints(sand, ground)
  for out in 0..balcony.reach {
    var bending = 0
    for farther in out..balcony.reach {
      for y in 10..40 {
        if ground.owner(balcony.column(farther), y) is not none {
          bending += 54 * (farther + 1 - out)
        }
      }
    }

    // Rounding takes off a twentieth at most.
    least = bending * 95 / (cell.best_bond * min(balcony.depth, 8).pow(2))
    strains = found.filter(joint => joint.x == balcony.column(out)).map(joint => joint.strain)
    expect (strains.max() else 0) >= least
  }
}

// The worst strain at the root of each arm, from the bottom up.
fn strains_in(blocks: [Block], x: Int) -> List<Int> {
  sand = sandbox(70, blocks)
  in_column = joints(sand, Survey(sand)).filter(joint => joint.x == x)
  in_column.sorted_by(joint => joint.bottom).map(joint => joint.strain)
}

// It's 20 cells deep, and bends its root by 54 * 20 * 55. The slot takes off 54 * 2 * 21.
test "two deep arms bear only what one ledge would" {
  balcony = [block(0, 0, 10, 30, packed(40)), block(10, 10, 10, 20, packed(40))]
  expect strains_in(balcony, 10) == [92]
  expect strains_in(balcony + [block(6, 19, 10, 2, air)], 10) == [89, 89]
}

// Each half bends its root by 324 * 55, and half of the keystone adds 162 * 11. An arch of this
// depth can bear 108,000.
test "an arch has its extra strength on the bedrock, over a tunnel, and on another arch" {
  opening = each(block(0, 0, 0, 0, air), block(18, 4, 33, 4, air), block(6, 0, 57, 10, air))
  base: List<Block> = [block(0, 0, 69, 20, packed(40)), opening]
  gate = base + [block(20, 20, 29, 12, packed(40)), block(24, 20, 21, 6, air)]
  expect [24, 44].map(x => strains_in(gate, x).last() else 0) == [18, 18]
}
