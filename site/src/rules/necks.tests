import ./cell { Cell }
import ./grid { Grid }
import ./joints { Joint }
import ./sandbox { Block, air, block, packed, sandbox }
import ./survey { Survey }

const firm = packed(40)

fn all_joints(sand: Grid) -> List<Joint> { joints.find(sand, Survey(sand)) }

// ## One neck, on any footing

// Each of these is level on top, at row 20, from column 14 to column 45.
type Footing = solid | window | gate | bridge | ledge_from_left | ledge_from_right

fn Footing.blocks(self, under: Int) -> List<Block> {
  opening = match self {
    :solid => block(0, 0, 0, 0, air)
    :window => block(under - 1, 6, 3, 6, air)
    :gate => block(under - 4, 0, 10, 13, air)
    :bridge => block(14, 0, 32, 12, air)
    :ledge_from_left => block(14, 0, 46, 12, air)
    :ledge_from_right => block(0, 0, 46, 12, air)
  }

  [block(4, 0, 52, 20, firm), opening]
}

type Column = Int where 20 <= it <= 33
type Thinness = Int where 1 <= it <= 7
type Reach = Int where 0 <= it <= 12
type Packed = Int where 45 <= it <= 50
type Moist = Int where 10 <= it <= 80

// A neck in rows 20 to 23, under a head that reaches out to each side and may have a window.
data Figure {
  x: Column,
  width: Thinness,
  grains: Packed,
  wetness: Moist,
  left: Reach,
  right: Reach,
  window: Column?,
}

fn Figure.neck_sand(self) -> Cell { Cell.sand(@grains, @wetness) }

fn Figure.blocks(self) -> List<Block> {
  var blocks: List<Block> = [
    block(@x, 20, @width, 4, @neck_sand()),
    block(@x - @left, 24, @left + @width + @right, 10, firm),
  ]
  if @window is some(x) and @x - @left < x < @x + @width + @right - 2 {
    blocks.push(block(x, 27, 2, 4, air))
  }

  blocks
}

// A slow model. Each cell of the head weighs 54, and bends the nearer edge of the neck by that
// times how far it's out. A neck of one cell is both of its own edges.
fn Figure.expected_strain(self) -> Int {
  sand = sandbox(60, @blocks())
  var leftward = 0, rightward = 0
  for x in 0..60 {
    for y in 24..34 {
      if not sand.is_solid(x, y) { continue }
      leftward += 54 * max(@x - x, 0)
      rightward += 54 * max(x - (@x + @width - 1), 0)
    }
  }

  bending = if @width == 1 { leftward + rightward } else { max(leftward, rightward) }
  bending * 100 / (@neck_sand().bond() * @width * @width)
}

test "a neck's strain comes from its own width and sand, and what it carries" (figure: Figure) {
  for footing in Footing.all {
    found = all_joints(sandbox(60, footing.blocks(under: figure.x) + figure.blocks()))
    in_neck = found.filter(joint => 20 <= joint.bottom and joint.top < 24)
    strain = in_neck.map(joint => joint.strain).max() else 0
    expect (footing, strain) == (footing, figure.expected_strain())
  }
}

// It hangs in rows 30 to 33, from the top of a frame that's clear of its head.
test "a neck that hangs is strained just as it would be if it stood" (figure: Figure) {
  frame: List<Block> = [block(0, 0, 60, 42, firm), block(4, 0, 52, 34, air)]
  upside_down = figure.blocks().map(each => Block { ..each, y: 54 - each.y - each.height })
  found = all_joints(sandbox(60, frame + upside_down))
  in_neck = found.filter(joint => 30 <= joint.bottom and joint.top < 34)
  expect (in_neck.map(joint => joint.strain).max() else 0) == figure.expected_strain()
}

// ## Several legs, under a head with holes in it

type Gap = Int where 1 <= it <= 3
type Plinth = Int where 0 <= it <= 3
type HoleColumn = Int where 0 <= it <= 30
type HoleRow = Int where 25 <= it <= 32

// One that's behind the outermost. It's thin or thick, and may have a wider foot.
data Leg { gap: Gap, width: Span, plinth: Plinth }

// Its right end is `back` columns in from the tip of the head, so at 0 it's a slot that's open.
data Hole { back: HoleColumn, y: HoleRow, width: Span, height: Gap }

// The outermost leg ends at column 40, and the head reaches out to the right of that. The head's
// bottom row is always whole, so that it joins all the legs.
data Stilts { width: Thinness, second: Leg, third: Leg?, reach: Reach, holes: [Hole; 2] }

fn Stilts.blocks(self) -> List<Block> {
  var left = 41 - @width, blocks: List<Block> = [block(41 - @width, 20, @width, 4, firm)]
  for each in [some(@second), @third] {
    leg = each else continue
    left -= leg.gap + leg.width
    blocks.push(block(left, 20, leg.width, 4, firm))
    blocks.push(block(left - 1, 20, 1, leg.plinth, firm))
  }

  tip = 40 + @reach
  blocks.push(block(left, 24, tip + 1 - left, 12, firm))
  for hole in @holes {
    x = max(tip + 1 - hole.back - hole.width, left + 1)
    blocks.push(block(x, hole.y, tip + 1 - hole.back - x, hole.height, air))
  }

  blocks
}

// A slow model. Each cell of the head that's beyond the outermost leg bends it, by its weight times
// how far out it is.
fn Stilts.expected_strain(self) -> Int {
  sand = sandbox(60, @blocks())
  var bending = 0
  for x in 41..60 {
    for y in 24..36 {
      if sand.is_solid(x, y) { bending += 54 * (x - 40) }
    }
  }

  bending * 100 / (firm.bond() * @width * @width)
}

fn mirrored(blocks: [Block]) -> List<Block> {
  blocks.map(each => Block { ..each, x: 60 - each.x - each.width })
}

// The worst strain in a column between two rows, both as it's built and in a mirror.
fn strains_both_ways(blocks: [Block], x: Int, bottom: Int, top: Int) -> List<Int> {
  [(sandbox(60, blocks), x), (sandbox(60, mirrored(blocks)), 59 - x)].map(((sand, column)) => {
    all_joints(sand)
        .filter(joint => joint.x == column and bottom <= joint.bottom and joint.top <= top)
        .map(joint => joint.strain)
        .max()
      else 0
  })
}

test "no hole spares the outermost leg from what leans out beyond it, on any footing" (
  stilts: Stilts,
  footing: Footing,
) {
  expected = stilts.expected_strain()
  castle = footing.blocks(under: 40) + stilts.blocks()
  expect strains_both_ways(castle, 40, 20, 23) == [expected, expected]
}

// They hang in rows 36 to 39, from a beam that's held at its left end, its right end or both.
test "legs that hang are strained just as they would be if they stood" (stilts: Stilts) {
  (left_post, right_post) = (block(0, 0, 1, 48, firm), block(59, 0, 1, 48, firm))
  upside_down = stilts.blocks().map(each => Block { ..each, y: 60 - each.y - each.height })
  expected = stilts.expected_strain()
  for (one, other) in [(left_post, left_post), (right_post, right_post), (left_post, right_post)] {
    castle = [one, other, block(1, 40, 58, 8, firm)] + upside_down
    expect strains_both_ways(castle, 40, 36, 39) == [expected, expected]
  }
}

// ## Two cuts that almost meet

// A block of 20 by 20 stands on a base, hangs from a frame, or sticks out from a pier on its left.
type Mounting = standing | hanging | sticking_out

type Tip = Int where 26 <= it <= 28

// Two slits come into the block from opposite faces. One ends in row `y`, and the other `rise` rows
// higher, with `width` columns from `x` on left between them.
data Slits { mounting: Mounting, x: Tip, y: Tip, width: Thinness, rise: Rise, is_left_higher: Bool }

fn Slits.blocks(self) -> List<Block> {
  (left, right) = (@x - 1, @x + @width)
  (left_y, right_y) = if @is_left_higher { (@y + @rise, @y) } else { (@y, @y + @rise) }
  across = [block(20, left_y, @x - 20, 1, air), block(right, right_y, 40 - right, 1, air)]
  (low_x, high_x) = if @is_left_higher { (right, left) } else { (left, right) }
  upright = [block(low_x, 20, 1, @y - 19, air), block(high_x, @y + @rise, 1, 20, air)]
  body = block(20, 20, 20, 20, firm)
  match @mounting {
    :standing => [block(10, 0, 40, 20, firm), body] + across
    :hanging => [block(0, 0, 60, 50, firm), block(10, 0, 40, 40, air), body] + across
    :sticking_out => [block(0, 0, 20, 40, firm), body] + upright
  }
}

// How many faces of cells would have to part, to join one slit to the other.
fn Slits.faces(self) -> Int { @width + max(@rise - 1, 0) }

// A slow model, whose load is all that falls if the sand between the slits is taken away.
fn Slits.expected_strain(self) -> Int {
  sand = sandbox(60, @blocks() + [block(@x, @y, @width, @rise + 1, air)])
  ground = Survey(sand)
  var leftward = 0, rightward = 0
  for x in 20..40 {
    for y in 20..40 {
      if not sand.is_solid(x, y) or ground.owner(x, y) is not none { continue }
      leftward += 54 * max(@x - x, 0)
      rightward += 54 * max(x - (@x + @width - 1), 0)
    }
  }

  bending = if @width == 1 { leftward + rightward } else { max(leftward, rightward) }
  bending * 100 / (firm.bond() * @faces() * @faces())
}

test "the sand that's left between two cuts is strained by how thin it is, at any slant" (
  slits: Slits,
) {
  between = all_joints(sandbox(60, slits.blocks())).filter(joint => {
    slits.x <= joint.x < slits.x + slits.width and (joint.bottom, joint.top) == (slits.y, slits.y)
  })

  strain = between.map(joint => joint.strain).max() else 0
  expect strain == if slits.faces() < 8 { slits.expected_strain() } else { 0 }
}

// ## Any castle, over any openings

type Height = Int where 0 <= it <= 10
type Span = Int where 1 <= it <= 12
type Across = Int where 12 <= it <= 40

// These often overlap, which makes arches, twin necks and ledges at several heights.
data Pillar { x: Across, width: Thinness, height: Span, left: Reach, right: Reach, depth: Span }
data Opening { x: Across, y: Height, width: Span, height: Span }

test "no opening lower down eases the strain on a neck" (
  pillars: [Pillar; 3],
  carvings: [Opening; 2],
  openings: [Opening; 4],
) {
  var castle: List<Block> = [block(0, 0, 60, 12, firm)]
  for each in pillars {
    head_width = each.left + each.width + each.right
    castle.push(block(each.x, 12, each.width, each.height, firm))
    castle.push(block(each.x - each.left, 12 + each.height, head_width, each.depth, firm))
  }

  for each in carvings {
    castle.push(block(each.x, 13 + each.y, each.width, each.height, air))
  }

  // The top row of the base is left, so that the castle still has something to stand on.
  holes =
    openings.map(each => block(each.x, each.y, each.width, min(each.height, 11 - each.y), air))
  (solid, pierced) = (sandbox(60, castle), sandbox(60, castle + holes))
  over_openings = all_joints(pierced)
  for joint in all_joints(solid) {
    // A joint of any other kind hangs by its side, over open air.
    is_in_neck = every y in 0..joint.bottom { solid.is_solid(joint.x, y) }
    if is_in_neck { expect over_openings.has(joint) }
  }
}

// ## Odd shapes

const pier = block(0, 0, 10, 30, firm)

// The strain on a neck's cell. In these shapes, no joint that hangs by its side is just that cell.
fn strain_at(blocks: [Block], x: Int, y: Int) -> Int {
  found = all_joints(sandbox(60, blocks))
  found.first_where(joint => joint.x == x and joint.bottom == y and joint.top == y)?.strain else 0
}

// A head that's four cells deep, and reaches out by five, bends its neck by 216 * 15 = 3,240.
test "a neck is strained just the same with a hole right under its edge" {
  tower: List<Block> = [pier, block(4, 30, 3, 1, firm), block(4, 31, 8, 4, firm)]
  expect strain_at(tower, 6, 30) == 36
  expect strain_at(tower + [block(6, 27, 2, 3, air)], 6, 30) == 36
}

test "a second neck doesn't help with what leans out beyond the first" {
  twins = [pier, block(1, 30, 1, 3, firm), block(4, 30, 2, 3, firm), block(1, 33, 10, 4, firm)]
  expect (strain_at(twins, 1, 31), strain_at(twins, 5, 31)) == (0, 81)
}

test "a neck carries only the ledges that are above it" {
  (lower, upper) = (block(8, 10, 5, 4, firm), block(8, 20, 5, 4, firm))
  post = [block(5, 0, 3, 24, firm), lower, upper]
  expect (strain_at(post, 7, 5), strain_at(post, 7, 16)) == (72, 36)
}

// The upright bends it by 54 * 7, and the arm that comes back over it by 54 * 15.
test "a neck carries a head that doubles back over it" {
  hook = [block(10, 0, 2, 6, firm), block(12, 4, 1, 7, firm), block(6, 10, 6, 1, firm)]
  expect strain_at(hook, 11, 2) == (378 + 810) * 100 / 4000
}

test "sand that dangles under a ledge doesn't carry the ledge" {
  expect strain_at([pier, block(10, 20, 12, 6, firm), block(12, 15, 1, 5, firm)], 12, 17) == 0
}

test "an arch doesn't bend its piers, however thin they are" {
  arch = [block(5, 0, 1, 16, firm), block(6, 10, 30, 6, firm), block(36, 0, 1, 16, firm)]
  expect (strain_at(arch, 5, 3), strain_at(arch, 36, 3)) == (0, 0)
}

// The ends of the beach don't hold sand up, so they can't stiffen a neck either.
test "a neck is strained just the same against either end of the beach" {
  expect strain_at([block(20, 0, 3, 10, firm), block(20, 10, 8, 4, firm)], 22, 5) == 36
  expect strain_at([block(0, 0, 3, 10, firm), block(0, 10, 8, 4, firm)], 2, 5) == 36
  expect strain_at([block(57, 0, 3, 10, firm), block(52, 10, 8, 4, firm)], 57, 5) == 36
}

// ## Odd legs

// This bends a leg in columns 20 and 21 by 3,240, and that can bear 4,000.
const ledge = block(22, 20, 5, 4, firm)
const window_over_leg = block(19, 21, 3, 2, air)

fn leg_strains(blocks: List<Block>) -> List<Int> {
  [blocks, blocks + [window_over_leg]].map(castle => strain_at(castle, 21, 14))
}

test "a window doesn't spare a leg whose neighbor is higher or lower than it" {
  frame: List<Block> = [block(0, 0, 30, 12, firm), block(10, 12, 12, 12, firm), ledge]
  (slit, row) = (block(18, 14, 2, 1, air), each(13, 15))
  neighbor = [block(10, row, 2, 1, air), block(14, row, 5, 1, air)]
  expect leg_strains(frame + [slit] + neighbor) == [81, 81]
}

// The lintel is joined to the leg's inner column, which the high ledge passes by six cells.
test "a leg is bent by what leans out beyond it from a thick pier behind it" {
  gate = [block(0, 0, 10, 24, firm), block(10, 16, 12, 2, firm), block(20, 0, 2, 16, firm)]
  expect strain_at(gate + [block(10, 22, 17, 1, firm)], 20, 14) == 54 * 21 * 100 / 4000
}

test "a window doesn't spare a leg from its own ledge, in a gateway that has another pier" {
  legs: List<Block> = [block(14, 0, 2, 18, firm), block(20, 0, 2, 18, firm), ledge]
  gateway = [block(14, 18, 8, 10, firm), block(14, 28, 26, 6, firm), block(38, 0, 2, 28, firm)]
  expect leg_strains(legs + gateway) == [81, 81]
}

test "a ledge that's over a bridge bends none of its piers" {
  piers = List.filled_by(3, i => block(4 + 16 * i, 0, 2, 16, firm))
  castle = piers + [block(4, 16, 34, 2, firm), block(8, 18, 8, 6, firm), block(16, 20, 11, 4, firm)]
  expect [4, 5, 20, 21, 36, 37].map(x => strain_at(castle, x, 14)) == [0, 0, 0, 0, 0, 0]
}

test "legs that stand on a hanging slab carry their own head, and not the slab" {
  gallows: List<Block> = [block(50, 0, 10, 40, firm), block(2, 32, 48, 8, firm)]
  slab = [block(2, 12, 8, 20, firm), block(2, 8, 30, 4, firm)]
  figure = [block(14, 12, 2, 6, firm), block(20, 12, 2, 6, firm), block(14, 18, 8, 6, firm), ledge]
  expect leg_strains(gallows + slab + figure) == [81, 81]
}

// The ledge is one column farther from the only column that's left to hold it.
test "a hole right on top of a leg's outer column leaves the next one to be bent" {
  legs: List<Block> = [block(14, 0, 2, 18, firm), block(19, 0, 3, 18, firm), ledge]
  head = [block(14, 18, 8, 6, firm), block(21, 18, 1, 2, air), block(19, 21, 2, 2, air)]
  expect [20, 21].map(x => strain_at(legs + head, x, 14)) == [(216 + 3240 + 1080) * 100 / 9000, 0]
}
