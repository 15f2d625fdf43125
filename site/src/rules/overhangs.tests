import ./cell { Cell }
import ./sandbox { Block, air, block, loose, packed, sandbox }

fn weakest(blocks: [Block]) -> Joint? {
  sand = sandbox(70, blocks)
  failing(joints(sand, Survey(sand)))
}

const pier = block(0, 0, 4, 16, packed(40))

// The longest ledge of this sand, six cells deep, that can stand out from the pier.
fn longest_ledge(of: Cell) -> Int {
  var length = 0
  while weakest([pier, block(4, 10, length + 1, 6, of)]) is none { length += 1 }
  length
}

// A packed cell weighs 54 at this wetness, so a ledge of n bends its root by 324 n (n + 1) / 2.
// That passes the root's strength of 36,000 when n is 15.
test "a ledge reaches farthest when it's damp" {
  expect [0, 10, 40, 80, 100].map(wetness => longest_ledge(packed(wetness))) == [0, 8, 14, 8, 0]
}

test "a ledge reaches farther the harder it's packed" {
  expect [40, 45, 50].map(grains => longest_ledge(Cell.sand(grains, 40))) == [1, 7, 14]
}

test "a weight breaks a ledge at its root, unless it's put close to the wall" {
  ledge = block(4, 10, 12, 6, packed(40))
  expect weakest([pier, ledge, block(5, 16, 3, 8, loose(40))]) is none
  expect weakest([pier, ledge, block(13, 16, 3, 8, loose(40))])?.x == 4
}

test "an arch spans more than two ledges could, but not any distance" {
  expect weakest([pier, block(4, 10, 44, 6, packed(40)), block(48, 0, 4, 16, packed(40))]) is none
  expect weakest([pier, block(4, 10, 56, 6, packed(40)), block(60, 0, 4, 16, packed(40))])
    is not none
}

test "a ledge snaps a pillar that's been carved thin" {
  ledge = block(4, 10, 10, 6, packed(40))
  expect weakest([pier, ledge]) is none
  expect weakest([pier, ledge, block(0, 5, 2, 1, air)]).map(joint => (joint.x, joint.top)) == (3, 5)
}

test "a window above a neck doesn't save it" {
  (neck, head) = (block(20, 0, 2, 5, packed(40)), block(16, 5, 13, 14, packed(40)))
  expect weakest([neck, head])?.x == 21
  expect weakest([neck, head, block(20, 11, 2, 2, air)])?.x == 21
}

test "a ledge cracks where it has dried out" {
  expect weakest([pier, block(4, 10, 10, 6, packed(40)), block(9, 10, 1, 6, packed(6))])?.x == 9
}

test "a crack cuts a ledge off from the ground" (seed: u32) {
  var sand = sandbox(30, [pier, block(4, 10, 20, 6, packed(40))])
  var falling = List<Clod>(), dice = Dice(seed)
  crack(edit sand, edit falling, edit dice, Joint { x: 4, bottom: 10, top: 15, strain: 200 })
  expect sand.is_solid(20, 12) and Survey(sand).owner(20, 12) is none
}
