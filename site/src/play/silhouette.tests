import ../rules/sandbox { Block, air, block, loose, packed, sandbox }

fn grandeur(blocks: [Block]) -> Int { Silhouette.of(sandbox(90, blocks), 0).grandeur }

const tower = block(60, 0, 10, 74, packed(40))

// The beach is 34 cells high here, so each of ten columns scores 0 + 1 + … + 39.
expect grandeur([tower]) == 78

test "a tower beats a low wall or a loose heap of the same sand, and a window improves it" {
  expect grandeur([block(40, 0, 40, 44, packed(40))]) < 20
  expect grandeur([block(60, 0, 10, 74, loose(40))]) == 0
  expect grandeur([tower, block(63, 55, 4, 6, air)]) == 83
}

test "the path has a strip for each stack" {
  sand = sandbox(2, [block(0, 0, 1, 5, packed(40)), block(1, 3, 1, 2, packed(40))])
  expect Silhouette.of(sand, 0).path() == "M0 120V115h1V120zM1 117V115h1V117z"
}
