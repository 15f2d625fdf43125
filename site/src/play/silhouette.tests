import ../rules/sandbox { Block, air, block, loose, packed, sandbox }

fn grandeur(blocks: [Block]) -> Int { Silhouette.of(sandbox(90, blocks), 0).grandeur }

const tower = block(60, 0, 10, 74, packed(40))

// The beach is 34 cells high here, so each of ten columns scores 0 + 1 + … + 39.
expect grandeur([tower]) == 78

test "a tower beats a low wall or a loose heap of the same sand, and a window improves it" {
  expect grandeur([block(40, 0, 40, 44, packed(40))]) < 20
  expect grandeur([block(60, 0, 10, 74, loose(40))]) == 0
  expect grandeur([tower, block(63, 55, 4, 6, air)]) == 83
}
