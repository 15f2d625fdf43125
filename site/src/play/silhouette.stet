// The outline of a castle at its finest moment.
import ../rules/cell
import ../rules/grid { Grid }
import ../rules/shore
import ../rules/survey { Stack, Survey }

// `step` is when it was traced.
pub data Silhouette { stacks: List<Stack> = [], grandeur: Int = 0, step: Size = 0 }

pub fn Silhouette.of(sand: Grid, step: Size) -> Silhouette {
  stacks = Survey(sand).stacks
  Silhouette { grandeur: stacks.sum(stack => merit(sand, stack)) / 100, stacks, step }
}

// Each cell that's been packed scores its height above the beach, so a tower beats a mound. So does
// the air just under an overhang, twice over, so that carving an arch is a gain.
fn merit(sand: Grid, stack: Stack) -> Int {
  beach = shore.grains_high(stack.x) / cell.loose_grains
  var score = 0
  for y in max(stack.bottom, beach)..=stack.top {
    if sand.at(stack.x, y).packing() > 0 { score += y - beach }
  }

  if stack.bottom > beach {
    sheltered = max(sand.floor_at(stack.x, stack.bottom - 1), stack.bottom - 12)
    for y in max(sheltered, beach)..stack.bottom { score += 2 * (y - beach) }
  }

  score
}

pub fn Silhouette.keep_finer(edit self, take other: Silhouette) {
  claim @grandeur == max(old @grandeur, old other.grandeur)
  claim self == old self or self == old other

  if other.grandeur > @grandeur { self = other }
}
