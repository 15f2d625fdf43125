// Buckets that turn out a whole piece of a castle at once.
import shading { Vec2 }
import ../rules/places { line }
import ../rules/grid { Grid }
import ../rules/handling { Spot }

pub table Mold | height: Int | has_battlements: Bool {
  tower        | 32          | true
  wall         | 21          | true
  spire        | 26          | false
}

const battlement_height = 3

// A mold fills a hollow under it that's no deeper than this, so that it can stand on rough ground.
const deepest_footing = 5

table half_width(mold: Mold, row: Int) -> Int {
  :tower | 0..=3  => 8
  :tower | 4..=23 => 7
  :tower | 24     => 8
  :tower | _      => 9
  :wall  | _      => 14
  :spire | 0..=12 => 4
  :spire | 13     => 5
  :spire | _      => (27 - row) / 2
}

// The cells that a mold fills if it's set down on the sand under `at`, from the bottom up.
pub fn Mold.spots(self, sand: Grid, at: Vec2) -> List<Spot> {
  middle = line(at.x).clamp(0, sand.width - 1)
  base = sand.floor_at(middle, line(at.y))
  var spots = footing(sand, middle, base, half_width(self, 0))
  for row in 0..@height {
    half = half_width(self, row)
    is_notched = @has_battlements and row >= @height - battlement_height
    for across in 0..2 * half {
      if is_notched and across % 5 >= 3 { continue }
      spots.push(Spot { x: middle - half + across, y: base + row })
    }
  }

  spots.filter(spot => sand.has(spot.x, spot.y))
}

fn footing(sand: Grid, middle: Int, base: Int, half: Int) -> List<Spot> {
  var spots = List<Spot>()
  for x in max(middle - half, 0)..min(middle + half, sand.width) {
    floor = sand.floor_at(x, base)
    if base - floor > deepest_footing { continue }
    for y in floor..base { spots.push(Spot { x, y }) }
  }

  spots
}
