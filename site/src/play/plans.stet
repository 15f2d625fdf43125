// Castles and chores, written as the moves that a hand makes with the ordinary tools.
import shading { Vec2, vec2 }
import ../rules/grid { Grid }
import ../rules/shore
import ./tools { Tool }

// A straight drag that lasts for this many steps.
pub data Move { tool: Tool, from: Vec2, to: Vec2, steps: Int }

// Plans measure heights from the untouched beach.
fn place(x: F32, height: F32) -> Vec2 { vec2(x, shore.height_at(x) + height) }

fn hold(tool: Tool, at: Vec2, steps: Int) -> Move { Move { tool, from: at, to: at, steps } }

fn drag(tool: Tool, from: Vec2, to: Vec2) -> Move {
  Move { tool, from, to, steps: ((to - from).length() * 2).to_int_clamped(1, 1000) }
}

fn set(tool: Tool, x: F32, height: F32) -> List<Move> { [hold(tool, place(x, height + 8), 10)] }

fn window(x: F32, height: F32) -> List<Move> {
  sill = place(x, height).map(F32.floor) + vec2(0, 0.5)
  [drag(:carve, sill, sill + vec2(0, 3))]
}

// Carves a pointed opening, in upright cuts from left to right.
fn arch(x: F32, half_width: Int, height: F32) -> List<Move> {
  List.filled_by(half_width * 2 - 1, cut => {
    across = F32(cut + 1 - half_width)
    radius = F32(half_width) - 0.9
    rise = (radius * radius - across * across).sqrt() - radius - across.abs() * 0.5
    top = place(x, height) + vec2(across, rise)
    Move { tool: :carve, from: place(x + across, 2), to: top, steps: 5 }
  })
}

// Heaps a bridge out from each side in turn, and packs each stretch before it adds the next.
fn bridge(left: F32, right: F32, height: F32) -> List<Move> {
  crown = place((left + right) / 2, height + 6)
  var moves = List<Move>()
  for stretch in 0..3 {
    for end in [left, right] {
      from = on_curve(place(end, height), crown, F32(stretch) / 3)
      to = on_curve(place(end, height), crown, F32(stretch + 1) / 3)
      moves.extend([drag(:heap, from, to), drag(:pack, from, to)])
    }
  }

  moves
}

fn on_curve(foot: Vec2, crown: Vec2, share: F32) -> Vec2 {
  foot + (crown - foot) * vec2(share, share * (2 - share))
}

pub table Castle | has_keeper: Bool {
  citadel        | false
  twin_towers    | true
  viaduct        | false
}

pub fn Castle.moves(self) -> List<Move> {
  parts = match self {
    :citadel => citadel()
    :twin_towers => twin_towers()
    :viaduct => viaduct()
  }

  parts.flat_map(part => part)
}

fn citadel() -> List<List<Move>> {
  [
    set(:tower, 47, 0),
    set(:wall, 66, 0),
    set(:wall, 86, 0),
    set(:tower, 76, 21),
    set(:tower, 118, 0),
    set(:wall, 101, 0),
    set(:spire, 76, 53),
    set(:spire, 47, 32),
    set(:spire, 150, 0),
    set(:flag, 76, 75),
    set(:flag, 47, 58),
    set(:flag, 150, 26),
    window(150, 7),
    arch(76, 5, 13),
    window(76, 32),
    window(76, 55),
    window(47, 15),
    window(47, 34),
    window(118, 15),
    arch(60, 3, 8),
    arch(92, 3, 8),
    arch(103, 3, 8),
    set(:spire, 98, 21),
    window(98, 26),
    set(:flag, 98, 44),
  ]
}

fn twin_towers() -> List<List<Move>> {
  [
    set(:tower, 56, 0),
    set(:tower, 96, 0),
    set(:wall, 76, 0),
    set(:tower, 56, 32),
    set(:tower, 96, 32),
    set(:spire, 39, 0),
    bridge(63, 89, 38),
    arch(76, 6, 12),
    window(56, 14),
    window(96, 14),
    window(56, 44),
    window(96, 44),
    set(:flag, 58.5, 62),
    set(:flag, 98.5, 62),
  ]
}

fn viaduct() -> List<List<Move>> {
  [
    set(:tower, 44, 0),
    set(:tower, 82, 0),
    set(:tower, 120, 0),
    set(:tower, 82, 32),
    set(:spire, 44, 32),
    set(:spire, 120, 32),
    bridge(51, 75, 13),
    bridge(89, 113, 13),
    arch(44, 3, 9),
    arch(82, 3, 9),
    window(120, 12),
    window(82, 43),
    set(:flag, 44, 58),
    set(:flag, 84.5, 62),
    set(:flag, 120, 58),
  ]
}

// A moat has to be shallow and well clear of the walls, or its own bank slumps and undermines them.
pub fn moat() -> List<Move> { [drag(:scoop, place(118, 2), place(133, 2))] }

// Scoops up whatever stands above the beach, a layer at a time from the top.
pub fn clear_ruins(sand: Grid) -> List<Move> {
  var moves = List<Move>()
  for layer in reverse 1..12 {
    height = F32(layer) * 7
    for x in 0..sand.width - 10 by 10 {
      if height_of_sand(sand, x + 5) > height + 1 { moves.push(scrape(x, height)) }
    }
  }

  for x in 20..sand.width by 10 { moves.push(scrape(x, 0)) }
  moves
}

fn scrape(x: Int, height: F32) -> Move {
  rim = height + Tool.scoop.radius - 0.3
  drag(:scoop, place(F32(x) - 1, rim), place(F32(x) + 11, rim))
}

fn height_of_sand(sand: Grid, x: Int) -> F32 {
  F32(sand.floor_at(x, grid.height)) - shore.height_at(F32(x))
}

// Mists the driest part of the castle, if any is starting to weaken.
pub fn rescue(sand: Grid) -> Move? {
  var driest: Vec2? = none, least = 17
  for x in 0..sand.width {
    for y in 0..grid.height {
      is_in_castle = sand.is_solid(x, y) and F32(y) > shore.height_at(F32(x)) + 4
      if is_in_castle and sand.at(x, y).wetness() < least {
        (driest, least) = (vec2(F32(x), F32(y)), sand.at(x, y).wetness())
      }
    }
  }

  hold(:spray, try driest, 45)
}
