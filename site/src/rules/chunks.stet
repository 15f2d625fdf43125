// Sand that has lost its connection to the ground. It falls and tumbles as one rigid body, until
// the knocks that it has taken break it into clods.
import bytes { Bytes }
import shading { Vec2, direction, vec2 }
import ./cell { Load }
import ./clods { Clod }
import ./dice { Dice }
import ./grid { Grid, Line }
import ./places { center, line }
import ./proofs/connection { is_grounded, nothing_floats }
import ./proofs/descent
import ./survey { Survey }

// A chunk crumbles once the ground has changed its speed by this much in all. That's one fall of
// twenty cells, or about a second of lying still.
pub const toughness: F32 = 0.9

// Anything smaller than this is only crumbs.
const fewest_lumps = 5

// One cell of a chunk. `offset` is its place before the chunk turned, measured from the center.
pub data Lump { offset: Vec2, load: Load }

pub data Body {
  at: Vec2,
  inertia: F32,
  velocity: Vec2 = Vec2.zero(),
  angle: F32 = 0,
  spin: F32 = 0,
  damage: F32 = 0,
}

pub data Chunk { body: Body, lumps: List<Lump> }

// Castle files have the name that the field had at first.
pub Chunk is Bytes { lumps as "pieces" }

spec fn grains_of(lumps: [Lump]) -> Int { lumps.sum(lump => lump.load.grains) }

pub spec fn grains_in(chunks: [Chunk]) -> Int { chunks.sum(chunk => grains_of(chunk.lumps)) }

// Whether the cells that were cut off from the ground have lost all of their sand, and no other
// cell has changed at all.
pub spec fn is_what_stood(after: Grid, before: Grid) -> Bool {
  after.width == before.width and every x in 0..before.width {
    every y in 0..grid.height {
      if before.is_solid(x, y) and not is_grounded(before, x, y) {
        after.at(x, y).grains == 0
      } else {
        after.at(x, y) == before.at(x, y)
      }
    }
  }
}

// Whether the only change is that some solid cells have been emptied.
spec fn is_dug_from(after: Grid, before: Grid) -> Bool {
  after.width == before.width and every i, each in after.cells {
    each == before.cells[i] or (before.cells[i].is_solid() and each.grains == 0)
  }
}

// Takes all the solid sand that the survey didn't reach out of the grid, and sets it falling.
pub fn release(edit sand: Grid, edit chunks: List<Chunk>, ground: Survey) {
  proved require ground.is_true_of(sand) and ground.is_complete(sand)
  claim sand.total.grains + grains_in(chunks) == old (sand.total.grains + grains_in(chunks))
  claim nothing_floats(sand)
  claim is_what_stood(sand, old sand)
  claim descent.has_only_gained(chunks, old chunks)

  for x in 0..sand.width {
    invariant sand.total.grains + grains_in(chunks) == old (sand.total.grains + grains_in(chunks))
    invariant is_dug_from(sand, old sand) and descent.has_only_gained(chunks, old chunks)

    for y in 0..grid.height {
      invariant sand.total.grains + grains_in(chunks) == old (sand.total.grains + grains_in(chunks))
      invariant ground.is_true_of(sand) and ground.covers(sand, grid.index(x, y))

      if is_adrift(sand, ground, x, y) { chunks.push(lift(edit sand, ground, x, y)) }
    }
  }

  proof survey.nothing_floats_if_covered(ground, sand)
  prove every x in 0..sand.width {
    every y in 0..grid.height {
      (ground.owner(x, y) is not none) == is_grounded(old sand, x, y)
    }
  } by {
    survey.finds_exactly_the_grounded(ground, old sand, x, y)
  }
}

fn is_adrift(sand: Grid, ground: Survey, x: Line, y: Line) -> Bool {
  sand.is_solid(x, y) and ground.owner(x, y) is none and sand.has(x, y)
}

// Digs out a solid cell, and all those that are joined to it.
fn lift(edit sand: Grid, ground: Survey, x: Line, y: Line) -> Chunk {
  proved require ground.is_true_of(sand) and is_adrift(sand, ground, x, y)
  claim ground.is_true_of(sand)
  claim sand.total.grains + grains_of(result.lumps) == old sand.total.grains
  claim is_dug_from(sand, old sand)
  claim not sand.is_solid(x, y)
  claim descent.is_just_lifted(result.body) and descent.is_in_flight(result)

  var lumps: List<Lump> = [dig_lump(edit sand, x, y)], edges: List<(Line, Line)> = [(x, y)]
  spec first_dug = sand
  while edges.pop() is some((at_x, at_y)) {
    for (next_x, next_y) in [
      (at_x - 1, at_y),
      (at_x + 1, at_y),
      (at_x, at_y - 1),
      (at_x, at_y + 1),
    ] {
      invariant sand.total.grains + grains_of(lumps) == old sand.total.grains
      invariant is_dug_from(sand, first_dug) and ground.is_true_of(sand)
      invariant lumps.size > 0 and every lump in lumps {
        lump.load.grains >= cell.loose_grains and 0 <= lump.offset.y <= 120
      }

      if is_adrift(sand, ground, next_x, next_y) {
        lumps.push(dig_lump(edit sand, next_x, next_y))
        edges.push((next_x, next_y))
      }
    }
  }

  prove grains_of(lumps) >= cell.loose_grains * lumps.size
  body = Body(lumps, sand)
  Chunk { body, lumps: lumps.map(lump => Lump { ..lump, offset: lump.offset - body.at }) }
}

fn dig_lump(edit sand: Grid, x: Line, y: Line) -> Lump {
  proved require sand.has(x, y)
  claim sand.total.grains + result.load.grains == old sand.total.grains
  claim 0 <= result.offset.y <= 120 and result.load.grains == old sand.at(x, y).grains
  claim sand.width == old sand.width and sand.at(x, y).grains == 0
  claim every i, each in sand.cells { i == grid.index(x, y) or each == (old sand.cells)[i] }

  var load = Load {}
  sand.dig(x, y, cell.packed_grains, edit load)
  Lump { offset: center(x, y), load }
}

// A new chunk starts to tip away from the wall that it has cracked off.
fn Body.new(lumps: [Lump], sand: Grid) -> Body {
  proved require 0 < lumps.size <= descent.most_lumps
    and every lump in lumps { 0 <= lump.offset.y <= 120 }
  claim descent.is_just_lifted(result)

  var at = Vec2.zero(), inertia: F32 = 1, lean: F32 = 0
  for done, lump in lumps {
    // Each lump adds its share of at most the height of the sky, and a little rounding.
    invariant 0 <= at.y and F64(at.y) <= F64(done) * (120.1 / F64(lumps.size) + 1e-5)

    proof descent.average_stays_low(at.y, lump.offset.y, done, lumps.size)
    at += lump.offset / F32(lumps.size)
  }

  for lump in lumps {
    proof descent.spread_is_not_negative(lump.offset - at, lumps.size, inertia)
    inertia += (lump.offset - at).length_squared() / F32(lumps.size)
    (x, y) = (line(lump.offset.x), line(lump.offset.y))
    lean += solidity(sand, x - 2, y) - solidity(sand, x + 2, y)
  }

  push = lean.clamp(-4, 4) * 0.035
  Body { at, inertia, velocity: vec2(push, 0), spin: -push / (2 * inertia.sqrt()) }
}

fn solidity(sand: Grid, x: Line, y: Line) -> F32 {
  if sand.is_solid(x, y) { 1 } else { 0 }
}

// Moves every chunk on by a step, and turns those that break into clods.
pub fn tumble(sand: Grid, edit chunks: List<Chunk>, edit falling: List<Clod>, edit dice: Dice) {
  proved require every chunk in chunks { descent.is_in_flight(chunk) }
  claim descent.all_follow(chunks, old chunks)
  claim every chunk in old chunks { descent.is_spared(chunk, sand, chunks) }
  claim grains_in(chunks) + clods.grains_in(sand, falling)
    == old (grains_in(chunks) + clods.grains_in(sand, falling))

  for i in reverse 0..chunks.size {
    invariant i <= chunks.size and every at in 0..i { identical(chunks[at], (old chunks)[at]) }
    invariant every at in i..old chunks.size {
      descent.is_spared((old chunks)[at], sand, chunks[i..])
    }

    invariant grains_in(chunks) + clods.grains_in(sand, falling)
      == old (grains_in(chunks) + clods.grains_in(sand, falling))

    chunks[i].fall(sand)
    if chunks[i].is_broken() { crumble(chunks.remove(i), edit falling, edit dice) }
  }
}

// Damage that isn't a number would never pass the limit, so it counts as too much.
fn Chunk.is_broken(self) -> Bool {
  not (@body.damage <= toughness) or @lumps.size < fewest_lumps
}

fn Chunk.fall(edit self, sand: Grid) {
  proved require descent.is_in_flight(self)
  claim identical(@lumps, old @lumps)
  claim if @body.damage <= toughness { descent.follows(self, old self) }
  claim if descent.is_in_the_clear(old self, sand) { @body.damage == old @body.damage }

  @body.velocity.y = max(@body.velocity.y - clods.gravity, -clods.top_speed)
  @body.at += @body.velocity
  @body.angle += @body.spin

  spec dropped = @body
  prove -0.95 <= dropped.velocity.y <= 0.91
  prove F64(dropped.velocity.y) <= 1.01 * F64(dropped.damage) - 0.01
  turn = direction(@body.angle)
  for knocks, lump in @lumps {
    invariant identical(@body.at, dropped.at) and not (@body.inertia < 1)
    invariant if descent.is_in_the_clear(old self, sand) { @body.damage == dropped.damage }
    invariant if @body.damage <= toughness { descent.is_knocked_from(@body, dropped, knocks) }

    spec before = @body
    arm = lump.offset.rotate(turn)
    (x, y) = (line(@body.at.x + arm.x), line(@body.at.y + arm.y))
    if sand.is_solid(x, y) { @body.strike(arm, way_out(sand, x, y)) }
    prove if @body.damage <= toughness { descent.is_knocked_from(@body, dropped, knocks + 1) } by {
      descent.knocks_add_up(@body, before, dropped, knocks)
      prove descent.is_one_knock(before.velocity.y, before.damage, @body.velocity.y, @body.damage)
    }
  }

  prove 0 <= F64(@lumps.size) <= 36000
  prove if @body.damage <= toughness { -1.9 <= @body.velocity.y <= 1.9 }
}

fn way_out(sand: Grid, x: Line, y: Line) -> Vec2 {
  claim result.y.abs() <= 1.001

  sideways = solidity(sand, x - 1, y) - solidity(sand, x + 1, y)
  upward = solidity(sand, x, y - 1) - solidity(sand, x, y + 1)
  vec2(sideways, upward).normalize() else vec2(0, 1)
}

fn Body.velocity_at(self, arm: Vec2) -> Vec2 { @velocity + vec2(-arm.y, arm.x) * @spin }

// Stops the point at `arm` from moving any farther into the sand. Sand doesn't bounce.
fn Body.strike(edit self, arm: Vec2, normal: Vec2) {
  proved require normal.y.abs() <= 1.001 and not (@inertia < 1)
  claim identical(@at, old @at) and identical(@inertia, old @inertia)
  claim if @damage <= toughness { old @damage <= @damage }
  claim if @damage <= toughness and old @damage >= 0 and -1.9 <= old @velocity.y <= 1.9 {
    descent.is_one_knock(old @velocity.y, old @damage, @velocity.y, @damage)
  }

  approach = -@velocity_at(arm).dot(normal)
  if approach <= 0 { return }
  leverage = arm.cross(normal)
  impulse = approach / (1 + leverage * leverage / @inertia)
  prove not (impulse < 0)
  prove if @damage + impulse <= toughness and @damage >= 0 and -1.9 <= @velocity.y <= 1.9 {
    descent.is_one_knock(@velocity.y, @damage, @velocity.y + normal.y * impulse, @damage + impulse)
  } by {
    descent.knock_costs_damage(@velocity.y, @damage, normal.y, impulse)
  }

  @velocity += normal * impulse
  @spin += leverage * impulse / @inertia
  @damage += impulse
}

fn crumble(chunk: Chunk, edit falling: List<Clod>, edit dice: Dice) {
  claim falling.sum(clod => clod.load.grains)
    == (old falling).sum(clod => clod.load.grains) + grains_of(chunk.lumps)

  turn = direction(chunk.body.angle)
  for lump in chunk.lumps {
    arm = lump.offset.rotate(turn)
    scatter = vec2(dice.between(-0.2, 0.2), dice.between(0, 0.25))
    velocity = chunk.body.velocity_at(arm) + scatter
    falling.push(Clod { at: chunk.body.at + arm, velocity, load: lump.load })
  }
}
