// What it means for a chunk to fall, and why it has to come down. This file is only for proofs.
import shading { Vec2, direction, vec2 }
import ../chunks { Body, Chunk, toughness }
import ../clods { gravity, top_speed }
import ../grid { Grid }
import ../places { line }

// All of the sand that a grid can hold wouldn't fill more cells than this.
pub const most_lumps = 36_000

pub spec fn is_just_lifted(body: Body) -> Bool {
  0 <= body.at.y <= 125 and body.velocity.y == 0 and body.damage == 0 and not (body.inertia < 1)
}

// What's true of a chunk for as long as it's whole. Only a knock can send it upward.
pub spec fn is_in_flight(chunk: Chunk) -> Bool {
  chunk.lumps.size <= most_lumps
    and not (chunk.body.inertia < 1)
    and 0 <= chunk.body.damage <= toughness
    and -1.9 <= chunk.body.velocity.y
    and F64(chunk.body.velocity.y) <= 1.01 * F64(chunk.body.damage)
}

// Whether `after` is the same chunk a step later. Gravity has sped it up and moved it, and only
// knocks have held it back, which all count toward crumbling it. The last number is for rounding.
pub spec fn follows(after: Chunk, before: Chunk) -> Bool {
  speed = max(before.body.velocity.y - gravity, -top_speed)
  knocks = F64(after.body.damage) - F64(before.body.damage)
  identical(after.lumps, before.lumps)
    and is_in_flight(after)
    and identical(after.body.at.y, before.body.at.y + speed)
    and after.body.damage >= before.body.damage
    and (F64(after.body.velocity.y) - F64(speed)).abs() <= 1.01 * knocks + 0.0073
}

// Whether its next move leaves all of its lumps out of solid sand.
pub spec fn is_in_the_clear(chunk: Chunk, sand: Grid) -> Bool {
  body = chunk.body
  at = body.at + vec2(body.velocity.x, max(body.velocity.y - gravity, -top_speed))
  turn = direction(body.angle + body.spin)
  every lump in chunk.lumps {
    not sand.is_solid(
      line(at.x + lump.offset.rotate(turn).x),
      line(at.y + lump.offset.rotate(turn).y),
    )
  }
}

// Whether a chunk of five cells or more that strikes nothing is still whole, and undamaged by it.
pub spec fn is_spared(chunk: Chunk, sand: Grid, after: [Chunk]) -> Bool {
  if chunk.lumps.size >= 5 and is_in_the_clear(chunk, sand) {
    any later in after {
      follows(later, chunk) and later.body.damage == chunk.body.damage
    }
  }
}

// Whether each of these chunks was one of those a step ago.
pub spec fn all_follow(after: [Chunk], before: [Chunk]) -> Bool {
  every chunk in after {
    any earlier in before { follows(chunk, earlier) }
  }
}

// Whether the only change is that some chunks have just been lifted.
pub spec fn has_only_gained(after: [Chunk], before: [Chunk]) -> Bool {
  after.size >= before.size and every at, chunk in after {
    if at < before.size {
      identical(chunk, before[at])
    } else {
      is_just_lifted(chunk.body) and is_in_flight(chunk)
    }
  }
}

// ## Why it comes down

// Whatever it strikes, a chunk has crumbled or gone right through the bedrock within 25 seconds.
// That's the worst that rounding could do. The tests allow it four.
pub proof fn no_chunk_stays_up(flight: [Chunk]) {
  require flight.size > 0 and is_just_lifted(flight[0].body) and is_in_flight(flight[0])
  require every step in 1..flight.size { follows(flight[step], flight[step - 1]) }
  require every chunk in flight { chunk.body.at.y >= 0 }
  claim flight.size <= 1500

  if flight.size > 1500 { loses_loft(flight, 1500) }
}

// A chunk's height, with an allowance for its speed and for the knocks that it can still take.
spec fn loft(body: Body) -> F64 {
  F64(body.at.y) + 100 * F64(max(body.velocity.y, -top_speed)) - 101 * F64(body.damage) + 186
}

proof fn loses_loft(flight: [Chunk], steps: Size) {
  require steps < flight.size and steps <= 1500
  require is_just_lifted(flight[0].body) and is_in_flight(flight[0])
  require every step in 1..flight.size { follows(flight[step], flight[step - 1]) }
  require every chunk in flight { chunk.body.at.y >= 0 }
  decreases steps
  claim loft(flight[steps].body) <= 311.5 - 0.21 * F64(steps)
  claim 0 <= flight[steps].body.at.y <= 320 and loft(flight[steps].body) >= 0

  if steps == 0 { return }
  loses_loft(flight, steps - 1)
  prove is_in_flight(flight[steps - 1]) and follows(flight[steps], flight[steps - 1])
  step_loses_loft(flight[steps], flight[steps - 1])
  prove 1 <= F64(steps) <= 1500 and F64(steps) == F64(steps - 1) + 1
}

proof fn step_loses_loft(after: Chunk, before: Chunk) {
  require is_in_flight(before) and follows(after, before) and 0 <= before.body.at.y <= 320
  require after.body.at.y >= 0
  claim loft(after.body) <= loft(before.body) - 0.215
  claim F64(after.body.at.y) <= loft(after.body) <= 1000 and 0 <= loft(before.body) <= 1000

  prove -1.9 <= before.body.velocity.y <= 0.91 and -1.9 <= after.body.velocity.y <= 0.91

  speed = max(before.body.velocity.y - gravity, -top_speed)
  prove -0.95 <= speed <= 0.9
  prove 0 <= after.body.at.y <= 321
  prove F64(after.body.at.y) <= F64(before.body.at.y) + F64(speed) + 0.0001
  prove F64(speed) + 100 * (F64(speed) - F64(max(before.body.velocity.y, -top_speed))) <= -0.949
  prove F64(max(after.body.velocity.y, -top_speed))
    <= F64(speed) + 1.01 * (F64(after.body.damage) - F64(before.body.damage)) + 0.00731
}

// ## Why only damage holds it back

pub spec fn is_one_knock(speed: F32, damage: F32, new_speed: F32, new_damage: F32) -> Bool {
  (F64(new_speed) - F64(speed)).abs() <= 1.01 * (F64(new_damage) - F64(damage)) + 1.9e-7
}

pub spec fn is_knocked_from(after: Body, before: Body, knocks: Size) -> Bool {
  after.damage >= before.damage
    and (F64(after.velocity.y) - F64(before.velocity.y)).abs()
      <= 1.01 * (F64(after.damage) - F64(before.damage)) + 2e-7 * F64(knocks)
}

pub proof fn knock_costs_damage(speed: F32, damage: F32, upward: F32, impulse: F32) {
  require -1.9 <= speed <= 1.9 and 0 <= damage <= toughness and -1.001 <= upward <= 1.001
  require 0 <= impulse <= 1 and damage + impulse <= toughness
  claim is_one_knock(speed, damage, speed + upward * impulse, damage + impulse)
}

pub proof fn knocks_add_up(after: Body, before: Body, first: Body, knocks: Size) {
  require knocks < most_lumps and -0.95 <= first.velocity.y <= 0.91
  require 0 <= first.damage <= before.damage <= after.damage <= toughness
  require is_knocked_from(before, first, knocks)
  claim -1.9 <= before.velocity.y <= 1.9
  claim if is_one_knock(before.velocity.y, before.damage, after.velocity.y, after.damage) {
    is_knocked_from(after, first, knocks + 1)
  }

  prove 0 <= F64(knocks) <= 36000
  prove F64(knocks + 1) == F64(knocks) + 1
  prove -1.9 <= before.velocity.y <= 1.9
  prove if is_one_knock(before.velocity.y, before.damage, after.velocity.y, after.damage) {
    -3 <= after.velocity.y <= 3
  }
}

// ## Why it starts no higher than the sky

pub proof fn average_stays_low(average: F32, height: F32, done: Size, count: Size) {
  require done <= count and 0 < count <= most_lumps and 0 <= height <= 120
  require 0 <= average and F64(average) <= F64(done) * (120.1 / F64(count) + 1e-5)
  claim average <= 125
  claim 0 <= average + height / F32(count)
  claim F64(average + height / F32(count)) <= F64(done + 1) * (120.1 / F64(count) + 1e-5)

  prove 1 <= F64(count) <= 36000 and 0 <= F64(done) <= F64(count) and F64(done + 1) == F64(done) + 1
  prove 1 <= F32(count) <= 36000

  each = 120.1 / F64(count) + 1e-5
  prove 0 <= each <= 121
  prove F64(count) * each <= 121
  prove F64(done) * each <= 121
  prove average <= 125
  prove 0 <= height / F32(count) <= 120
  prove F64(height / F32(count)) <= 120.05 / F64(count)
  prove F64(average + height / F32(count)) <= F64(average) + 120.09 / F64(count) + 0.9e-5
}

pub proof fn spread_is_not_negative(arm: Vec2, count: Size, inertia: F32) {
  require 0 < count <= most_lumps and not (inertia < 1)
  claim not (inertia + arm.length_squared() / F32(count) < 1)

  prove 1 <= F32(count) <= 36000
}
