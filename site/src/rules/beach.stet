// All of the sand, wherever it is, and the order in which the rules act on it.
import shading { Vec2 }
import ./cell { Drops, Grains, Load }
import ./chunks { Chunk }
import ./clods { Clod }
import ./currents { Currents, Stream }
import ./day { Weather }
import ./dice { Dice }
import ./grid { Grid }
import ./handling { Spot }
import ./joints { Joint }
import ./moisture
import ./proofs/connection { nothing_floats }
import ./proofs/descent
import ./sea
import ./sliding
import ./survey { Survey }

// `supply` is the number of grains that the beach began with, and every method claims to leave it
// alone. `clock` is the time of day, in steps from the first noon. A step that's taken while the
// day is held counts in `held_steps` instead.
pub type Beach {
  pub readonly sand: Grid,
  pub readonly pail: Load,
  pub readonly falling: List<Clod> = [],
  pub readonly tumbling: List<Chunk> = [],
  pub readonly water: Currents,
  pub readonly joints: List<Joint> = [],
  pub readonly clock: Size,
  pub readonly held_steps: Size = 0,
  pub readonly is_day_held: Bool = false,
  pub readonly supply: Size,
  pub readonly dice: Dice,
}
  // No grain is ever created or lost.
  claim clods.grains_in(@sand, @falling) + chunks.grains_in(@tumbling) + @pail.grains == @supply
  claim every chunk in @tumbling { descent.is_in_flight(chunk) }

pub fn Beach.new(take sand: Grid, pail: Load = Load {}, clock: Size = 0) -> Beach {
  supply = sand.total.grains + pail.grains
  Beach { water: Currents(sand), sand, pail, supply, clock, dice: Dice(1) }
}

// All that it takes for a beach to go on just as it would have. The rest is worked out from these.
pub data Parts {
  sand: Grid,
  pail: Load,
  falling: List<Clod>,
  tumbling: List<Chunk>,
  streams: List<Stream>,
  joints: List<Joint>,
  clock: Size,
  held_steps: Size,
  is_day_held: Bool,
  dice: Dice,
}

// A beach that was put away in the middle of things.
pub fn Beach.resume(take parts: Parts) -> Beach {
  proved require every chunk in parts.tumbling { descent.is_in_flight(chunk) }
  proved require every stream in parts.streams { parts.sand.has(stream.x, stream.y) }
  proved require parts.are_countable()
  claim never panics

  Beach {
    supply: parts.grains(),
    water: Currents.resume(parts.sand, take parts.streams),
    sand: take parts.sand,
    pail: parts.pail,
    falling: take parts.falling,
    tumbling: take parts.tumbling,
    joints: take parts.joints,
    clock: parts.clock,
    held_steps: parts.held_steps,
    is_day_held: parts.is_day_held,
    dice: parts.dice,
  }
}

// Whether there are few enough grains that counting them can't overflow.
spec fn Parts.are_countable(self) -> Bool {
  @pail.grains <= 1 << 50
    and @falling.size <= 1 << 20
    and @tumbling.size <= 1 << 20
    and (every clod in @falling { clod.load.grains <= cell.packed_grains })
    and every chunk in @tumbling {
      chunk.lumps.size <= descent.most_lumps
        and every lump in chunk.lumps { lump.load.grains <= cell.packed_grains }
    }
}

fn Parts.grains(self) -> Size {
  proved require @are_countable()
  claim result == clods.grains_in(@sand, @falling) + chunks.grains_in(@tumbling) + @pail.grains
  claim never panics

  proof sum_bounds(@sand.cells, each => each.grains, 0, cell.packed_grains)
  proof sum_bounds(@falling, clod => clod.load.grains, 0, cell.packed_grains)
  prove every chunk in @tumbling { 0 <= chunk.lumps.sum(lump => lump.load.grains) <= 1 << 21 } by {
    sum_bounds(chunk.lumps, lump => lump.load.grains, 0, cell.packed_grains)
  }

  proof sum_bounds(@tumbling, chunk => chunk.lumps.sum(lump => lump.load.grains), 0, 1 << 21)
  @sand.total.grains
    + @pail.grains
    + @falling.sum(clod => clod.load.grains)
    + @tumbling.sum(chunk => chunk.lumps.sum(lump => lump.load.grains))
}

pub fn Beach.weather(self) -> Weather { Weather.at(@clock) }

// Every step that it has taken. Whatever carries on while the day is held keeps time by this.
pub fn Beach.age(self) -> Size { @clock + @held_steps }

// Whether one step has passed since `before`, which the day's clock has counted unless it's held.
pub spec fn Beach.is_a_step_after(self, before: Beach) -> Bool {
  @is_day_held == before.is_day_held
    and @clock == before.clock + (if @is_day_held { 0 } else { 1 })
    and @held_steps == before.held_steps + (if @is_day_held { 1 } else { 0 })
}

// Whether all that's changed is that the day has been held, or let go.
pub spec fn Beach.is_toggled_from(self, before: Beach) -> Bool {
  @is_day_held != before.is_day_held
    and identical(self, Beach { ..before, is_day_held: @is_day_held })
}

pub fn Beach.toggle_hold(edit self) {
  claim @is_toggled_from(old self)

  @is_day_held = not @is_day_held
}

// ## What a builder does

pub fn Beach.dig(edit self, spots: [Spot], most: Grains) {
  claim @supply == old @supply

  handling.dig(edit @sand, edit @pail, spots, most)
}

pub fn Beach.press(edit self, spots: [Spot], limit: Grains) {
  claim @supply == old @supply

  handling.press(edit @sand, edit @pail, spots, limit)
}

pub fn Beach.pack(edit self, spots: [Spot]) {
  claim @supply == old @supply

  handling.pack(edit @sand, spots)
}

pub fn Beach.drop_handful(edit self, at: Vec2, velocity: Vec2) {
  claim @supply == old @supply

  load = handling.handful(edit @pail, cell.loose_grains / 2)
  if load.grains > 0 { @falling.push(Clod { at, velocity, load }) }
}

// Mist only settles in the pores, so it never makes a puddle.
pub fn Beach.moisten(edit self, spot: Spot, most: Drops) {
  claim @supply == old @supply

  @sand.add_water(spot.x, spot.y, min(most, @sand.at(spot.x, spot.y).empty_pores()))
}

// ## What time does

pub fn Beach.step(edit self) {
  claim @supply == old @supply
  claim nothing_floats(@sand)
  claim Beach.break_off.calls.size == 1

  // Every chunk falls in every step, and what crumbles off it can only end up on the beach. Without
  // the count of calls, a chunk that was never moved would pass as one that had just been lifted.
  claim chunks.tumble.calls.size == 1 and clods.fly.calls.size == 1
  claim every chunk in @tumbling {
    descent.is_just_lifted(chunk.body)
      or any earlier in old @tumbling { descent.follows(chunk, earlier) }
  }

  claim @pail.grains == old @pail.grains

  // A held day keeps its sun and its tide, and dries nothing.
  claim @is_a_step_after(old self)
  claim if old @is_day_held { identical(@weather(), old @weather()) }
  claim moisture.evaporate.calls.size == if old @is_day_held { 0 } else { 1 }

  // Held or not, sand slides, water wicks, and the waves move on.
  claim sliding.slide.calls.size == 1 and moisture.wick.calls.size == 1
  claim sea.surge.calls.size == 1
  claim before sea.surge(_, _, step) { step == old @clock + old @held_steps + 1 }

  if @is_day_held { @held_steps += 1 } else { @clock += 1 }
  @move_water()
  sliding.slide(edit @sand, edit @falling, edit @dice)
  chunks.tumble(@sand, edit @tumbling, edit @falling, edit @dice)
  clods.fly(edit @sand, edit @falling)
  @break_off()
}

fn Beach.move_water(edit self) {
  // The sea goes by the day's clock, and so by the hour that's held.
  claim before sea.surge(_, weather, _) { identical(weather, Weather.at(old @clock)) }
  claim before sea.seep(_, _, tide) { identical(tide, Weather.at(old @clock).tide) }
  claim before sea.drain_moats(_, _, tide) { identical(tide, Weather.at(old @clock).tide) }

  (weather, turn) = (@weather(), @age() % moisture.turns)
  sea.surge(edit @sand, weather, @age())
  @water.flow(edit @sand, edit @dice)
  sea.undertow(edit @sand, @water.streams)
  sea.seep(edit @sand, turn, weather.tide)
  sea.drain_moats(edit @sand, turn, weather.tide)
  moisture.wick(edit @sand, turn)
  if not @is_day_held { moisture.evaporate(edit @sand, @clock, weather.sunshine()) }
  handling.drip(edit @pail)
}

// Cracks the most overloaded joint, and then drops whatever isn't connected to the ground. This
// comes last in a step, so that no step ends with sand hanging in the air.
fn Beach.break_off(edit self) {
  claim @supply == old @supply
  claim nothing_floats(@sand)
  claim descent.has_only_gained(@tumbling, old @tumbling)

  // If every overhang can carry its load, only the sand that was already cut off comes away.
  // Otherwise the worst joint is cracked open.
  claim if Survey(old @sand) returns before {
    if joints.all_hold(old @sand, before) {
      chunks.is_what_stood(@sand, old @sand)
    } else {
      any worst in @joints {
        worst.strain > 100
          and worst.is_true_of(old @sand, before)
          and (every joint in @joints { joint.strain <= worst.strain })
          and (old @sand).is_solid(worst.x, worst.bottom)
          and @sand.at(worst.x, worst.bottom).grains == 0
      }
    }
  }

  var ground = Survey(@sand)
  @joints = joints.find(@sand, ground)
  if joints.failing(@joints) is some(joint) {
    proof joint.starts_in_solid_sand(@sand, ground)
    joints.crack(edit @sand, edit @falling, edit @dice, joint)
    ground = Survey(@sand)
  }

  chunks.release(edit @sand, edit @tumbling, ground)
}
