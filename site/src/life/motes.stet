// Mist, dust and sea spray. They're only for show, and hold none of the beach's sand or water.
import shading { Vec2, direction, vec2 }
import ../play/tools { Stroke }
import ../rules/beach { Beach }
import ../rules/places { line }
import ../rules/currents
import ../rules/dice { Dice }

// `lifetime` is in steps, and `drag` is the share of its speed that a mote keeps in each.
pub table Kind | lifetime: Int | drag: F32 | gravity: F32 {
  mist         | 40            | 0.93      | 0.003
  dust         | 70            | 0.94      | 0
  spray        | 36            | 0.99      | 0.016
}

pub data Mote { kind: Kind, at: Vec2, velocity: Vec2, size: F32, age: Int = 0 }

// The bottle is held off to one side, so that its mist blows across the sand that it wets.
pub const nozzle = vec2(14, 3)

// A big collapse in rough water would make thousands more, which only slow the page.
const most_motes = 2500

pub type Motes { pub readonly all: List<Mote> = [], dice: Dice = Dice(3) }

pub fn Motes.new() -> Motes { Motes {} }

fn Motes.add(edit self, kind: Kind, at: Vec2, velocity: Vec2, scatter: F32) {
  if @all.size >= most_motes { return }
  nudge = direction(@dice.between(0, 6.3)) * @dice.between(0, scatter)
  @all.push(Mote { kind, at, velocity: velocity + nudge, size: @dice.between(0.5, 1) })
}

pub fn Motes.stir_up(edit self, stroke: Stroke, touched_sand: Bool) {
  if stroke.tool == :spray {
    for _ in 0..24 {
      @add(:mist, stroke.to + nozzle, nozzle * @dice.between(-0.12, -0.06), 0.65)
    }
  } else if touched_sand and stroke.tool.radius > 0 and @dice.one_in(2) {
    @add(:dust, stroke.to, vec2(0, 0.05), stroke.tool.radius * 0.08)
  }
}

pub fn Motes.step(edit self, beach: Beach) {
  for edit mote in @all {
    mote.velocity = mote.velocity * mote.kind.drag - vec2(0, mote.kind.gravity)
    mote.at += mote.velocity
    mote.age += 1
  }

  @all.retain(mote => mote.age < mote.kind.lifetime)
  @rise_from_waves(beach)
  @rise_from_rubble(beach)
}

// Spray flies from the steep front of a wave.
fn Motes.rise_from_waves(edit self, beach: Beach) {
  for stream in beach.water.streams {
    if stream.speed > -0.06 { continue }
    crest = currents.level_over(beach.sand, stream.x + 1, stream.y)
    steepness = crest - currents.level_over(beach.sand, stream.x, stream.y)
    for _ in 0..(steepness * 2.5).to_int_clamped(0, 4) {
      @add(:spray, vec2(F32(stream.x) + 1, crest), vec2(stream.speed - 0.3, 0.2), 0.18)
    }
  }
}

// Falling rubble trails dust, and splashes when it meets the water.
fn Motes.rise_from_rubble(edit self, beach: Beach) {
  for clod in beach.falling {
    is_in_water = beach.sand.at(line(clod.at.x), line(clod.at.y)).free_water() > 0
    if is_in_water and clod.velocity.y < -0.3 {
      @add(:spray, clod.at, vec2(0, clod.velocity.y * -0.6), 0.25)
    } else if @dice.below(1500) < clod.load.grains {
      @add(:dust, clod.at, clod.velocity * 0.3, 0.3)
    }
  }
}
