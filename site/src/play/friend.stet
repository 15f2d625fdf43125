// A friend who builds until somebody else does. They have only the tools that a person has.
import shading { vec2 }
import ../rules/beach { Beach }
import ../rules/day
import ./plans { Castle, Move }
import ./tools { Hand }

// How far the hand travels between moves in a step, in cells.
const reach: F32 = 1.2

type Chore = clearing | building | keeping | resting

// What the friend means to do, and how far they've got.
pub type Agenda {
  chore: Chore = :resting,
  castle: Castle = :citadel,
  moves: List<Move> = [],
  progress: Int = 0,
  held: Hand = Hand { tool: :scoop, at: vec2(20, 70), is_pressed: false },
}

pub fn Agenda.new() -> Agenda { Agenda {} }

pub fn Agenda.build(edit self, castle: Castle) {
  (@chore, @castle, @moves, @progress) = (:building, castle, castle.moves(), 0)
}

// They level what's left of yesterday's castle, and then build this one.
pub fn Agenda.start_over(edit self, castle: Castle) { self = Agenda { chore: :clearing, castle } }

pub fn Agenda.moves_left(self) -> Size { @moves.size }

// Their hand in the next step, unless they have nothing to do.
pub fn Agenda.next_hand(edit self, beach: Beach) -> Hand? {
  if @moves.is_empty() { @find_work(beach) }
  move = copy try @moves.first()
  @held.tool = move.tool
  if @progress == 0 { @travel_to(move) } else { @carry_out(move) }
  @held
}

fn Agenda.travel_to(edit self, move: Move) {
  way = move.from - @held.at
  @held.is_pressed = false
  @held.at += way.normalize_or_zero() * min(way.length(), reach)
  if way.length() <= reach { @progress = 1 }
}

fn Agenda.carry_out(edit self, move: Move) {
  @held.is_pressed = true
  @held.at = move.from.mix(move.to, F32(@progress - 1) / F32(move.steps))
  @progress += 1
  if @progress > move.steps + 1 {
    _ = @moves.remove(0)
    @progress = 0
  }
}

fn Agenda.find_work(edit self, beach: Beach) {
  match @chore {
    :clearing => (@chore, @moves) = (:building, plans.clear_ruins(beach.sand) + @castle.moves())
    :building if @castle.has_keeper => (@chore, @moves) = (:keeping, plans.moat())
    :building => @chore = :resting
    :keeping => {
      is_time_to_look = beach.age() % day.steps_per_second == 0
      if is_time_to_look and plans.rescue(beach.sand) is some(move) { @moves.push(move) }
    }
    :resting => {}
  }
}
