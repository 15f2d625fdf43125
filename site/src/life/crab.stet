// A crab, which potters along the sand and the sea bed, and turns back at any wall or drop.
import shading { Vec2, vec2 }
import ../rules/dice { Dice }
import ../rules/grid { Grid }
import ../rules/places { ground_under }

const pace: F32 = 0.09

// `heading` is -1 or 1, or 0 while it rests.
pub data Crab { at: Vec2, heading: F32 = 0 }

pub fn Crab.step(edit self, sand: Grid, edit dice: Dice) {
  if dice.one_in(150) { @heading = F32(dice.below(3)) - 1 }
  ahead = @at + vec2(@heading * 3, 1)
  is_blocked = not (0 < ahead.x < F32(sand.width)) or (ground_under(sand, ahead) - @at.y).abs() > 3
  if is_blocked { @heading = -@heading } else { @at.x += @heading * pace }
  @at.y += ((ground_under(sand, @at + vec2(0, 1)) - @at.y) * 0.2).clamp(-0.6, 0.3)
}
