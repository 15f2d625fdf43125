// Paper flags, which stand wherever they're planted for as long as the sand does.
import shading { Vec2, vec2 }
import ../rules/clods
import ../rules/places { ground_under }
import ../rules/grid { Grid }

// There are only this many, so planting another pulls up the oldest.
pub const in_packet = 12

// `number` counts the flags that came before, and chooses this one's color.
pub data Flag { number: Size, foot: Vec2, speed: F32 = 0, tilt: F32 = 0 }

pub fn next(flags: [Flag], foot: Vec2) -> Flag {
  number = flags.last().map(last => last.number + 1) else 0
  Flag { number, foot }
}

pub fn plant(edit flags: List<Flag>, sand: Grid, at: Vec2) {
  flags.push(next(flags, vec2(at.x, ground_under(sand, at))))
  if flags.size > in_packet { _ = flags.remove(0) }
}

// A flag falls when the sand goes from under it, and leans farther each time.
pub fn Flag.settle(edit self, sand: Grid) {
  height = max(@foot.y - @speed - clods.gravity, ground_under(sand, @foot))
  @speed = max(@foot.y - height, 0)
  @foot.y = height
  @tilt = (@tilt + @speed * (if @number % 2 == 0 { 0.04 } else { -0.04 })).clamp(-0.9, 0.9)
}
