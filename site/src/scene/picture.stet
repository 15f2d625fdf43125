// Draws the world, from far to near.
import browser
import graphics { Frame, RenderPass }
import shading { Rgb, Vec2, black, exp }
import ../life/flags
import ../rules/day
import ../rules/places { is_between_ends }
import ../world { World }
import ./backdrop
import ./cursor
import ./field { Field }
import ./light { Light }
import ./outline
import ./props
import ./rocks
import ./sand
import ./seaside
import ./shapes { Sketch }
import ./specks
import ./view
import ./water

// The scenery's clock starts over after this many steps, before an F32 gets too coarse to tell one
// frame from the next.
const clock_period = 10 * day.steps_per_day

// The castle's outline always comes out at night, and `outline` calls it up by day.
pub data Overlays { moisture: Bool, outline: Bool }

pub fn draw(world: World, canvas: HTMLCanvasElement, overlays: Overlays) {
  var frame = Frame.new(canvas)
  camera = view.camera(F32(frame.width) / F32(frame.height))
  seconds = F32(world.beach.age() % clock_period) / day.steps_per_second
  light = Light(world.beach.weather(), seconds, camera.size.x / F32(frame.width))
  field = Field(edit frame, world.beach, light)
  tracing = outline.trace(edit frame, world.finest)
  outline_strength = if overlays.outline { 1.5 } else { light.night }

  scene = frame.render_to_texture(frame.width, frame.height, black.opaque(), (edit pass) => {
    pass.camera = camera
    pass.fill(pixel => backdrop.color_at(pixel.position_2d(), light))
    seaside.scenery(world.beach.sand, light).draw(edit pass, light)
    if outline_strength > 0 {
      pass.fill_with_alpha(
        :alpha,
        pixel => outline.color_at(pixel.position_2d(), tracing, outline_strength, seconds),
      )
    }

    draw_slice(edit pass, field, light, overlays.moisture)
    if not is_between_ends(camera.top_left) {
      pass.fill_with_alpha(:alpha, pixel => rocks.color_at(pixel.position_2d(), light))
    }

    draw_small_things(edit pass, world, light)
  })

  frame.render_to_screen(black, (edit pass) => {
    pass.fill(pixel => develop(pixel.sample(scene, pixel.uv).rgb(), pixel.uv))
  })
}

fn draw_slice(edit pass: RenderPass, field: Field, light: Light, shows_moisture: Bool) {
  pass.fill_with_alpha(:alpha, pixel => water.color_at(pixel.position_2d(), field, light))
  pass.fill_with_alpha(
    :alpha,
    pixel => sand.color_at(pixel.position_2d(), field, light, shows_moisture),
  )
}

fn draw_small_things(edit pass: RenderPass, world: World, light: Light) {
  specks.draw_clods(edit pass, world.beach.falling, light)
  specks.draw_motes(edit pass, world.motes.all, light)

  var sketch = Sketch()
  seaside.shells(edit sketch, world.beach.sand)
  seaside.minnows(edit sketch, world.beach.sand, light)
  seaside.crab(edit sketch, world.crab, light.time)

  // An older castle may have a flag beyond the end, where there's nothing for it to stand on.
  for flag in world.flags {
    if is_between_ends(flag.foot) { props.flag(edit sketch, flag, light.time) }
  }

  for builder in [world.friend, world.person] {
    hand = builder.hand else continue
    if hand.is_mold_or_flag_beyond_end() { continue }
    cursor.draw(edit pass, hand, world.beach, light)
    props.tool(edit sketch, hand, light.time)
    if hand.tool == :flag and not hand.is_pressed {
      props.flag(edit sketch, flags.next(world.flags, hand.at), light.time)
    }
  }

  sketch.draw(edit pass, light)
}

// Darkens the corners a little, and lets bright colors ease into white.
fn develop(color: Rgb, uv: Vec2) -> Rgb {
  shaded = color * (1.03 - (uv - 0.5).length_squared() * 0.35)
  shaded.map(amount => if amount < 0.7 { amount } else { 1 - 0.3 * exp((0.7 - amount) / 0.3) })
}
