// What the person is doing: the tool that they hold, and where they're pointing.
import shading { Camera2d, Vec2, vec2 }
import ../play/tools { Hand, Tool }
import ../scene/view
import ./pointer { Pointer }

pub var tool = Tool.tower

var followed = Pointer()

pub fn choose(chosen: Tool) { @tool = chosen }

fn place_of(event: PointerEvent) -> Vec2 {
  across = (event.x / max(event.width, 1.0)).clamp(0.0, 1.0)
  down = (event.y / max(event.height, 1.0)).clamp(0.0, 1.0)
  vec2(F32(across), F32(down))
}

pub fn point(event: PointerEvent) { @followed.move(event.id, place_of(event)) }

pub fn press(event: PointerEvent) {
  if event.button == 0 { @followed.press(event.id, place_of(event)) }
}

pub fn release(event: PointerEvent) { @followed.release(event.id) }

// Nothing that's done while the world stands still may reach the sand once it goes on.
pub fn let_go() { @followed.let_go() }

pub fn is_ahead() -> Bool { @followed.is_ahead() }

pub fn leave() { @followed.leave() }

// Returns the hand for the next step, so each step calls this just once.
pub fn next_hand(camera: Camera2d) -> Hand? {
  touch = try @followed.next_touch()
  Hand { tool: @tool, at: view.place_under(camera, touch.at), is_pressed: touch.is_pressed }
}
