// The page: it steps the world 60 times a second, and draws it on each frame.
import browser
import graphics
import widgets/dialog
import widgets/toasts
import widgets/tooltips
import ./game { Game }
import ./page/beginning
import ./page/controls
import ./page/device
import ./page/keeping
import ./page/options { Options }
import ./page/pace { Pace }
import ./page/pause { PauseNote }
import ./page/playing
import ./page/postcard { Postcard }
import ./page/requests
import ./page/status { Status, StatusPanel }
import ./page/toolbar { Hint, Toolbar, UndoButtons }
import ./play/silhouette { Silhouette }
import ./scene/picture

var screen: HTMLCanvasElement? = none
var conditions = Status {}
var finest = Silhouette {}
var can_undo = false
var can_redo = false
var is_day_held = false

// The world keeps nothing on the GPU, so if that's lost, the castle just waits for the next one.
task play {
  run while @screen is some(canvas)
  restart on beginning.restarts

  var game = beginning.new_game()
  report(game)
  keeping.warm_up(game.world)
  first_frame = await Window.next_frame()
  var pace = Pace(first_frame)
  keeping.begin_interval(first_frame)
  loop {
    if await requests.next_frame() is some(now) {
      play_frame(edit game, edit pace, now, canvas)
    } else {
      for request in requests.take_all() { playing.answer(edit game, request, canvas) }
      report(game)
    }
  }
}

fn play_frame(edit game: Game, edit pace: Pace, now: F64, canvas: HTMLCanvasElement) {
  pace.begin_frame(now)
  if not pause.is_on { keeping.follow_time(now, game.world) }
  if not device.is_ready or pause.is_on { controls.let_go() }
  if not device.is_ready { return }

  graphics.resize_to_display(canvas, most_pixels: 2_500_000)
  while pace.take_step() { playing.step(edit game, canvas) }
  draw(game, canvas)
  report(game)
}

fn draw(game: Game, canvas: HTMLCanvasElement) {
  (moisture, outline) = (options.shows_moisture, postcard.is_pointed_at)
  picture.draw(game.world, canvas, picture.Overlays { moisture, outline })
}

// Tells the panels and the buttons how the game stands.
fn report(game: Game) {
  @conditions = Status.of(game.world.beach, game.world.person.hand)
  if game.world.finest != @finest { @finest = game.world.finest }
  (@can_undo, @can_redo) = (game.history.can_undo(), game.history.can_redo())
  @is_day_held = game.world.beach.is_day_held
}

view Page() {
  <main class="light" on.keydown={options.hear(event)}>
    <canvas
      id="beach"
      role="img"
      aria-label="A sandcastle on a beach, seen from the side"
      on.mount={@screen = element}
      on.pointerdown={controls.press(event)}
      on.pointermove={controls.point(event)}
      on.pointerup={controls.release(event)}
      on.pointercancel={controls.release(event)}
      on.pointerleave={controls.leave()}
    ></canvas>
    <StatusPanel status={@conditions}/>
    <aside class="corner">
      if @finest.grandeur > 0 { <Postcard finest={@finest}/> }
      <Options is_day_held={@is_day_held}/>
    </aside>
    <footer class="dock">
      if pause.has_note { <PauseNote/> } else { <Hint/> }
      <Toolbar/>
      <UndoButtons can_undo={@can_undo} can_redo={@can_redo}/>
    </footer>
    if device.is_missing {
      <p class="panel notice">"This page needs a browser that has WebGPU."</p>
    }
    <toasts.ToastList/>
    <tooltips.Tooltips/>
    <dialog.ConfirmDialog/>
  </main>
}
