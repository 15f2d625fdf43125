// The page: it steps the world 60 times a second, and draws it on each frame.
import browser
import gpu
import graphics
import widgets/dialog
import widgets/toasts
import widgets/tooltips
import ./game { Game }
import ./page/beginning
import ./page/controls
import ./page/files
import ./page/keeping
import ./page/options { Options }
import ./page/pause { PauseNote }
import ./page/postcard { Postcard }
import ./page/requests { Request }
import ./page/status { Status, StatusPanel }
import ./page/toolbar { Hint, Toolbar, UndoButtons }
import ./play/silhouette { Silhouette }
import ./rules/day
import ./scene/picture
import ./scene/view

const step_ms = 1000.0 / day.steps_per_second

var screen: HTMLCanvasElement? = none
var has_gpu: Bool? = none
var conditions = Status {}
var finest = Silhouette {}
var can_undo = false
var can_redo = false
var is_day_held = false

// A browser may take its GPU away, as after a long sleep, and then have none for a while.
task find_gpu {
  loop {
    @has_gpu = await gpu.start()
    if @has_gpu == true {
      await gpu.lost()
      @has_gpu = none
    }

    await sleep(2s)
  }
}

// The world keeps nothing on the GPU, so if that's lost, the castle just waits for the next one.
task play {
  run while @screen is some(canvas)
  restart on beginning.restarts

  var game = beginning.new_game()
  report(game)
  keeping.warm_up(game.world)
  var last_frame = await Window.next_frame(), unspent = step_ms / 4.0
  keeping.begin_interval(last_frame)
  loop {
    now = await requests.next_frame() else {
      for request in requests.take_all() { answer(edit game, request, canvas) }
      report(game)
      continue
    }

    // A hidden tab gets no frames, and a slow machine can't catch up, so the gap is limited.
    unspent = min(unspent + now - last_frame, 3.25 * step_ms)
    last_frame = now
    if not pause.is_on { keeping.follow_time(now, game.world) }
    if @has_gpu != true or pause.is_on { controls.let_go() }
    if @has_gpu != true { continue }

    graphics.resize_to_display(canvas, most_pixels: 2_500_000)
    while unspent >= step_ms {
      step(edit game, canvas)
      unspent -= step_ms
    }

    overlays = picture.Overlays {
      moisture: options.shows_moisture,
      outline: postcard.is_pointed_at,
    }

    picture.draw(game.world, canvas, overlays)
    report(game)
  }
}

fn step(edit game: Game, canvas: HTMLCanvasElement) {
  hand = controls.next_hand(view.camera(F32(canvas.width) / F32(max(canvas.height, 1))))
  if pause.is_on { game.point(hand) } else { game.step(hand) }
  if game.world.person.stroke is not none { keeping.follow(:stroke, game.world) }
  if game.world.person.outcome == :needs_sand { ask_for_sand() }
}

fn answer(edit game: Game, request: Request, canvas: HTMLCanvasElement) {
  if carry_out(edit game, request, canvas) is some(event) { keeping.follow(event, game.world) }
}

// Returns what the request means for the kept beach, which is nothing if it changed nothing.
fn carry_out(edit game: Game, request: Request, canvas: HTMLCanvasElement) -> keeping.Event? {
  match request {
    :undo => if undo(edit game, canvas) { :change } else { none }
    :redo => if redo(edit game) { :change } else { none }
    :open(file) => if open(edit game, file) { :change } else { none }
    :save => {
      files.download(game.world.snapshot())
      none
    }
    :toggle_hold => {
      game.toggle_hold()
      :change
    }
    :note_pause => :change
    :note_leaving => :leaving
  }
}

fn undo(edit game: Game, canvas: HTMLCanvasElement) -> Bool {
  // A click that was made just before this is the one to take back.
  while @has_gpu == true and controls.is_ahead() { step(edit game, canvas) }
  controls.let_go()
  game.undo()
}

fn redo(edit game: Game) -> Bool {
  is_redone = game.redo()
  if is_redone { controls.let_go() }
  is_redone
}

fn open(edit game: Game, file: [u8]) -> Bool {
  game.open(file) catch flaw {
    files.refuse(flaw)
    return false
  }

  pause.welcome_back()
  true
}

fn report(game: Game) {
  @conditions = Status.of(game.world.beach, game.world.person.hand)
  if game.world.finest != @finest { @finest = game.world.finest }
  (@can_undo, @can_redo) = (game.history.can_undo(), game.history.can_redo())
  @is_day_held = game.world.beach.is_day_held
}

// This waits for its toast to go, so that a held button doesn't pile up more.
action ask_for_sand() {
  skip if running

  toasts.show("There's too little sand in your pail. Scoop up some more.", duration: 4s)
  await sleep(4s)
}

view Page() {
  <main class="light" on.keydown={options.hear(event)}>
    <canvas
      id="beach"
      role="img"
      aria-label="A sandcastle on a beach, seen from the side"
      on.mount={@screen = element}
      on.pointerdown={controls.press(event)}
      on.pointermove={controls.point(event)}
      on.pointerup={controls.release(event)}
      on.pointercancel={controls.release(event)}
      on.pointerleave={controls.leave()}
    ></canvas>
    <StatusPanel status={@conditions}/>
    <aside class="corner">
      if @finest.grandeur > 0 { <Postcard finest={@finest}/> }
      <Options is_day_held={@is_day_held}/>
    </aside>
    <footer class="dock">
      if pause.has_note { <PauseNote/> } else { <Hint/> }
      <Toolbar/>
      <UndoButtons can_undo={@can_undo} can_redo={@can_redo}/>
    </footer>
    if @has_gpu == false {
      <p class="panel notice">"This page needs a browser that has WebGPU."</p>
    }
    <toasts.ToastList/>
    <tooltips.Tooltips/>
    <dialog.ConfirmDialog/>
  </main>
}
