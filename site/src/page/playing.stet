// Passes what the person does to the game: their hand in each step, and what the buttons ask for.
import browser
import widgets/toasts
import ../game { Game }
import ../scene/view
import ./controls
import ./device
import ./files
import ./keeping
import ./pause
import ./requests { Request }

pub fn step(edit game: Game, canvas: HTMLCanvasElement) {
  hand = controls.next_hand(view.camera(F32(canvas.width) / F32(max(canvas.height, 1))))
  if pause.is_on { game.point(hand) } else { game.step(hand) }
  if game.world.person.stroke is not none { keeping.follow(:stroke, game.world) }
  if game.world.person.outcome == :needs_sand { ask_for_sand() }
}

// This waits for its toast to go, so that a held button doesn't pile up more.
action ask_for_sand() {
  skip if running

  toasts.show("There's too little sand in your pail. Scoop up some more.", duration: 4s)
  await sleep(4s)
}

pub fn answer(edit game: Game, request: Request, canvas: HTMLCanvasElement) {
  if carry_out(edit game, request, canvas) is some(event) { keeping.follow(event, game.world) }
}

// Returns what the request means for the kept beach, which is nothing if it changed nothing.
fn carry_out(edit game: Game, request: Request, canvas: HTMLCanvasElement) -> keeping.Event? {
  match request {
    :undo => if undo(edit game, canvas) { :change } else { none }
    :redo => if redo(edit game) { :change } else { none }
    :open(file) => if open(edit game, file) { :change } else { none }
    :save => {
      files.download(game.world.snapshot())
      none
    }
    :toggle_hold => {
      game.toggle_hold()
      :change
    }
    :note_pause => :change
    :note_leaving => :leaving
  }
}

fn undo(edit game: Game, canvas: HTMLCanvasElement) -> Bool {
  // A click that was made just before this is the one to take back.
  while device.is_ready and controls.is_ahead() { step(edit game, canvas) }
  controls.let_go()
  game.undo()
}

fn redo(edit game: Game) -> Bool {
  is_redone = game.redo()
  if is_redone { controls.let_go() }
  is_redone
}

fn open(edit game: Game, file: [u8]) -> Bool {
  game.open(file) catch flaw {
    files.refuse(flaw)
    return false
  }

  pause.welcome_back()
  true
}
