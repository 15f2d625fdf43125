// Which beach a game begins on: the kept one, the friend's castle, or an empty one.
import widgets/dialog
import ../game { Game }
import ../world { World }
import ./keeping
import ./pause

// The game begins again whenever this changes.
pub var restarts = 0

var begins_empty = false

pub fn new_game() -> Game {
  if @begins_empty { return Game(World.empty()) }
  kept = keeping.bring_back() else return Game(World.with_castle())
  pause.welcome_back()
  kept
}

pub action ask_for_empty_beach() {
  skip if running

  detail = "It will be noon again, and this castle and its postcard will be gone for good."
  if await dialog.confirm("Start on an empty beach?", detail: detail, accept: "Start over") {
    keeping.forget()
    pause.clear()
    @begins_empty = true
    @restarts += 1
  }
}
